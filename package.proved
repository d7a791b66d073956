stet 20270105-b000e3838
source sha384:a773bf358c4442afb5812ede2235028bc3c14e55767c9123f485020c906c0c0c1cc04496aae5b844c0baa86174b5d1b4

version 5
./blocks
  (its check supposed facts of unnamed instances)
  Blocks.find owes ./blocks.Blocks owes ./blocks.Blocks.find() owes ./blocks.find_heavy() owes ./blocks.find_light()
  Blocks.grow owes ./blocks.Blocks
  Blocks.new owes ./blocks.Blocks
  Blocks.new never panics owes ./blocks.Blocks
  Blocks.set owes ./blocks.Blocks owes ./blocks.set_heavy()
  Blocks.weight owes ./blocks.Blocks
  Place#where
  Weight#unmet
  Weight#where
  Weight.of
  block_size
  blocks_for
  falls_in
  find_heavy owes ./blocks.find_heavy()
  find_light owes ./blocks.find_light()
  heavy_sums
  light_limit
  light_sums
  moved
  set_heavy owes ./blocks.set_heavy()
  stored
  stores
  sum_before
  sums_rise
  weight_at
./fenwick
  (its check supposed facts of unnamed instances)
  Place#where
  Tree.find owes ./blocks.Blocks owes ./blocks.Blocks.find() owes ./blocks.find_heavy() owes ./blocks.find_light() owes ./fenwick.Tree owes ./fenwick.Tree.find_block() owes ./fenwick.Tree.walk() owes ./fenwick.add_to_levels() owes ./fenwick.make_room() owes ./ids.Ids owes ./urn.Urn owes ./urn.Urn.take_out() owes tests that return
  Tree.find_block owes ./blocks.Blocks owes ./fenwick.Tree owes ./fenwick.Tree.find_block()
  Tree.grow owes ./blocks.Blocks owes ./fenwick.Tree owes ./fenwick.add_to_row() owes ./fenwick.make_room() owes tests that return
  Tree.new owes ./blocks.Blocks owes ./fenwick.Tree
  Tree.new never panics owes ./blocks.Blocks owes ./fenwick.Tree
  Tree.set owes ./blocks.Blocks owes ./blocks.set_heavy() owes ./fenwick.Tree owes ./fenwick.add_to_levels() owes ./fenwick.add_to_row() owes tests that return
  Tree.walk owes ./blocks.Blocks owes ./fenwick.Tree owes ./fenwick.Tree.walk()
  Tree.weight owes ./blocks.Blocks owes ./fenwick.Tree
  Tree.weights owes ./blocks.Blocks owes ./fenwick.Tree
  add_to_levels owes ./fenwick.add_to_levels() owes ./fenwick.add_to_row() owes tests that return
  add_to_row owes ./fenwick.add_to_row() owes tests that return
  cached_size
  covering
  few
  first_ticket
  has_shape
  holds_sums
  is_shallow owes ./blocks.Blocks owes ./fenwick.Tree
  later_tickets_move
  level_is_spanned
  make_room owes ./fenwick.add_to_row() owes ./fenwick.make_room() owes tests that return
  one_row_changes
  place_above
  places
  places_shrink
  row_size
  span_start
  span_sum
  spans_at_the_end
  spans_fit
  tickets_rise
  zero_changes_no_row
  zero_moves_no_ticket
./ids
  (its check supposed facts of unnamed instances)
  Ids.new owes ./ids.Ids
  Ids.of
  Ids.renew owes ./ids.Ids
  Ids.slot_of
  first_packed
  one_use
  unpack
./proved
  (its check supposed facts of unnamed instances)
  Change.name#cells
  Change.word_#cells
  add_twice owes ./blocks.Blocks owes ./blocks.Blocks.find() owes ./blocks.find_heavy() owes ./blocks.find_light() owes ./blocks.set_heavy() owes ./fenwick.Tree owes ./fenwick.Tree.find_block() owes ./fenwick.Tree.walk() owes ./fenwick.add_to_levels() owes ./fenwick.add_to_row() owes ./fenwick.make_room() owes ./ids.Ids owes ./urn.Urn owes ./urn.Urn.take_out() owes tests that return
  apply owes ./blocks.Blocks owes ./blocks.Blocks.find() owes ./blocks.find_heavy() owes ./blocks.find_light() owes ./blocks.set_heavy() owes ./fenwick.Tree owes ./fenwick.Tree.find_block() owes ./fenwick.Tree.walk() owes ./fenwick.add_to_levels() owes ./fenwick.add_to_row() owes ./fenwick.make_room() owes ./ids.Ids owes ./urn.Urn owes ./urn.Urn.take_out() owes tests that return
  draw_then_change owes ./blocks.Blocks owes ./blocks.Blocks.find() owes ./blocks.find_heavy() owes ./blocks.find_light() owes ./blocks.set_heavy() owes ./fenwick.Tree owes ./fenwick.Tree.find_block() owes ./fenwick.Tree.walk() owes ./fenwick.add_to_levels() owes ./fenwick.add_to_row() owes ./fenwick.make_room() owes ./ids.Ids owes ./urn.Urn owes ./urn.Urn.take_out() owes tests that return
  tickets_won owes ./blocks.Blocks owes ./blocks.Blocks.find() owes ./blocks.find_heavy() owes ./blocks.find_light() owes ./fenwick.Tree owes ./fenwick.Tree.find_block() owes ./fenwick.Tree.walk() owes ./fenwick.add_to_levels() owes ./fenwick.make_room() owes ./ids.Ids owes ./urn.Urn owes ./urn.Urn.take_out() owes tests that return
  use_each_type owes ./blocks.Blocks owes ./blocks.Blocks.find() owes ./blocks.find_heavy() owes ./blocks.find_light() owes ./blocks.set_heavy() owes ./fenwick.Tree owes ./fenwick.Tree.find_block() owes ./fenwick.Tree.walk() owes ./fenwick.add_to_levels() owes ./fenwick.add_to_row() owes ./fenwick.make_room() owes ./ids.Ids owes ./urn.Urn owes ./urn.Urn.take_out() owes tests that return
  walk owes ./blocks.Blocks owes ./blocks.Blocks.find() owes ./blocks.find_heavy() owes ./blocks.find_light() owes ./fenwick.Tree owes ./fenwick.add_to_levels() owes ./fenwick.make_room() owes ./ids.Ids owes ./urn.Urn owes ./urn.Urn.take_out() owes tests that return
./urn
  (its check supposed facts of unnamed instances)
  Contents.name#cells
  Contents.word_#cells
  Refusal.all
  Refusal.name#cells
  Refusal.text#meets#Shown
  Refusal.word_#cells
  Slot.is_held
  Slot.marker#default
  Urn.add owes ./blocks.Blocks owes ./blocks.set_heavy() owes ./fenwick.Tree owes ./fenwick.add_to_levels() owes ./fenwick.add_to_row() owes ./fenwick.make_room() owes ./ids.Ids owes ./urn.Urn owes ./urn.Urn.take_out() owes tests that return
  Urn.differs_only_at owes ./blocks.Blocks owes ./fenwick.Tree owes ./ids.Ids owes ./urn.Urn
  Urn.entries owes ./blocks.Blocks owes ./fenwick.Tree owes ./ids.Ids owes ./urn.Urn
  Urn.entry_at
  Urn.first_ticket owes ./blocks.Blocks owes ./fenwick.Tree owes ./ids.Ids owes ./urn.Urn
  Urn.get
  Urn.handle_at
  Urn.has owes ./blocks.Blocks owes ./fenwick.Tree owes ./ids.Ids owes ./urn.Urn
  Urn.holds owes ./blocks.Blocks owes ./fenwick.Tree owes ./ids.Ids owes ./urn.Urn
  Urn.is_spent owes ./blocks.Blocks owes ./fenwick.Tree owes ./ids.Ids owes ./urn.Urn
  Urn.is_without owes ./blocks.Blocks owes ./fenwick.Tree owes ./ids.Ids owes ./urn.Urn
  Urn.new owes ./blocks.Blocks owes ./fenwick.Tree owes ./ids.Ids owes ./urn.Urn
  Urn.owns_ticket owes ./blocks.Blocks owes ./fenwick.Tree owes ./ids.Ids owes ./urn.Urn
  Urn.prefetch_block
  Urn.remove owes ./blocks.Blocks owes ./blocks.set_heavy() owes ./fenwick.Tree owes ./fenwick.add_to_levels() owes ./fenwick.add_to_row() owes ./ids.Ids owes ./urn.Urn owes ./urn.Urn.take_out() owes tests that return
  Urn.set_weight owes ./blocks.Blocks owes ./blocks.set_heavy() owes ./fenwick.Tree owes ./fenwick.add_to_levels() owes ./fenwick.add_to_row() owes ./fenwick.make_room() owes ./ids.Ids owes ./urn.Urn owes ./urn.Urn.take_out() owes tests that return
  Urn.size
  Urn.slot_of owes ./blocks.Blocks owes ./fenwick.Tree owes ./ids.Ids owes ./urn.Urn
  Urn.take_out owes ./blocks.Blocks owes ./blocks.set_heavy() owes ./fenwick.Tree owes ./fenwick.add_to_levels() owes ./fenwick.add_to_row() owes ./ids.Ids owes ./urn.Urn owes ./urn.Urn.take_out() owes tests that return
  Urn.total
  Urn.weight
  check_ticket
  check_weight
