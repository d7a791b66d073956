// `stet prove` checks generic code only for the types that it's used with, which are chosen here.
// Publishing proves the same claims for a type about which nothing is known.
part of proved

// An item that can't be copied, needn't equal itself, and may equal one that isn't identical to it.
pub unique type Awkward { number: F64, tags: Set<Text> }

pub fn use_each_type() {
  use_one_urn_rules<Int>(() => 0)
  use_one_urn_rules<Text>(() => "")
  use_one_urn_rules<Awkward>(() => Awkward { number: 0.0, tags: Set() })
  use_two_urn_rules<Int>(0)
  use_two_urn_rules<Text>("")
}

// Each rule is proved for all arguments, so it doesn't matter which ones it's given here.
fn use_one_urn_rules<T: Owned>(item: fn() -> T) {
  var items = Urn<T>.new()
  (handle, _) = adds_never_share_a_handle(edit items, (item(), 1), [], (item(), 1))
  _ = (items.has(handle), items.is_aside(handle), items.aside_count(), items.aside_entries().size)
  _ = each_item_wins_its_weight(items, handle)
  _ = draw_agrees_with_a_walk(items, 0)
  _ = no_item_is_overtaken(edit items, (0, 1), [], (0, 1))
  _ = new_item_goes_last(edit items, item(), 1)
  _ = drawn_item_stays_gone(edit items, 0, [])
  _ = aside_item_is_never_drawn(edit items, handle, [], 0)
  edit_changes_one_item(edit items, handle, item())
  _ = draw_and_set_aside_matches_draw(edit items, 0)
}

// Comparing two urns takes a copy of each item.
fn use_two_urn_rules<T: Owned + Copy>(item: T) {
  var items = setting_aside_leaves_no_trace<T>([], 0).0
  _ = emptied_urn_draws_as_new(edit items, [], 0)
  _ = offer_matches_add(edit items, item, 1)
}
