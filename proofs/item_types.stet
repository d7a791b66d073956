// `stet prove` checks generic code only for the types that it's used with, which are chosen here.
// Publishing proves the same claims for a type about which nothing is known.
part of proved

// An item that can't be copied, needn't equal itself, and may equal one that isn't identical to it.
pub unique type Awkward { number: F64, tags: Set<Text> }

pub fn use_each_type() {
  use_every_rule<Int>(() => 0)
  use_every_rule<Text>(() => "")
  use_every_rule<Awkward>(() => Awkward { number: 0.0, tags: Set() })
  use_twins<Int>(0)
  use_twins<Text>("")
}

// Each rule is proved for all arguments, so it doesn't matter which ones it's given here.
fn use_every_rule<T: Owned>(item: fn() -> T) {
  var items = Urn<T>.new()
  (handle, _) = add_twice(edit items, (item(), 1), [], (item(), 1))
  _ = (items.has(handle), items.is_aside(handle), items.aside_count(), items.aside_entries().size)
  _ = tickets_won(items, handle)
  _ = walk(items, 0)
  _ = is_overtaken(edit items, (0, 1), [], (0, 1))
  _ = add_at_the_end(edit items, item(), 1)
  _ = draw_then_change(edit items, 0, [])
}

fn use_twins<T: Owned + Copy>(item: T) {
  var items = with_a_twin<T>([], 0).0
  _ = with_a_new_urn(edit items, [], 0)
  _ = offer_matches_add(edit items, item, 1)
}
