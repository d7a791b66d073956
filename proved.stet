// The urn's rules that can't be claims on its own calls, most of them because they span several.
// Each is a function that makes the calls as a user would, and is named for what it proves. This
// file is only here for its proofs, and the package's users can't import it.

// This covers the whole package. In a module that users import, it would bind their releases too,
// which can't prove the guards that rest on our claims.
must only panic explicitly

import ./blocks { block_visits }
import ./fenwick { log8 }
import ./rows { row_visits }
import ./urn { Handle, Urn }

part proofs/changes, proofs/item_types

// Across all the tickets, an item that's aside is never drawn, and any other is drawn exactly as
// many times as it weighs.
pub fn each_item_wins_its_weight<T: Owned>(items: Urn<T>, handle: Handle<T>) -> Int {
  spec weight = if items.is_aside(handle) { 0 } else { items.weight(handle) else 0 }
  claim succeeds and result == weight

  var wins = 0
  for ticket in 0..items.total() {
    invariant wins == min(max(ticket - items.first_ticket(handle), 0), weight)

    if items.draw(ticket).handle == handle { wins += 1 }
  }

  wins
}

// Walking through the items and subtracting their weights from a ticket ends at the item that the
// ticket draws. The walk runs off the end just for the tickets that `draw` claims to refuse.
pub fn draw_agrees_with_a_walk<T: Owned>(items: Urn<T>, ticket: Int) -> Handle<T>? {
  require ticket >= 0
  claim if items.draw(ticket) returns drawn { result == drawn.handle }
  claim (result is none) == (ticket >= items.total())

  entries = items.entries()
  var left = ticket
  for at, entry in entries {
    invariant left >= 0 and left == ticket - entries[..at].sum(earlier => earlier.weight)

    if left < entry.weight { return entry.handle }
    left -= entry.weight
  }

  none
}

// Once an item is drawn without replacement, its handle finds nothing, whatever happens next.
pub fn drawn_item_stays_gone<T: Owned>(
  edit items: Urn<T>,
  ticket: Int,
  take changes: List<Change<T>>,
) -> Handle<T> {
  claim succeeds == (0 <= ticket < (old items).total())
  claim if succeeds { not items.has(result) }

  handle = items.draw_and_remove(ticket).handle
  for change in take changes {
    invariant items.is_spent(handle)

    apply(edit items, change) catch _ {}
  }

  handle
}

// Two adds never return equal handles, even for equal items, whatever happens between them.
pub fn adds_never_share_a_handle<T: Owned>(
  edit items: Urn<T>,
  take first: (T, Int),
  take between: List<Change<T>>,
  take second: (T, Int),
) -> (Handle<T>, Handle<T>) {
  claim if succeeds { result.0 != result.1 }

  handle = items.add(first.0, first.1)
  for change in take between {
    invariant items.has(handle) or items.is_spent(handle)

    apply(edit items, change) catch _ {}
  }

  (handle, items.add(second.0, second.1))
}

// Of two items, the one with the earlier slot has all of its tickets first.
pub proof fn tickets_follow_slots<T: Owned>(items: Urn<T>, low: Int, high: Int) {
  require Int.min_value() <= low <= high <= Int.max_value()  // A proof's own Ints have no limits.
  claim if items.draw(low) returns first and items.draw(high) returns second {
    first.handle == second.handle or items.comes_before(first.handle, second.handle)
  }
}

// No item ever overtakes another, whatever happens to the urn. This only looks at what's drawn: if
// two tickets in rising order draw two items, no later two draw them the other way around.
pub fn no_item_is_overtaken<T: Owned>(
  edit items: Urn<T>,
  earlier: (Int, Int),
  take changes: List<Change<T>>,
  later: (Int, Int),
) -> Bool {
  require earlier.0 <= earlier.1, later.0 <= later.1
  claim if succeeds { result }

  (first, second) = (items.draw(earlier.0).handle, items.draw(earlier.1).handle)
  if first == second { return true }

  // The lower ticket drew the earlier slot.
  prove items.comes_before(first, second) by { tickets_follow_slots(items, earlier.0, earlier.1) }
  for change in take changes {
    invariant items.is_spent(first) or items.slot(first) == (old items).slot(first)
    invariant items.is_spent(second) or items.slot(second) == (old items).slot(second)

    apply(edit items, change) catch _ {}
  }

  // Each has kept its slot or left the urn, so they haven't swapped.
  prove not items.comes_before(second, first)
  proof tickets_follow_slots(items, later.0, later.1)
  not (items.draw(later.0).handle == second and items.draw(later.1).handle == first)
}

// An item that's set aside is never drawn until something is put back, however it's reweighted.
pub fn aside_item_is_never_drawn<T: Owned>(
  edit items: Urn<T>,
  handle: Handle<T>,
  take changes: List<Change<T>>,
  ticket: Int,
) -> Bool {
  claim if succeeds { result }

  items.set_aside(handle)
  for change in take changes {
    invariant items.is_aside(handle) or items.is_spent(handle)

    if change is :put_back(other) and other == handle { continue }
    if change is :put_back_first | :put_all_back { continue }
    apply(edit items, change) catch _ {}
  }

  items.draw(ticket).handle != handle
}

// Once all are back, every ticket draws what it does in a twin that has added, reweighted and
// removed the same items, and set none aside. The twin needs its own copy of each item.
pub fn setting_aside_leaves_no_trace<T: Owned + Copy>(
  changes: [Change<T>],
  ticket: Int,
) -> (Urn<T>, Urn<T>) {
  claim result.0.total() == result.1.total()
  claim if result.0.draw(ticket) returns drawn and result.1.draw(ticket) returns expected {
    drawn.handle == expected.handle and result.1.holds(drawn)
  }

  var items = Urn<T>.new(), twin = copy items
  for change in changes {
    invariant items.differs_only_in_line(twin) and twin.aside_count() == 0

    apply_to_both(edit items, edit twin, change)
  }

  items.put_all_back()
  proof urn.tickets_match(items, twin)
  (items, twin)
}

// An emptied urn and a new one, given the same items, changes and tickets, draw the same items.
// Their handles differ, so the changes name items by the new urn's, and `pairs` has the emptied
// urn's handle for each. The new urn needs its own copy of each item.
pub fn emptied_urn_draws_as_new<T: Owned + Copy>(
  edit items: Urn<T>,
  changes: [Change<T>],
  ticket: Int,
) -> Urn<T> {
  claim items.total() == result.total()
  claim if items.draw(ticket) returns drawn and result.draw(ticket) returns expected {
    identical(drawn.item, expected.item) and drawn.weight == expected.weight
  }

  _ = items.empty()
  var fresh = Urn<T>.new(), pairs = Map<Handle<T>, Handle<T>>()
  for change in changes {
    // Nothing but their handles ever tells them apart.
    invariant urn.are_paired(fresh, items, pairs)

    apply_in_pairs(edit items, edit fresh, edit pairs, change)
  }

  proof urn.draws_match(fresh, items, pairs, ticket)
  fresh
}

// An offer has the handle or the refusal that an add to a twin has, and leaves the two urns alike.
// The twin needs its own copy of each item.
pub fn offer_matches_add<T: Owned + Copy>(
  edit items: Urn<T>,
  item: T,
  weight: Int,
) -> ProofOnly<Bool> {
  claim result

  var twin = copy items
  offered = items.offer(item, weight)
  handle = twin.add(item, weight) catch expected {
    return proof_only(
      offered is :refused(_, given) and given == expected and identical(items, twin)
    )
  }

  proof_only(offered is :added(given) and given == handle and identical(items, twin))
}

// With no slot vacant, a new item goes after all the others.
pub fn new_item_goes_last<T: Owned>(edit items: Urn<T>, take item: T, weight: Int) -> Handle<T> {
  claim if succeeds and (old items).freed_slots().is_empty() {
    every other: Handle<T> { items.comes_before(other, result) == (old items).has(other) }
  }

  items.add(item, weight)
}

// The last two rules are each about one call, which can't state them itself.

// An edit through `get` changes that item, and no weight, slot or other item.
pub fn edit_changes_one_item<T: Owned>(edit items: Urn<T>, handle: Handle<T>, take item: T) {
  // These two are here because `get` returns a place, and so can't have claims of its own.
  claim never panics
  claim terminates

  claim if (old items).has(handle) { identical(items.get(handle), some(old item)) }
  claim items.weight(handle) == (old items).weight(handle)
    and items.slot(handle) == (old items).slot(handle)
    and items.freed_slots() == (old items).freed_slots()
    and items.waiting_slots() == (old items).waiting_slots()
    and items.differs_only_at(handle, old items)

  if edit items.get(handle) is some(held) { held = item }
}

// Drawing and setting aside has an ordinary draw's answer and refusals. These claims are here
// because they depend on the function that it's given.
pub fn draw_and_set_aside_matches_draw<T: Owned>(
  edit items: Urn<T>,
  ticket: Int,
) -> (Handle<T>, Int) fails urn.Refusal {
  claim never panics
  claim terminates
  claim if (old items).total() == 0 {
    fails :no_weight_left
  } else if ticket < 0 or ticket >= (old items).total() {
    fails :ticket_out_of_range
  } else {
    succeeds
  }

  claim if succeeds {
    result.0 == (old items).draw(ticket).handle and result.1 == (old items).draw(ticket).weight
  }

  claim row_visits() <= 2 * log8((old items).slot_count()) and block_visits() <= 11

  items.draw_and_set_aside(ticket, drawn => (drawn.handle, drawn.weight))
}
