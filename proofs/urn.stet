// Lemmas about two urns, which need their private fields.
part of urn

// With nothing aside, the slots and the weights settle where each item's tickets start.
internal proof fn tickets_match<T: Owned>(one: Urn<T>, other: Urn<T>) {
  require one.differs_only_in_line(other), one.aside_count() == 0, other.aside_count() == 0
  claim one.total() == other.total()
  claim every handle: Handle<T> { one.first_ticket(handle) == other.first_ticket(handle) }

  // In both trees, a slot weighs what its handle finds, or zero if that finds nothing.
  prove every at in 0..one.slots.size() {
    one.weights.tree.weights()[at] == other.weights.tree.weights()[at]
  } by {
    spec handle = one.handle_at(at)
    prove one.slot(handle) == other.slot(handle) and one.weight(handle) == other.weight(handle)
  }

  // So the two trees have the same weights.
  prove one.weights.tree.weights() == other.weights.tree.weights()
}

// A ticket draws partners from the two urns.
internal proof fn draws_match<T: Owned>(
  one: Urn<T>,
  other: Urn<T>,
  pairs: Map<Handle<T>, Handle<T>>,
  ticket: Int,
) {
  require are_paired(one, other, pairs), Int.min_value() <= ticket <= Int.max_value()
  claim if one.draw(ticket) returns drawn and other.draw(ticket) returns partner {
    pairs.get(drawn.handle) == partner.handle
  }

  prove one.slots.size() == other.slots.size()

  // A slot weighs what its partner does, or zero if it's vacant. The totals leave no room for more.
  prove every at in 0..one.slots.size() {
    one.weights.tree.weights()[at] <= other.weights.tree.weights()[at]
  } by {
    spec handle = one.handle_at(at)
    if one.has(handle) and pairs.get(handle) is some(partner) {
      prove one.weights.line.has(at) == other.weights.line.has(at)
    }
  }

  none_is_less(one.weights.tree.weights(), other.weights.tree.weights())
  if one.draw(ticket) returns drawn and pairs.get(drawn.handle) is some(partner) {
    prove one.owns_ticket(drawn.handle, ticket)
    prove one.first_ticket(drawn.handle) == other.first_ticket(partner)
    prove other.owns_ticket(partner, ticket)
  }
}

proof fn none_is_less(low: [Int], high: [Int]) {
  require low.size == high.size, every at in 0..low.size { low[at] <= high[at] }
  claim low.sum() < high.sum() or low == high

  if low.size > 0 { none_is_less(low[..low.size - 1], high[..high.size - 1]) }
}
