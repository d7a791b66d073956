// A lemma about two urns, which needs their private fields.
part of urn

// With nothing aside, the slots and the weights settle where each item's tickets start.
internal proof fn tickets_match<T: Owned>(one: Urn<T>, other: Urn<T>) {
  require one.differs_only_in_line(other), one.aside_count() == 0, other.aside_count() == 0
  claim one.total() == other.total()
  claim every handle: Handle<T> { one.first_ticket(handle) == other.first_ticket(handle) }

  prove one.slots.size == other.slots.size

  // In both trees, a slot weighs what its handle finds, or zero if that finds nothing.
  prove every at in 0..one.slots.size { one.tree.weights()[at] == other.tree.weights()[at] } by {
    spec handle = one.handle_at(at)
    prove one.slot(handle) == other.slot(handle) and one.weight(handle) == other.weight(handle)
    prove one.tree.weight(at) == (one.weight(handle) else 0)
    prove other.tree.weight(at) == (other.weight(handle) else 0)
  }

  prove one.tree.weights() == other.tree.weights()
}
