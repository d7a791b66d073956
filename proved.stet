// The spec's rules that span several calls. Each is a function that makes the calls as a user
// would. This file is only here for its proofs, and the package's users can't import it.
import ./urn { Handle, Urn }

// Across all the tickets, an item is drawn exactly as many times as it weighs.
pub fn tickets_won(letters: Urn<Text>, handle: Handle<Text>) -> Int {
  claim succeeds and result == (letters.weight(handle) else 0)

  spec weight = letters.weight(handle) else 0
  var wins = 0
  for ticket in 0..letters.total() {
    invariant wins == min(max(ticket - letters.first_ticket(handle), 0), weight)

    if letters.draw(ticket).handle == handle { wins += 1 }
  }

  wins
}

// Walking through the items and subtracting their weights from a ticket ends at the item that the
// ticket draws. The walk runs off the end exactly when the draw is refused.
pub fn walk(letters: Urn<Text>, ticket: Int) -> Handle<Text>? {
  require ticket >= 0
  claim if letters.draw(ticket) returns drawn { result == drawn.handle } else { result is none }

  entries = letters.entries()
  var left = ticket
  for at, entry in entries {
    invariant left >= 0 and left == ticket - entries[..at].sum(earlier => earlier.weight)

    if left < entry.weight { return entry.handle }
    left -= entry.weight
  }

  none
}

pub type Change =
  | add(Text, Int)
  | set_weight(Handle<Text>, Int)
  | remove(Handle<Text>)
  | draw_and_remove(Int)

// Once an item is drawn without replacement, its handle finds nothing, whatever happens next.
pub fn draw_then_change(edit letters: Urn<Text>, ticket: Int, changes: [Change]) -> Handle<Text> {
  claim succeeds == (0 <= ticket < (old letters).total())
  claim if succeeds { not letters.has(result) }

  handle = letters.draw_and_remove(ticket).handle
  for change in changes {
    invariant letters.is_spent(handle)

    apply(edit letters, change) catch _ {}
  }

  handle
}

// Two adds never return equal handles, even for equal items, whatever happens between them.
pub fn add_twice(
  edit letters: Urn<Text>,
  first: (Text, Int),
  between: [Change],
  second: (Text, Int),
) -> (Handle<Text>, Handle<Text>) {
  claim if succeeds { result.0 != result.1 }

  handle = letters.add(first.0, first.1)
  for change in between {
    invariant letters.has(handle) or letters.is_spent(handle)

    apply(edit letters, change) catch _ {}
  }

  (handle, letters.add(second.0, second.1))
}

fn apply(edit letters: Urn<Text>, change: Change) {
  match change {
    :add(item, weight) => _ = letters.add(item, weight)
    :set_weight(handle, weight) => letters.set_weight(handle, weight)
    :remove(handle) => _ = letters.remove(handle)
    :draw_and_remove(ticket) => _ = letters.draw_and_remove(ticket)
  }
}
