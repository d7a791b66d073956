// An urn that draws items in exact proportion to their integer weights.
//
// The urn has no randomness of its own. For each draw the caller supplies a ticket, which is a
// uniform random integer from 0 to `total() - 1`, as `Random.below(urn.total())` returns.

pub module

import ./fenwick

// Refers to an item in an urn. Nothing ties it to one urn, so use it only with the urn that it came
// from, or with a copy that was made after the item was added.
pub type Handle<T> { slot: Size }

// An item in an urn. It borrows the item, and doesn't copy it.
pub data Entry<T: Owned> { handle: Handle<T>, item: read T, weight: Int }

// Why a call was refused. A refused call leaves the urn as it was.
pub type Refusal =
  | no_weight_left
  | ticket_out_of_range
  | negative_weight
  | total_overflow
  | no_such_item

Refusal is Shown {
  fn text(self) -> Text {
    match self {
      :no_weight_left => "the urn has no weight left to draw from"
      :ticket_out_of_range => "a ticket has to be at least 0, and less than the total weight"
      :negative_weight => "a weight can't be negative"
      :total_overflow => "the total weight can't be more than {Int.max_value()}"
      :no_such_item => "the item isn't in the urn"
    }
  }
}

// Each item's weight is in the tree, at the same index.
pub type Urn<T: Owned> { items: List<T>, tree: fenwick.Tree }

pub fn Urn.new() -> Urn<T> { Urn { items: [], tree: fenwick.Tree.new() } }

// The sum of the weights, which is also the number of tickets.
pub fn Urn.total(self) -> Int { @tree.total }

// The number of items, including those that weigh zero.
pub fn Urn.size(self) -> Int { @items.size }

pub fn Urn.has(self, handle: Handle<T>) -> Bool { handle.slot < @items.size }

// Returns the item itself and not a copy, so "if edit urn.get(handle) is some(item)" can change it.
pub fn Urn.get(self, handle: Handle<T>) -> edit T? { @items.get(handle.slot) }

pub fn Urn.weight(self, handle: Handle<T>) -> Int? {
  if @has(handle) { @tree.weights[handle.slot] } else { none }
}

// Puts an item in the urn, and returns its handle.
pub fn Urn.add(edit self, take item: T, weight: Int) -> Handle<T> fails Refusal {
  check_weight(weight, @total())
  slot = @items.size
  @items.push(item)
  @tree.grow()
  @tree.set(slot, weight)
  Handle { slot }
}

// Changes an item's weight. At zero it stays in the urn, but can't be drawn.
pub fn Urn.set_weight(edit self, handle: Handle<T>, weight: Int) fails Refusal {
  current = @weight(handle) else fail :no_such_item
  check_weight(weight, @total() - current)
  @tree.set(handle.slot, weight)
}

// Draws with replacement: returns the item that a ticket selects, and leaves it in the urn.
pub fn Urn.draw(self, ticket: Int) -> Entry<T> fails Refusal {
  if @total() == 0 { fail :no_weight_left }
  if not 0 <= ticket < @total() { fail :ticket_out_of_range }
  slot = @tree.find(ticket)
  Entry { handle: Handle { slot }, item: @items[slot], weight: @tree.weights[slot] }
}

// Lists the items in the order that tickets are dealt to them.
pub fn Urn.entries(self) -> List<Entry<T>> {
  var entries = List<Entry<T>>()
  for slot, item in @items {
    entries.push(Entry { handle: Handle { slot }, item, weight: @tree.weights[slot] })
  }

  entries
}

// Refuses a weight that can't stand beside the other items, which weigh `others` in all.
fn check_weight(weight: Int, others: Int) fails Refusal {
  if weight < 0 { fail :negative_weight }
  if weight > Int.max_value() - others { fail :total_overflow }
}
