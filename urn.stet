// An urn that draws items in exact proportion to their integer weights.
//
// The urn has no randomness of its own. For each draw the caller supplies a ticket, which is a
// uniform random integer from 0 to `total() - 1`, as `Random.below(urn.total())` returns.

pub module

import ./fenwick

// Refers to an item in an urn, and finds nothing once that item is removed. Nothing ties it to one
// urn, so use it only with the urn that it came from, or with a copy that was made later.
pub type Handle<T> { slot: Size, generation: Int }

// An item in an urn. It borrows the item, and doesn't copy it.
pub data Entry<T: Owned> { handle: Handle<T>, item: read T, weight: Int }

// An item that has left an urn, with the handle and the weight that it had.
pub data Removed<T: Owned> { handle: Handle<T>, item: T, weight: Int }

// Why a call was refused. A refused call leaves the urn as it was.
pub type Refusal =
  | no_weight_left
  | ticket_out_of_range
  | negative_weight
  | total_overflow
  | no_such_item

Refusal is Shown {
  fn text(self) -> Text {
    match self {
      :no_weight_left => "the urn has no weight left to draw from"
      :ticket_out_of_range => "a ticket has to be at least 0, and less than the total weight"
      :negative_weight => "a weight can't be negative"
      :total_overflow => "the total weight can't be more than {Int.max_value()}"
      :no_such_item => "the item isn't in the urn"
    }
  }
}

// The generation counts the items that have been removed from this slot.
type Slot<T: Owned> { generation: Int, item: T? }

// Each slot's weight is in the tree, at the same index. A vacant slot weighs zero.
pub type Urn<T: Owned> { slots: List<Slot<T>>, vacant: List<Size>, tree: fenwick.Tree }

pub fn Urn.new() -> Urn<T> { Urn { slots: [], vacant: [], tree: fenwick.Tree.new() } }

// The sum of the weights, which is also the number of tickets.
pub fn Urn.total(self) -> Int { @tree.total }

// The number of items, including those that weigh zero.
pub fn Urn.size(self) -> Int { @slots.size - @vacant.size }

pub fn Urn.has(self, handle: Handle<T>) -> Bool { @get(handle) is not none }

// Returns the item itself and not a copy, so "if edit urn.get(handle) is some(item)" can change it.
pub fn Urn.get(self, handle: Handle<T>) -> edit T? {
  edit slot = try @slots.get(handle.slot)
  if slot.generation == handle.generation { try slot.item } else { none }
}

pub fn Urn.weight(self, handle: Handle<T>) -> Int? {
  if @has(handle) { @tree.weights[handle.slot] } else { none }
}

// Puts an item in the urn, and returns its handle. It takes the slot that was freed last, or else
// a new one at the end.
pub fn Urn.add(edit self, take item: T, weight: Int) -> Handle<T> fails Refusal {
  check_weight(weight, @total())
  slot = @vacant.pop() else {
    @slots.push(Slot { generation: 0, item: none })
    @tree.grow()
    @slots.size - 1
  }

  @slots[slot].item = item
  @tree.set(slot, weight)
  Handle { slot, generation: @slots[slot].generation }
}

// Takes an item out of the urn, or returns none if it isn't there.
pub fn Urn.remove(edit self, handle: Handle<T>) -> Removed<T>? {
  weight = try @weight(handle)
  edit slot = @slots[handle.slot]
  item = try slot.item.take()
  slot.generation += 1
  @tree.set(handle.slot, 0)
  @vacant.push(handle.slot)
  Removed { handle, item, weight }
}

// Changes an item's weight. At zero it stays in the urn, but can't be drawn.
pub fn Urn.set_weight(edit self, handle: Handle<T>, weight: Int) fails Refusal {
  current = @weight(handle) else fail :no_such_item
  check_weight(weight, @total() - current)
  @tree.set(handle.slot, weight)
}

// Draws with replacement: returns the item that a ticket selects, and leaves it in the urn.
pub fn Urn.draw(self, ticket: Int) -> Entry<T> fails Refusal {
  if @total() == 0 { fail :no_weight_left }
  if not 0 <= ticket < @total() { fail :ticket_out_of_range }
  @entry_at(@tree.find(ticket)) else panic("a slot that has weight holds an item")
}

// Draws without replacement: takes out the item that a ticket selects, with all of its weight.
pub fn Urn.draw_and_remove(edit self, ticket: Int) -> Removed<T> fails Refusal {
  handle = @draw(ticket).handle
  @remove(handle) else panic("an item that was just drawn is in the urn")
}

// Lists the items in the order that tickets are dealt to them.
pub fn Urn.entries(self) -> List<Entry<T>> {
  var entries = List<Entry<T>>()
  for slot in 0..@slots.size {
    if @entry_at(slot) is some(entry) { entries.push(entry) }
  }

  entries
}

fn Urn.entry_at(self, slot: Size) -> Entry<T>? {
  handle = Handle<T> { slot, generation: @slots[slot].generation }
  Entry { handle, item: try @slots[slot].item, weight: @tree.weights[slot] }
}

// Refuses a weight that can't stand beside the other items, which weigh `others` in all.
fn check_weight(weight: Int, others: Int) fails Refusal {
  if weight < 0 { fail :negative_weight }
  if weight > Int.max_value() - others { fail :total_overflow }
}
