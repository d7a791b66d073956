// An urn that draws items in exact proportion to their integer weights.
//
// The urn has no randomness of its own. For each draw the caller supplies a ticket, which is a
// uniform random integer from 0 to `total() - 1`, as `Random.below(urn.total())` returns.

pub module

must only panic explicitly

import ./fenwick

// Refers to an item in an urn, and finds nothing once that item is removed. Nothing ties it to one
// urn, so use it only with the urn that it came from, or with a copy that was made later.
pub type Handle<T> { slot: Size, generation: Int }

// Users can compare handles and use them as keys, whatever T is. An urn never gives out the same
// slot and generation twice, so two of its handles are equal only if they came from the same `add`.
Handle is Equal

// An item in an urn. It borrows the item, and doesn't copy it.
pub data Entry<T: Owned> { handle: Handle<T>, item: read T, weight: Int }

// An item that has left an urn, with the handle and the weight that it had.
pub data Removed<T: Owned> { handle: Handle<T>, item: T, weight: Int }

// Why a call was refused. A refused call leaves the urn as it was.
pub type Refusal =
  | no_weight_left
  | ticket_out_of_range
  | negative_weight
  | total_overflow
  | no_such_item

Refusal is Shown {
  fn text(self) -> Text {
    match self {
      :no_weight_left => "the urn has no weight left to draw from"
      :ticket_out_of_range => "a ticket has to be at least 0, and less than the total weight"
      :negative_weight => "a weight can't be negative"
      :total_overflow => "the total weight can't be more than {Int.max_value()}"
      :no_such_item => "the item isn't in the urn"
    }
  }
}

// The generation counts the items that have been removed from this slot.
type Slot<T: Owned> { generation: Int, item: T? }

// Each slot's weight is in the tree, at the same index. A vacant slot weighs zero.
pub type Urn<T: Owned> { slots: List<Slot<T>>, vacant: List<Size>, tree: fenwick.Tree }
  tested claim @tree.size == @slots.size
  tested claim every at, slot in @slots { slot.item is not none or @tree.weight(at) == 0 }
  // The vacant list has each empty slot once.
  tested claim every at in @vacant { at < @slots.size and @slots[at].item is none }
  tested claim every j in 0..@vacant.size {
    every i in 0..j { @vacant[i] != @vacant[j] }
  }
  tested claim @vacant.size == @slots.count(slot => slot.item is none)

pub fn Urn.new() -> Urn<T> {
  tested claim result.total() == 0 and result.size() == 0
  tested claim every handle: Handle<T> { not result.has(handle) }

  Urn { slots: [], vacant: [], tree: fenwick.Tree.new() }
}

// The sum of the weights, which is also the number of tickets.
pub fn Urn.total(self) -> Int { @tree.total }

// The number of items, including those that weigh zero.
pub fn Urn.size(self) -> Int { @slots.size - @vacant.size }

pub fn Urn.has(self, handle: Handle<T>) -> Bool { @get(handle) is not none }

// Returns the item itself and not a copy, so "if edit urn.get(handle) is some(item)" can change it.
pub fn Urn.get(self, handle: Handle<T>) -> edit T? {
  edit slot = try @slots.get(handle.slot)
  if slot.generation == handle.generation { try slot.item } else { none }
}

pub fn Urn.weight(self, handle: Handle<T>) -> Int? {
  if @has(handle) { @tree.weight(handle.slot) } else { none }
}

// Puts an item in the urn, and returns its handle. It takes the slot that was freed last, or else
// a new one at the end.
pub fn Urn.add(edit self, take item: T, weight: Int) -> Handle<T> fails Refusal {
  tested claim fails == (weight < 0 or (old self).total() + weight > Int.max_value())
  tested claim if fails { identical(self, old self) }
  tested claim if succeeds {
    identical(@get(result), some(old item))
      and @weight(result) == weight
      and @total() == (old self).total() + weight
      and @size() == (old self).size() + 1
  }

  tested claim if succeeds {
    not (old self).has(result) and not (old self).is_spent(result)
  }

  tested claim if succeeds { @differs_only_at(result, old self) }

  check_weight(weight, @total())
  slot = @vacant.pop() else {
    @slots.push(Slot { generation: 0, item: none })
    @tree.grow()
    @slots.size - 1
  }

  @slots[slot].item = item
  @tree.set(slot, weight)
  Handle { slot, generation: @slots[slot].generation }
}

// Takes an item out of the urn, or returns none if it isn't there.
pub fn Urn.remove(edit self, handle: Handle<T>) -> Removed<T>? {
  tested claim (result is not none) == (old self).has(handle)
  tested claim if result is some(removed) {
    removed.handle == handle and @is_without(removed, old self)
  } else {
    identical(self, old self)
  }

  weight = try @weight(handle)
  edit slot = @slots[handle.slot]
  item = try slot.item.take()
  slot.generation += 1
  @tree.set(handle.slot, 0)
  @vacant.push(handle.slot)
  Removed { handle, item, weight }
}

// Changes an item's weight. At zero it stays in the urn, but can't be drawn.
pub fn Urn.set_weight(edit self, handle: Handle<T>, weight: Int) fails Refusal {
  tested claim succeeds
    == ((old self).weight(handle) is some(was)
      and weight >= 0
      and (old self).total() - was + weight <= Int.max_value())
  tested claim if fails { identical(self, old self) }
  tested claim if succeeds {
    @weight(handle) == weight
      and identical(@get(handle), (old self).get(handle))
      and (old self).weight(handle) is some(was)
      and @total() == (old self).total() - was + weight
  }

  tested claim @size() == (old self).size() and @differs_only_at(handle, old self)

  current = @weight(handle) else fail :no_such_item
  check_weight(weight, @total() - current)
  @tree.set(handle.slot, weight)
}

// Draws with replacement: returns the item that a ticket selects, and leaves it in the urn.
pub fn Urn.draw(self, ticket: Int) -> Entry<T> fails Refusal {
  tested claim never panics
  tested claim succeeds == (0 <= ticket < @total())
  tested claim if succeeds { @holds(result) and result.weight > 0 }
  tested claim if succeeds {
    every handle: Handle<T> { (handle == result.handle) == @owns_ticket(handle, ticket) }
  }

  if @total() == 0 { fail :no_weight_left }
  if not 0 <= ticket < @total() { fail :ticket_out_of_range }
  @entry_at(@tree.find(ticket)) else panic("a slot that has weight holds an item")
}

// Draws without replacement: takes out the item that a ticket selects, with all of its weight.
pub fn Urn.draw_and_remove(edit self, ticket: Int) -> Removed<T> fails Refusal {
  tested claim never panics except [Urn.remove]
  tested claim succeeds == (0 <= ticket < (old self).total())
  tested claim if fails { identical(self, old self) }
  tested claim if succeeds {
    result.handle == (old self).draw(ticket).handle and @is_without(result, old self)
  }

  handle = @draw(ticket).handle
  @remove(handle) else panic("an item that was just drawn is in the urn")
}

// Lists the items in the order that tickets are dealt to them.
pub fn Urn.entries(self) -> List<Entry<T>> {
  tested claim result.size == @size() and result.sum(entry => entry.weight) == @total()
  tested claim every handle: Handle<T> {
    @has(handle) == any entry in result { entry.handle == handle }
  }

  tested claim every at, entry in result {
    @holds(entry) and @first_ticket(entry.handle) == result[..at].sum(earlier => earlier.weight)
  }

  var entries = List<Entry<T>>()
  for slot in 0..@slots.size {
    invariant entries.size == slot - @slots[..slot].count(each => each.item is none)
    invariant entries.sum(entry => entry.weight) == fenwick.sum_before(@tree.weights(), slot)
    invariant every at in 0..slot {
      @slots[at].item is none or any entry in entries { entry.handle.slot == at }
    }

    invariant every at, entry in entries {
      @holds(entry) and @first_ticket(entry.handle) == entries[..at].sum(earlier => earlier.weight)
    }

    if @entry_at(slot) is some(entry) { entries.push(entry) }
  }

  entries
}

fn Urn.entry_at(self, slot: Size) -> Entry<T>? {
  require slot < @slots.size

  handle = Handle<T> { slot, generation: @slots[slot].generation }
  Entry { handle, item: try @slots[slot].item, weight: @tree.weight(slot) }
}

// Refuses a weight that can't stand beside the other items, which weigh `others` in all.
fn check_weight(weight: Int, others: Int) fails Refusal {
  require others >= 0

  if weight < 0 { fail :negative_weight }
  if weight > Int.max_value() - others { fail :total_overflow }
}

// The claims above are written in these terms, which are never compiled.

pub spec fn Urn.holds(self, entry: Entry<T>) -> Bool {
  identical(@get(entry.handle), some(entry.item)) and @weight(entry.handle) == entry.weight
}

// An item's tickets are one run, which starts at the sum of the weights in the slots before it.
pub spec fn Urn.first_ticket(self, handle: Handle<T>) -> Int {
  fenwick.sum_before(@tree.weights(), handle.slot)
}

pub spec fn Urn.owns_ticket(self, handle: Handle<T>, ticket: Int) -> Bool {
  @weight(handle) is some(weight) and 0 <= ticket - @first_ticket(handle) < weight
}

// Whether a handle's slot has moved on to a later generation.
pub spec fn Urn.is_spent(self, handle: Handle<T>) -> Bool {
  handle.slot < @slots.size and handle.generation < @slots[handle.slot].generation
}

// Every other handle finds the item and the weight that it did before, and none that was spent has
// come back into use.
pub spec fn Urn.differs_only_at(self, changed: Handle<T>, before: Urn<T>) -> Bool {
  every handle: Handle<T> {
    (handle == changed
        or (identical(@get(handle), before.get(handle))
          and @weight(handle) == before.weight(handle)))
      and (@is_spent(handle) or not before.is_spent(handle))
  }
}

// This urn is `before`, with just that item and its weight taken out.
pub spec fn Urn.is_without(self, removed: Removed<T>, before: Urn<T>) -> Bool {
  identical(before.get(removed.handle), some(removed.item))
    and before.weight(removed.handle) == removed.weight
    and not @has(removed.handle)
    and @is_spent(removed.handle)
    and @total() == before.total() - removed.weight
    and @size() == before.size() - 1
    and @differs_only_at(removed.handle, before)
}
