// An urn that draws items in exact proportion to their integer weights.
//
// The urn has no randomness of its own. For each draw the caller supplies a ticket, which is a
// uniform random integer from 0 to `total() - 1`, as `Random.below(urn.total())` returns. A seeded
// generator's `below` panics if the total is 0, so test for that before you ask it for a ticket.

pub module

import ./blocks { block_visits, sum_before }
import ./fenwick { log8 }
import ./ids { Ids }
import ./line { without_slot }
import ./rows { row_visits }
import ./slots { Slots }
import ./weights { Weights }

part terms, proofs/urn

// Refers to an item in an urn, and finds nothing once that item is removed. Nothing ties it to one
// urn, so use it only with the urn that it came from, or with a copy that was made later.
pub type Handle<T> { id: Int }

// Users can compare handles and use them as keys, whatever T is. An urn never gives out the same
// id twice, so two of its handles are equal only if they came from the same `add`.
Handle is Equal

// An item in an urn. It borrows the item, and doesn't copy it.
pub data Entry<T: Owned> { handle: Handle<T>, item: read T, weight: Int }

// An item that has left an urn, with the handle and the weight that it had.
pub data Removed<T: Owned> { handle: Handle<T>, item: T, weight: Int }

// What became of an item that was offered. It's in the urn under this handle, or else it's here.
pub type Offered<T: Owned> = added(Handle<T>) | refused(T, Refusal)

// Why a call was refused. A refused call leaves the urn as it was.
pub type Refusal =
  | no_weight_left
  | ticket_out_of_range
  | negative_weight
  | total_overflow
  | no_such_item

Refusal is Shown {
  fn text(self) -> Text {
    match self {
      :no_weight_left => "the urn has no weight left to draw from"
      :ticket_out_of_range => "a ticket has to be at least 0, and less than the total weight"
      :negative_weight => "a weight can't be negative"
      :total_overflow => "the total weight can't be more than {Int.max_value()}"
      :no_such_item => "the item isn't in the urn"
    }
  }
}

// A slot has the same index in all three.
pub type Urn<T: Owned> { slots: Slots<T>, ids: Ids, weights: Weights }
  claim @weights.size() == @slots.size() and @ids.covers(@slots.size())
  // A vacant slot has no tickets, and isn't aside.
  claim every at, slot in @slots.list { not slot.is_vacant() or @weights.tree.weight(at) == 0 }
  claim every at: Size {
    if @weights.line.has(at) { @slots.is_held(at) }
  }

pub fn Urn.new() -> Urn<T> {
  claim never panics
  claim terminates
  claim result.total() == 0 and result.size() == 0 and result.freed_slots().is_empty()
  claim result.aside_count() == 0 and result.aside_total() == 0
  claim every handle: Handle<T> { not result.has(handle) }

  Urn { slots: Slots.new(), ids: Ids.new(), weights: Weights.new() }
}

// The number of tickets, which is the sum of the weights of the items that aren't aside.
pub fn Urn.total(self) -> Int {
  claim never panics
  claim terminates

  @weights.tree.total
}

// The number of items, including those that weigh zero or are aside.
pub fn Urn.size(self) -> Int {
  claim never panics
  claim terminates

  @slots.size() - @slots.vacancies
}

pub fn Urn.has(self, handle: Handle<T>) -> Bool {
  claim never panics
  claim terminates
  claim result == (@get(handle) is not none)

  @slot_of(handle) is not none
}

// Returns the item itself and not a copy, so "if edit urn.get(handle) is some(item)" can change it.
pub fn Urn.get(self, handle: Handle<T>) -> edit T? {
  slot = try @slot_of(handle)
  @slots.item(slot)
}

pub inline fn Urn.weight(self, handle: Handle<T>) -> Int? {
  claim never panics
  claim terminates

  slot = try @slot_of(handle)
  @weights.of(slot)
}

// An item that has left the urn isn't aside.
pub fn Urn.is_aside(self, handle: Handle<T>) -> Bool {
  claim never panics
  claim terminates
  claim result == (@slot(handle) is some(slot) and @waiting_slots().has(slot))

  @slot_of(handle) is some(slot) and @weights.line.has(slot)
}

pub fn Urn.aside_count(self) -> Int {
  claim never panics
  claim terminates
  claim result == @waiting_slots().size

  @weights.line.size()
}

// What the items that are aside weigh together.
pub fn Urn.aside_total(self) -> Int {
  claim never panics
  claim terminates

  @weights.line.total
}

// Puts an item in the urn, and returns its handle. It takes the slot that was freed last, or else
// a new one at the end. A refusal drops the item, so use `offer` for one that you can't lose.
pub inline fn Urn.add(edit self, take item: T, weight: Int) -> Handle<T> fails Refusal {
  claim never panics except [ids.spares_ran_out]
  claim terminates
  claim if weight < 0 {
    fails :negative_weight
  } else if (old self).total() + (old self).aside_total() + weight > Int.max_value() {
    fails :total_overflow
  } else {
    succeeds
  }

  claim if fails { identical(self, old self) }
  claim if succeeds { @has_added(result, old item, weight, old self) }
  claim row_visits() <= 2 * log8(@slot_count()) + 2 and block_visits() <= 3

  @weights.check_new(weight)
  @insert(item, weight)
}

// Adds an item as `add` does, but gives it back with the refusal if it's refused.
pub inline fn Urn.offer(edit self, take item: T, weight: Int) -> Offered<T> {
  claim never panics except [ids.spares_ran_out]
  claim terminates
  claim if weight < 0 {
    result is :refused(_, :negative_weight)
  } else if (old self).total() + (old self).aside_total() + weight > Int.max_value() {
    result is :refused(_, :total_overflow)
  } else {
    result is :added(_)
  }

  claim match result {
    :added(handle) => @has_added(handle, old item, weight, old self)
    :refused(returned, _) => identical(returned, old item) and identical(self, old self)
  }

  claim row_visits() <= 2 * log8(@slot_count()) + 2 and block_visits() <= 3

  @weights.check_new(weight) catch refusal { return :refused(item, refusal) }
  :added(@insert(item, weight))
}

// Takes an item out of the urn, or returns none if it isn't there.
pub fn Urn.remove(edit self, handle: Handle<T>) -> Removed<T>? {
  claim never panics
  claim terminates
  claim (result is not none) == (old self).has(handle)
  claim if result is some(removed) {
    removed.handle == handle and @is_without(removed, old self)
  } else {
    identical(self, old self)
  }

  claim row_visits() <= log8((old self).slot_count()) and block_visits() <= 3

  slot = try @slot_of(handle)
  Removed { handle, weight: @weights.clear(slot), item: @slots.vacate(slot) }
}

// Takes out every item, aside or not, and returns them in the order of their slots. The urn gives
// its memory back and starts afresh, though it never gives out one of its old handles again.
pub fn Urn.empty(edit self) -> List<Removed<T>> {
  claim never panics
  claim terminates
  claim result.size == (old self).size()
  claim every handle: Handle<T> {
    (old self).has(handle) == any removed in result { removed.handle == handle }
  }

  claim every removed in result { (old self).held(removed) }
  claim every j in 0..result.size {
    every i in 0..j { (old self).comes_before(result[i].handle, result[j].handle) }
  }

  claim @size() == 0 and @total() == 0 and @aside_count() == 0 and @aside_total() == 0
  claim @slot_count() == 0
  claim every handle: Handle<T> {
    not @has(handle)
      and if (old self).has(handle) or (old self).is_spent(handle) { @is_spent(handle) }
  }

  var removed = List<Removed<T>>()
  removed.reserve_exact(@size())
  fresh = Urn { ..Urn<T>.new(), ids: @ids.restarted(@slots.size()) }
  Urn { slots, ids, weights } = replace(edit self, fresh)
  for at, slot in take slots.into_list() {
    invariant removed.size == at - (old @slots).list[..at].count(each => each.is_vacant())
    invariant every done in 0..at {
      not (old @slots).is_held(done)
        or any each in removed { each.handle == (old self).handle_at(done) }
    }

    invariant every each in removed {
      (old self).held(each) and (old self).slot(each.handle) is some(done) and done < at
    }

    invariant every j in 0..removed.size {
      every i in 0..j {
        (old self).comes_before(removed[i].handle, removed[j].handle)
      }
    }

    item = slot.into_item() else continue
    removed.push(Removed { handle: Handle { id: ids.of(at) }, item, weight: weights.of(at) })
  }

  removed
}

// Changes an item's weight. At zero it stays in the urn, but can't be drawn. If it's aside, it
// keeps its place in line, and will come back with the new weight.
pub inline fn Urn.set_weight(edit self, handle: Handle<T>, weight: Int) fails Refusal {
  claim never panics
  claim terminates
  claim if not (old self).has(handle) {
    fails :no_such_item
  } else if weight < 0 {
    fails :negative_weight
  } else if (old self).weight(handle) is some(was)
      and (old self).total() + (old self).aside_total() - was + weight > Int.max_value() {
    fails :total_overflow
  } else {
    succeeds
  }

  claim if fails { identical(self, old self) }
  claim if succeeds {
    @weight(handle) == weight
      and identical(@get(handle), (old self).get(handle))
      and (old self).weight(handle) is some(was)
      and @has_gained(weight - was, (old self).is_aside(handle), old self)
  }

  claim @size() == (old self).size() and @differs_only_at(handle, old self)
  claim @slot(handle) == (old self).slot(handle) and @freed_slots() == (old self).freed_slots()
  claim @waiting_slots() == (old self).waiting_slots()
  claim row_visits() <= log8((old self).slot_count()) and block_visits() <= 3

  slot = @slot_of(handle) else fail :no_such_item
  @weights.set(slot, weight)
}

// Draws with replacement: returns the item that a ticket selects, and leaves it in the urn.
pub inline fn Urn.draw(self, ticket: Int) -> Entry<T> fails Refusal {
  claim never panics
  claim terminates
  claim if @total() == 0 {
    fails :no_weight_left
  } else if ticket < 0 or ticket >= @total() {
    fails :ticket_out_of_range
  } else {
    succeeds
  }

  claim if succeeds {
    @holds(result) and result.weight > 0 and not @is_aside(result.handle)
  }

  claim if succeeds {
    every handle: Handle<T> { (handle == result.handle) == @owns_ticket(handle, ticket) }
  }

  claim row_visits() <= log8(@slot_count()) and block_visits() <= 8
  claim never allocates

  check_ticket(ticket, @total())
  @entry_at(@find(ticket)) else panic("a slot that has weight holds an item")
}

// Draws without replacement: takes out the item that a ticket selects, with all of its weight.
pub inline fn Urn.draw_and_remove(edit self, ticket: Int) -> Removed<T> fails Refusal {
  claim never panics
  claim terminates
  claim if (old self).total() == 0 {
    fails :no_weight_left
  } else if ticket < 0 or ticket >= (old self).total() {
    fails :ticket_out_of_range
  } else {
    succeeds
  }

  claim if fails { identical(self, old self) }
  claim if succeeds {
    result.handle == (old self).draw(ticket).handle and @is_without(result, old self)
  }

  claim row_visits() <= 2 * log8((old self).slot_count()) and block_visits() <= 10

  check_ticket(ticket, @total())
  slot = @find(ticket)
  Removed {
    handle: @handle_at(slot),
    weight: @weights.clear_in_play(slot),
    item: @slots.vacate(slot),
  }
}

// Draws an item, and sets it aside. A call that edits the urn can't return a borrow of an item, so
// this passes the draw's answer to `use`, and returns what that does. If `use` fails, the item
// isn't set aside.
pub fn Urn.draw_and_set_aside<T: Owned, R: Owned, E>(
  edit self,
  ticket: Int,
  use: fn(Entry<T>) -> R fails E,
) -> R fails Refusal | E {
  claim if fails { identical(self, old self) }
  claim if succeeds {
    0 <= ticket < (old self).total() and @has_set_aside((old self).draw(ticket).handle, old self)
  }

  drawn = @draw(ticket)
  (handle, used) = (drawn.handle, use(drawn))
  @set_aside(handle)
  used
}

// Leaves an item in the urn with no tickets. It goes to the end of the line, even if it was already
// waiting.
pub fn Urn.set_aside(edit self, handle: Handle<T>) fails Refusal {
  claim never panics
  claim terminates
  claim if (old self).has(handle) { succeeds } else { fails :no_such_item }
  claim if succeeds { @has_set_aside(handle, old self) } else { identical(self, old self) }
  claim row_visits() <= log8((old self).slot_count()) and block_visits() <= 3

  @weights.set_aside(@slot_of(handle) else fail :no_such_item)
}

// Gives an item its tickets again, wherever it is in line. If it isn't aside, nothing changes.
pub fn Urn.put_back(edit self, handle: Handle<T>) fails Refusal {
  claim never panics
  claim terminates
  claim if (old self).has(handle) { succeeds } else { fails :no_such_item }
  claim if (old self).is_aside(handle) {
    @has_put_back(handle, old self)
  } else {
    identical(self, old self)
  }

  claim row_visits() <= log8((old self).slot_count()) and block_visits() <= 3

  slot = @slot_of(handle) else fail :no_such_item
  if @weights.line.has(slot) { @leave_line(slot) }
}

// Puts back the item that's first in line and returns its handle, or none if nothing waits.
pub fn Urn.put_back_first(edit self) -> Handle<T>? {
  claim never panics
  claim terminates
  claim (result is none) == ((old self).aside_count() == 0)
  claim if result is some(handle) {
    @slot(handle) == (old self).waiting_slots().first() and @has_put_back(handle, old self)
  } else {
    identical(self, old self)
  }

  claim row_visits() <= log8((old self).slot_count()) and block_visits() <= 3

  slot = try @weights.line.first
  @leave_line(slot)
  @handle_at(slot)
}

pub fn Urn.put_all_back(edit self) {
  claim never panics
  claim terminates
  claim @aside_count() == 0 and @aside_total() == 0 and @differs_only_in_line(old self)

  while @weights.line.first is some(slot) {
    invariant @differs_only_in_line(old self)
    decreases @aside_count()

    @leave_line(slot)
  }
}

// Lists the items that are aside, from the first in line to the last.
pub fn Urn.aside_entries(self) -> List<Entry<T>> {
  claim never panics
  claim terminates
  claim result.size == @aside_count() and result.sum(entry => entry.weight) == @aside_total()
  claim every handle: Handle<T> {
    @is_aside(handle) == any entry in result { entry.handle == handle }
  }

  claim every j in 0..result.size {
    every i in 0..j { result[i].handle != result[j].handle }
  }

  claim every at, entry in result {
    @holds(entry) and @slot(entry.handle) == @waiting_slots()[at]
  }

  @weights.line.slots().map(slot => @aside_entry_at(slot))
}

// Lists the items that aren't aside, in the order that tickets are dealt to them.
pub fn Urn.entries(self) -> List<Entry<T>> {
  claim never panics
  claim terminates
  claim result.size == @size() - @aside_count() and result.sum(entry => entry.weight) == @total()
  claim every handle: Handle<T> {
    (@has(handle) and not @is_aside(handle)) == any entry in result { entry.handle == handle }
  }

  claim every at, entry in result {
    @holds(entry) and @first_ticket(entry.handle) == result[..at].sum(earlier => earlier.weight)
  }

  claim every at in 1..result.size { @comes_before(result[at - 1].handle, result[at].handle) }

  var entries = List<Entry<T>>()
  for slot in 0..@slots.size() {
    invariant entries.size
      == slot
        - @slots.list[..slot].count(each => each.is_vacant())
        - @waiting_slots().count(at => at < slot)
    invariant entries.sum(entry => entry.weight) == sum_before(@weights.tree.weights(), slot)
    invariant every at in 0..slot {
      not @slots.is_held(at)
        or @weights.line.has(at)
        or any entry in entries { entry.handle == @handle_at(at) }
    }

    invariant every at, entry in entries {
      @holds(entry) and @first_ticket(entry.handle) == entries[..at].sum(earlier => earlier.weight)
    }

    invariant every entry in entries { @slot(entry.handle) is some(at) and at < slot }
    invariant every at in 1..entries.size {
      @comes_before(entries[at - 1].handle, entries[at].handle)
    }

    if not @weights.line.has(slot) and @entry_at(slot) is some(entry) { entries.push(entry) }
  }

  prove every at in @waiting_slots() { @weights.line.has(at) and at < @slots.size() }
  prove @waiting_slots().count(at => at < @slots.size()) == @aside_count()
  entries
}

// Puts in an item whose weight has been checked.
inline fn Urn.insert(edit self, take item: T, weight: Int) -> Handle<T> {
  proved require 0 <= weight <= Int.max_value() - @total() - @aside_total()
  claim @has_added(result, old item, weight, old self)
  claim row_visits() <= 2 * log8(@slot_count()) + 2 and block_visits() <= 3

  var slot = @slots.size()
  if @slots.vacancies > 0 {
    slot = @slots.refill(item)
    @ids.renew(slot)
  } else {
    @slots.push(item)
    @weights.grow()
    @ids.open(slot)
  }

  @weights.fill(slot, weight)
  @handle_at(slot)
}

// The handle of the item that's in a slot, or that was there last.
inline fn Urn.handle_at(self, slot: Size) -> Handle<T> { Handle { id: @ids.of(slot) } }

// The slot that holds a handle's item.
inline fn Urn.slot_of(self, handle: Handle<T>) -> Size? {
  claim result
    == if @ids.slot_of(handle.id) is some(at) and @slots.is_held(at) { some(at) } else { none }

  slot = try @ids.slot_of(handle.id)
  if @slots.is_held(slot) { slot } else { none }
}

// The slot that a ticket selects. A user's proof that a draw never panics rests on this claim.
inline fn Urn.find(self, ticket: Int) -> Size {
  require 0 <= ticket < @total()
  claim @slots.is_held(result) and not @weights.line.has(result)

  @weights.tree.find(ticket, first => @slots.prefetch_block(first))
}

inline fn Urn.entry_at(self, slot: Size) -> Entry<T>? {
  require slot < @slots.size()

  item = try @slots.item(slot)
  Entry { handle: @handle_at(slot), item, weight: @weights.tree.weight(slot) }
}

fn Urn.aside_entry_at(self, slot: Size) -> Entry<T> {
  require slot < @slots.size()
  proved require @weights.line.has(slot)
  claim @holds(result) and @slot(result.handle) == slot

  weight = @weights.line.weight(slot) else panic("the slot is in line")
  item = @slots.item(slot) else panic("a slot that's in line holds an item")
  Entry { handle: @handle_at(slot), item, weight }
}

fn Urn.leave_line(edit self, slot: Size) {
  proved require @weights.line.has(slot)
  claim @has_put_back(@handle_at(slot), old self)

  @weights.put_back(slot)
}

fn check_ticket(ticket: Int, total: Int) fails Refusal {
  if not 0 <= ticket < total {
    fail if total == 0 { :no_weight_left } else { :ticket_out_of_range }
  }
}
