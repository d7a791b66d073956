// The terms that the urn's claims are written in. Users' claims can name the `pub` ones too, and
// none of them is ever compiled.
part of urn

pub spec fn Urn.holds(self, entry: Entry<T>) -> Bool {
  identical(@get(entry.handle), some(entry.item)) and @weight(entry.handle) == entry.weight
}

pub spec fn Urn.held(self, removed: Removed<T>) -> Bool {
  identical(@get(removed.handle), some(removed.item)) and @weight(removed.handle) == removed.weight
}

// Slots are numbered from 0, and tickets are dealt to them in that order.
pub spec fn Urn.slot(self, handle: Handle<T>) -> Size? { @slot_of(handle) }

// The vacant slots, in the order that they were freed.
pub spec fn Urn.freed_slots(self) -> [Size] { @slots.freed }

// The slots of the items that are aside, from the first in line to the last.
pub spec fn Urn.waiting_slots(self) -> [Size] { @weights.line.order }

// `add` only makes a slot when none is vacant, so this is the most items that it has held at once
// since it was made or last emptied.
pub spec fn Urn.slot_count(self) -> Size {
  claim result == @size() + @freed_slots().size

  @slots.size()
}

// Both items are in the urn, and the first has the earlier slot.
pub spec fn Urn.comes_before(self, first: Handle<T>, second: Handle<T>) -> Bool {
  @slot(first) is some(low) and @slot(second) is some(high) and low < high
}

// An item's tickets are one run, which starts at the sum of the weights in the slots before it.
pub spec fn Urn.first_ticket(self, handle: Handle<T>) -> Int {
  sum_before(@weights.tree.weights(), @slot_of(handle) else 0)
}

pub spec fn Urn.owns_ticket(self, handle: Handle<T>, ticket: Int) -> Bool {
  not @is_aside(handle)
    and @weight(handle) is some(weight)
    and 0 <= ticket - @first_ticket(handle) < weight
}

// Whether a handle's item has left its slot.
pub spec fn Urn.is_spent(self, handle: Handle<T>) -> Bool {
  @ids.is_retired(handle.id)
    or (@ids.slot_of(handle.id) is some(slot) and slot < @slots.size() and not @slots.is_held(slot))
}

// Every other handle finds the item and the weight that it did before, in the same slot, and is
// aside only if it was. None that was spent has come back into use.
pub spec fn Urn.differs_only_at(self, changed: Handle<T>, before: Urn<T>) -> Bool {
  every handle: Handle<T> {
    (handle == changed
        or (identical(@get(handle), before.get(handle))
          and @weight(handle) == before.weight(handle)
          and @is_aside(handle) == before.is_aside(handle)
          and @slot(handle) == before.slot(handle)))
      and (@is_spent(handle) or not before.is_spent(handle))
  }
}

// One of the two totals has changed by this much, and the other hasn't changed.
pub spec fn Urn.has_gained(self, weight: Int, is_aside: Bool, before: Urn<T>) -> Bool {
  if is_aside {
    @total() == before.total() and @aside_total() == before.aside_total() + weight
  } else {
    @total() == before.total() + weight and @aside_total() == before.aside_total()
  }
}

// This urn is `before`, with just that item and its weight put in, under a handle that's new. It's
// in the slot that was freed last, or else in a new one at the end.
pub spec fn Urn.has_added(self, handle: Handle<T>, item: T, weight: Int, before: Urn<T>) -> Bool {
  freed = before.freed_slots()
  identical(@get(handle), some(item))
    and @weight(handle) == weight
    and not @is_aside(handle)
    and not before.has(handle)
    and not before.is_spent(handle)
    and @has_gained(weight, false, before)
    and @size() == before.size() + 1
    and @differs_only_at(handle, before)
    and @waiting_slots() == before.waiting_slots()
    and if freed.last() is some(last) {
      @slot(handle) == last and @freed_slots() == freed[..freed.size - 1]
    } else {
      @slot(handle) == before.size() and @freed_slots().is_empty()
    }
}

// This urn is `before`, with just that item and its weight taken out, and its slot freed last.
pub spec fn Urn.is_without(self, removed: Removed<T>, before: Urn<T>) -> Bool {
  identical(before.get(removed.handle), some(removed.item))
    and before.weight(removed.handle) == removed.weight
    and not @has(removed.handle)
    and @is_spent(removed.handle)
    and @has_gained(-removed.weight, before.is_aside(removed.handle), before)
    and @size() == before.size() - 1
    and @differs_only_at(removed.handle, before)
    and before.slot(removed.handle) is some(freed)
    and @freed_slots() == before.freed_slots() + [freed]
    and @waiting_slots() == without_slot(before.waiting_slots(), freed)
}

// Every handle finds the item and the weight that it did before, in the same slot. The two totals
// add up to what they did, and the next `add` will give the same slot and handle.
pub spec fn Urn.differs_only_in_line(self, before: Urn<T>) -> Bool {
  @size() == before.size()
    and identical(@ids, before.ids)
    and @freed_slots() == before.freed_slots()
    and @total() + @aside_total() == before.total() + before.aside_total()
    and every handle: Handle<T> {
      identical(@get(handle), before.get(handle))
        and @weight(handle) == before.weight(handle)
        and @slot(handle) == before.slot(handle)
        and @is_spent(handle) == before.is_spent(handle)
    }
}

// This urn is `before`, with that item at the end of the line and its tickets gone.
pub spec fn Urn.has_set_aside(self, handle: Handle<T>, before: Urn<T>) -> Bool {
  @slot(handle) is some(slot)
    and @waiting_slots() == without_slot(before.waiting_slots(), slot) + [slot]
    and @is_aside(handle)
    and @weight(handle) is some(weight)
    and @total() == before.total() - (if before.is_aside(handle) { 0 } else { weight })
    and @differs_only_in_line(before)
    and @differs_only_at(handle, before)
}

// This urn is `before`, with that item out of the line and its tickets back.
pub spec fn Urn.has_put_back(self, handle: Handle<T>, before: Urn<T>) -> Bool {
  @slot(handle) is some(slot)
    and @waiting_slots() == without_slot(before.waiting_slots(), slot)
    and not @is_aside(handle)
    and @weight(handle) == @total() - before.total()
    and @differs_only_in_line(before)
    and @differs_only_at(handle, before)
}

// `pairs` has a partner in `other` for each handle of `one`, with the same item, weight and slot.
// Nothing but their handles tells the two urns apart.
internal spec fn are_paired<T: Owned>(
  one: Urn<T>,
  other: Urn<T>,
  pairs: Map<Handle<T>, Handle<T>>,
) -> Bool {
  one.size() == other.size()
    and one.total() == other.total()
    and one.aside_total() == other.aside_total()
    and one.freed_slots() == other.freed_slots()
    and one.waiting_slots() == other.waiting_slots()
    and every handle: Handle<T> {
      if pairs.get(handle) is some(partner) {
        identical(one.get(handle), other.get(partner))
          and one.weight(handle) == other.weight(partner)
          and one.slot(handle) == other.slot(partner)
          and (one.has(handle) or (one.is_spent(handle) and other.is_spent(partner)))
      } else {
        not one.has(handle)
      }
    }
}
