// Gives each use of a slot an id of its own. An id is one Int, since callers keep many handles, and
// in a large urn their size decides how long a call waits for memory.
//
// A slot's first id is its index, which takes no memory. Its later ones have the index in their low
// 32 bits, and count its uses in the rest. If the index is too large for that, or the count runs
// out after some two billion uses, the slot gets spare ids instead. Those are negative, and are
// kept in a map. So there's no limit on slots or on uses, and no id is given out twice.

const first_packed = 1 << 56
const one_use = 1 << 32

// `latest` only reaches as far as the last slot that has been reused.
pub type Ids { latest: List<Int>, spare_slots: Map<Int, Size>, last_spare: Int }
  claim @last_spare <= 0
  claim every slot, id in @latest {
    if id < 0 { id >= @last_spare and @spare_slots.get(id) == slot } else { unpack(id) == slot }
  }

pub fn Ids.new() -> Ids { Ids { latest: [], spare_slots: Map(), last_spare: 0 } }

// The id that a slot has now.
pub inline fn Ids.of(self, slot: Size) -> Int { @latest.get(slot) else slot }

// The slot that has this id now.
pub inline fn Ids.slot_of(self, id: Int) -> Size? {
  if @latest.size <= id < first_packed { return id }
  slot = if id >= 0 { unpack(id) } else { try @spare_slots.get(id) }
  if @of(slot) == id { slot } else { none }
}

// Whether an id has been left behind, so that no slot will have it again.
pub spec fn Ids.is_retired(self, id: Int) -> Bool {
  @slot_of(id) is none
    and if id < 0 { id >= @last_spare } else { @of(unpack(id)) < 0 or @of(unpack(id)) > id }
}

// Gives a slot an id that no slot has had.
pub fn Ids.renew(edit self, slot: Size) {
  require slot < first_packed
  claim (old self).slot_of(@of(slot)) is none and not (old self).is_retired(@of(slot))
  claim @slot_of(@of(slot)) == slot and @is_retired((old self).of(slot))
  claim every other: Size { other == slot or @of(other) == (old self).of(other) }
  claim every id: Int {
    id == @of(slot)
      or id == (old self).of(slot)
      or (@slot_of(id) == (old self).slot_of(id)
        and (@is_retired(id) or not (old self).is_retired(id)))
  }

  for unused in @latest.size..slot + 1 { @latest.push(unused) }

  id = @latest[slot]
  if 0 <= id < one_use {
    @latest[slot] = first_packed + id
  } else if first_packed <= id <= Int.max_value() - one_use {
    @latest[slot] = id + one_use
  } else {
    _ = @spare_slots.swap_remove(id)
    @last_spare = @last_spare.checked_sub(1) else spares_ran_out()
    @spare_slots[@last_spare] = slot
    @latest[slot] = @last_spare
  }
}

// This would take 2^63 adds. It has a name so that a claim can allow this panic and no other.
fn spares_ran_out() -> never { panic("the urn has given out all of its spare ids") }

inline fn unpack(id: Int) -> Size {
  require id >= 0

  if id < first_packed { id } else { id % one_use }
}
