// Gives each use of a slot an id of its own. An id is one Int, since callers keep many handles, and
// in a large urn their size decides how long a call waits for memory.
//
// A slot's first id is `start` plus its index, which takes no memory. Its later ones have the index
// in their low 32 bits, and count its uses in the rest, from `first_count`. If the index is too
// large for that, or the count runs out after some two billion uses, the slot gets spare ids
// instead. Those are negative, and are kept in a map. So there's no limit on slots or on uses, and
// no id is given out twice.
//
// A restart forgets every slot. All that it keeps is where each of the three kinds of id goes on
// from, which is past those that have been given out.

const first_packed = 1 << 56
const one_use = 1 << 32
const count_limit = 1 << 31

type Start = Int where 0 <= it <= first_packed
type Count = Int where first_packed / one_use <= it <= count_limit

// `latest` only reaches as far as the last slot that has a packed or a spare id.
pub type Ids {
  start: Start,
  first_count: Count,
  latest: List<Int>,
  spare_slots: Map<Int, Size>,
  last_spare: Int,
}
  claim @last_spare <= 0
  claim every slot, id in @latest {
    if id < 0 {
      id >= @last_spare and @spare_slots.get(id) == slot
    } else if id < first_packed {
      id == @start + slot
    } else {
      id % one_use == slot and id / one_use >= @first_count
    }
  }

pub fn Ids.new() -> Ids {
  Ids {
    start: 0,
    first_count: first_packed / one_use,
    latest: [],
    spare_slots: Map(),
    last_spare: 0,
  }
}

// The id that a slot has now.
pub inline fn Ids.of(self, slot: Size) -> Int { @latest.get(slot) else (@start + slot) }

// The slot that has this id now.
pub inline fn Ids.slot_of(self, id: Int) -> Size? {
  if @start + @latest.size <= id < first_packed { return id - @start }
  slot = if id >= first_packed {
    id % one_use
  } else if id >= 0 {
    id - @start
  } else {
    try @spare_slots.get(id)
  }

  if @latest.get(slot) == id { slot } else { none }
}

// Whether an id has been left behind, so that no slot will have it again.
pub spec fn Ids.is_retired(self, id: Int) -> Bool {
  @slot_of(id) is none
    and if id < first_packed {
      id >= @last_spare
    } else {
      id / one_use < @first_count or (@latest.get(id % one_use) is some(now) and not 0 <= now <= id)
    }
}

// Whether this many slots all have ids, and no other slot's id is stored.
pub spec fn Ids.covers(self, slots: Int) -> Bool {
  slots == @latest.size or @latest.size < slots <= first_packed - @start
}

// Sees that a new slot at the end has an id. It already does, until the first ids run out.
internal inline fn Ids.open(edit self, slot: Size) {
  proved require @covers(slot)
  claim @covers(slot + 1) and @slot_of(@of(slot)) == slot and not (old self).is_retired(@of(slot))
  claim every other in 0..slot { @of(other) == (old self).of(other) }
  claim (old self).slot_of(@of(slot)) is none or (old self).slot_of(@of(slot)) == slot
  claim every id: Int {
    id == @of(slot)
      or (@slot_of(id) == (old self).slot_of(id)
        and (@is_retired(id) or not (old self).is_retired(id)))
  }

  if @start + slot < first_packed { return }
  @store_before(slot)
  @latest.push(@next_spare(slot))
}

// Gives a slot an id that no slot has had.
pub fn Ids.renew(edit self, slot: Size) {
  require slot < @latest.size or @start + slot < first_packed
  claim (old self).slot_of(@of(slot)) is none and not (old self).is_retired(@of(slot))
  claim @slot_of(@of(slot)) == slot and @is_retired((old self).of(slot))
  claim @start == old @start and @latest.size == max(old @latest.size, slot + 1)
  claim every other: Size { other == slot or @of(other) == (old self).of(other) }
  claim every id: Int {
    id == @of(slot)
      or id == (old self).of(slot)
      or (@slot_of(id) == (old self).slot_of(id)
        and (@is_retired(id) or not (old self).is_retired(id)))
  }

  @store_before(slot + 1)
  id = @latest[slot]
  if 0 <= id < first_packed and slot < one_use and @first_count < count_limit {
    @latest[slot] = @first_count * one_use + slot
  } else if first_packed <= id <= Int.max_value() - one_use {
    @latest[slot] = id + one_use
  } else {
    @latest[slot] = @next_spare(slot)
    _ = @spare_slots.swap_remove(id)
  }
}

// The ids to go on with once all of these slots are gone. They hold no memory.
internal fn Ids.restarted(self, slots: Size) -> Ids {
  proved require @covers(slots)
  claim result.covers(0)
  claim every id: Int {
    if @is_retired(id) or (@slot_of(id) is some(slot) and slot < slots) { result.is_retired(id) }
  }

  var first_count = @first_count
  for id in @latest {
    // A slot with a spare id may have used up every count.
    first_count = max(first_count, if id < 0 { count_limit } else { id / one_use + 1 })
  }

  // Any slots past the last of the first ids had spare ones.
  start = min(@start + slots, first_packed)
  Ids { ..Ids.new(), start, first_count, last_spare: @last_spare }
}

inline fn Ids.store_before(edit self, end: Size) {
  proved require end <= @latest.size or @start + end <= first_packed

  for unused in @latest.size..end { @latest.push(@start + unused) }
}

fn Ids.next_spare(edit self, slot: Size) -> Int {
  @last_spare = @last_spare.checked_sub(1) else spares_ran_out()
  @spare_slots[@last_spare] = slot
  @last_spare
}

// This would take 2^63 adds. It has a name so that a claim can allow this panic and no other.
fn spares_ran_out() -> never { panic("the urn has given out all of its spare ids") }
