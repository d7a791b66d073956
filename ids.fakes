// Skips ahead, as if a slot had been reused until it had only `left` packed ids to come.
pub fn wear_out(edit worn: Ids, slot: Size, left: u8) {
  worn.renew(slot)
  late = Int.max_value() - (Int(left) + 1) * one_use + 1 + slot
  if worn.latest[slot] >= 0 { worn.latest[slot] = max(worn.latest[slot], late) }
}

// Skips ahead, as if restarts had left only this many first ids. There must be no slots.
pub fn use_up(edit used: Ids, left: u8) { used.start = max(used.start, first_packed - left) }
