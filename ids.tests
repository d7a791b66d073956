test "a slot's first id is its index, however large" {
  slot = each(0, one_use - 1, one_use, 1 << 48)
  expect Ids.new().of(slot) == slot and Ids.new().slot_of(slot) == slot
}

test "a slot whose count runs out goes on with spare ids, and the map keeps only its latest" {
  var ids = Ids.new()
  wear_out(edit ids, 2, left: 1)
  ids.renew(2)
  expect ids.of(2) == Int.max_value() - one_use + 3
  for spare in [-1, -2, -3] {
    ids.renew(2)
    expect ids.of(2) == spare and ids.spare_slots.size == 1
  }
}

test "no id is given twice, and only a slot's latest finds it" (steps: List<(u8, Bool)>) {
  var ids = Ids.new(), given = Map.of_pairs([(0, 0), (1, 1), (2, 2), (3, 3)])
  for (pick, wears_out) in steps {
    slot = Int(pick) % 4
    if wears_out { wear_out(edit ids, slot, pick % 3) } else { ids.renew(slot) }
    expect not given.has(ids.of(slot))
    given[ids.of(slot)] = slot
    for id, owner in given {
      expect ids.slot_of(id) == if ids.of(owner) == id { some(owner) } else { none }
    }
  }
}
