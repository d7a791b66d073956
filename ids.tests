test "a slot's first id is its index, however large" {
  slot = each(0, one_use - 1, one_use, 1 << 48)
  expect Ids.new().of(slot) == slot and Ids.new().slot_of(slot) == slot
}

test "a slot whose count runs out goes on with spare ids, and the map keeps only its latest" {
  var ids = Ids.new()
  wear_out(edit ids, 2, left: 1)
  ids.renew(2)
  expect ids.of(2) == Int.max_value() - one_use + 3
  for spare in [-1, -2, -3] {
    ids.renew(2)
    expect ids.of(2) == spare and ids.spare_slots.size == 1
  }
}

test "no id is given twice, and only a slot's latest finds it" (steps: List<(u8, Bool)>) {
  var ids = Ids.new(), given = Map.of_pairs([(0, 0), (1, 1), (2, 2), (3, 3)])
  for (pick, wears_out) in steps {
    slot = Int(pick) % 4
    if wears_out { wear_out(edit ids, slot, pick % 3) } else { ids.renew(slot) }
    expect not given.has(ids.of(slot))
    given[ids.of(slot)] = slot
    for id, owner in given {
      expect ids.slot_of(id) == if ids.of(owner) == id { some(owner) } else { none }
    }
  }
}

test "a restart stores nothing, and goes on to new first ids and new packed ones" {
  var ids = Ids.new()
  for _ in 0..2 { ids.renew(1) }
  ids = ids.restarted(3)
  expect ids.latest.is_empty() and ids.of(0) == 3 and ids.slot_of(2) is none
  ids.renew(1)
  expect ids.of(1) == first_packed + 2 * one_use + 1 and ids.slot_of(first_packed + 1) is none
}

test "once the first ids run out, new slots get spare ones" {
  var ids = Ids.new()
  use_up(edit ids, left: 2)
  for slot in 0..4 { ids.open(slot) }
  expect ids.latest == [first_packed - 2, first_packed - 1, -1, -2]
  ids = ids.restarted(4)
  expect ids.spare_slots.is_empty() and ids.slot_of(-1) is none
  ids.open(0)
  expect ids.of(0) == -3 and ids.slot_of(-3) == 0
}

type Step = open | renew(u8) | wear_out(u8) | restart | restart_late(u8)

test "no id is given twice or found again, however restarts fall" (steps: List<Step>) {
  var ids = Ids.new(), current = List<Int>(), given = Set<Int>()
  for step in steps {
    slot = match step {
      :open => current.size
      :renew(pick) | :wear_out(pick) => Int(pick) % (current.size + 1)
      :restart | :restart_late(_) => {
        ids = ids.restarted(current.size)
        current.clear()
        if step is :restart_late(left) { use_up(edit ids, left % 4) }
        0
      }
    }

    if slot == current.size {
      ids.open(slot)
      current.push(ids.of(slot))
    } else {
      if step is :wear_out(left) { wear_out(edit ids, slot, left % 3) } else { ids.renew(slot) }
      current[slot] = ids.of(slot)
    }

    expect not given.has(current[slot])
    given.add(current[slot])
    for id in given { expect ids.slot_of(id) == current.find(id) }
  }
}
