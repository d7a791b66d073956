// Lemmas about the line's links.
part of line

proof fn one_joins(was: Map<Size, Link>, now: Map<Size, Link>, order: [Size], slot: Size) {
  require is_linked(was, order), not was.has(slot)
  require now.get(slot) is some(link) and link.ahead == order.last() and link.behind is none
  require every other: Size { other == slot or now.has(other) == was.has(other) }
  require every other: Size {
    if was.get(other) is some(before) and now.get(other) is some(link) {
      link.ahead == before.ahead
        and link.behind == if order.last() == other { some(slot) } else { before.behind }
    }
  }

  claim is_linked(now, order + [slot])
}

proof fn one_leaves(was: Map<Size, Link>, now: Map<Size, Link>, order: [Size], slot: Size) {
  require is_linked(was, order), was.has(slot)
  require every other: Size { now.has(other) == (was.has(other) and other != slot) }
  require every other: Size {
    if was.get(other) is some(before) and now.get(other) is some(link) {
      link.ahead == (if was[slot].behind == other { was[slot].ahead } else { before.ahead })
        and link.behind == if was[slot].ahead == other { was[slot].behind } else { before.behind }
    }
  }

  claim is_linked(now, without_slot(order, slot))

  spec at = order.find(slot) else 0
  others_stay(order, at)
}

proof fn others_stay(order: [Size], at: Int) {
  require has_no_repeats(order), 0 <= at < order.size
  claim has_no_repeats(order.without(at))
  claim every slot: Size {
    order.without(at).has(slot) == (order.has(slot) and slot != order[at])
  }
}

proof fn weights_add_up(line: Line) {
  claim line.order.sum(slot => line.weight(slot) else 0) == line.total

  spec keys = line.links.keys()
  each_is_once(line.order)
  each_is_once(keys)
  prove every slot: Size { line.order.has(slot) == keys.has(slot) }
  prove is_permutation(line.order, keys)
  permutation_sum(line.order, keys, slot => line.weight(slot) else 0)
  spec weights = line.links.values().map(link => Int(link.weight))
  prove every at in 0..keys.size { line.weight(keys[at]) == weights[at] }
  prove keys.map(slot => Int(line.weight(slot) else 0)) == weights
  prove keys.sum(slot => line.weight(slot) else 0) == weights.sum()
}

proof fn each_is_once(order: [Size]) {
  require has_no_repeats(order)
  claim every slot: Size { order.count_of(slot) == Int(order.has(slot)) }

  if not order.is_empty() { each_is_once(order[..order.size - 1]) }
}
