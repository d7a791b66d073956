// The slots that are set aside, in the order that they joined, with the weights that they'll get
// back.
//
// It's a doubly linked list, so a slot can leave from anywhere. The links are in a map, so their
// memory goes by the length of the line, and not by the size of the urn.

import ./blocks { Weight }

part proofs/line

type Link { ahead: Size?, behind: Size?, weight: Weight }

// `order` is what the links stand for. It's only in proofs, and takes no memory.
pub type Line {
  pub readonly order: ProofOnly<List<Size>>,
  pub readonly total: Weight,
  pub readonly first: Size?,
  last: Size?,
  links: Map<Size, Link>,
}
  claim @total == @links.values().sum(link => link.weight)
  claim @order.size == @links.size and @first == @order.first() and @last == @order.last()
  claim is_linked(@links, @order)

pub fn Line.new() -> Line {
  claim result.order.is_empty() and result.total == 0

  Line { order: proof_only([]), total: 0, first: none, last: none, links: Map() }
}

pub fn Line.size(self) -> Size { @links.size }

// A slot's weight, or none if it isn't waiting. An empty line answers without a lookup.
pub inline fn Line.weight(self, slot: Size) -> Weight? {
  claim result == @links.get(slot)?.weight
  claim (result is not none) == @order.has(slot)
  claim if result is some(weight) { weight <= @total }

  if @first is none { none } else { @links.get(slot)?.weight }
}

pub inline fn Line.has(self, slot: Size) -> Bool { @weight(slot) is not none }

// From first to last.
pub fn Line.slots(self) -> List<Size> {
  claim result == @order and has_no_repeats(result)
  claim result.sum(slot => @weight(slot) else 0) == @total by { weights_add_up(self) }
  claim never panics
  claim terminates

  var slots = List<Size>(), next = @first
  while next is some(slot) {
    invariant slots.size <= @order.size and slots == @order[..slots.size]
    invariant next == @order.get(slots.size)
    decreases @size() - slots.size

    slots.push(slot)
    next = @links[slot].behind
  }

  slots
}

// Adds a slot at the end.
pub fn Line.push(edit self, slot: Size, weight: Weight) {
  require not @has(slot) and weight <= Int.max_value() - @total
  claim @order == old @order + [slot] and @total == old @total + weight
  claim @weight(slot) == weight and @differs_only_at(slot, old self)
  claim never panics

  if @last is some(last) { @links[last].behind = slot } else { @first = slot }
  @links[slot] = Link { ahead: @last, behind: none, weight }
  proof one_joins(old @links, @links, @order, slot)
  @last = slot
  @total += weight
  @order = proof_only(@order + [slot])
}

// Takes a slot out, and returns its weight.
pub fn Line.remove(edit self, slot: Size) -> Weight {
  require @has(slot)
  claim result == (old self).weight(slot) and @total == old @total - result
  claim @order == without_slot(old @order, slot) and @size() == (old self).size() - 1
  claim not @has(slot) and @differs_only_at(slot, old self)
  claim never panics

  Link { ahead, behind, weight } = @links.swap_remove(slot) else panic("the slot is in line")
  if ahead is some(other) { @links[other].behind = behind } else { @first = behind }
  if behind is some(other) { @links[other].ahead = ahead } else { @last = ahead }
  proof one_leaves(old @links, @links, @order, slot)
  @total -= weight
  @order = proof_only(without_slot(@order, slot))
  weight
}

pub fn Line.set_weight(edit self, slot: Size, weight: Weight) {
  require @weight(slot) is some(was) and weight <= Int.max_value() - (@total - was)
  claim @order == old @order
  claim (old self).weight(slot) is some(was) and @total == old @total - was + weight
  claim @weight(slot) == weight and @differs_only_at(slot, old self)
  claim never panics

  @total += weight - replace(edit @links[slot].weight, weight)
}

// The claims above are written in these terms, which are never compiled.

// The order that's left once a slot is taken out, if it was there.
pub spec fn without_slot(order: [Size], slot: Size) -> [Size] {
  if order.find(slot) is some(at) { order.without(at) } else { order }
}

pub spec fn Line.differs_only_at(self, changed: Size, before: Line) -> Bool {
  every slot: Size { slot == changed or @weight(slot) == before.weight(slot) }
}

// `order` has each key of `links` once, and each link names its neighbours there.
spec fn is_linked(links: Map<Size, Link>, order: [Size]) -> Bool {
  opaque

  (every slot: Size { links.has(slot) == order.has(slot) })
    and has_no_repeats(order)
    and every at in 0..order.size { is_link_at(links, order, at) }
}

spec fn is_link_at(links: Map<Size, Link>, order: [Size], at: Int) -> Bool {
  order.get(at) is some(slot)
    and links.get(slot) is some(link)
    and link.ahead == order.get(at - 1)
    and link.behind == order.get(at + 1)
}

pub spec fn has_no_repeats(order: [Size]) -> Bool {
  every j in 0..order.size {
    every i in 0..j { order[i] != order[j] }
  }
}
