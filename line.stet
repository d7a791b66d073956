// The slots that are set aside, in the order that they joined, with the weights that they'll get
// back.
//
// It's a doubly linked list, so a slot can leave from anywhere. The links are in a map, so their
// memory goes by the length of the line, and not by the size of the urn.

import ./blocks { Weight }

type Link { ahead: Size?, behind: Size?, weight: Weight }

// `order` is what the links stand for. It's only in proofs, and takes no memory.
pub type Line {
  pub readonly order: ProofOnly<List<Size>>,
  pub readonly total: Weight,
  pub readonly first: Size?,
  last: Size?,
  links: Map<Size, Link>,
}

pub fn Line.new() -> Line {
  Line { order: proof_only([]), total: 0, first: none, last: none, links: Map() }
}

pub fn Line.size(self) -> Size { @links.size }

// A slot's weight, or none if it isn't waiting. An empty line answers without a lookup.
pub inline fn Line.weight(self, slot: Size) -> Weight? {
  if @first is none { none } else { @links.get(slot)?.weight }
}

pub inline fn Line.has(self, slot: Size) -> Bool { @weight(slot) is not none }

// From first to last.
pub fn Line.slots(self) -> List<Size> {
  var slots = List<Size>(), next = @first
  while next is some(slot) {
    slots.push(slot)
    next = @links[slot].behind
  }

  slots
}

// Adds a slot at the end.
pub fn Line.push(edit self, slot: Size, weight: Weight) {
  require not @has(slot) and weight <= Int.max_value() - @total

  if @last is some(last) { @links[last].behind = slot } else { @first = slot }
  @links[slot] = Link { ahead: @last, behind: none, weight }
  @last = slot
  @total += weight
  @order = proof_only(@order + [slot])
}

// Takes a slot out, and returns its weight.
pub fn Line.remove(edit self, slot: Size) -> Weight {
  require @has(slot)

  Link { ahead, behind, weight } = @links.swap_remove(slot) else panic("the slot is in line")
  if ahead is some(other) { @links[other].behind = behind } else { @first = behind }
  if behind is some(other) { @links[other].ahead = ahead } else { @last = ahead }
  @total -= weight
  @order = proof_only(@order.without(@order.find(slot) else 0))
  weight
}

pub fn Line.set_weight(edit self, slot: Size, weight: Weight) {
  require @weight(slot) is some(was) and weight <= Int.max_value() - (@total - was)

  @total += weight - replace(edit @links[slot].weight, weight)
}
