// Each slot's weight, wherever it's kept. That's in the tree while the slot is in play, and in the
// line while it's aside. A slot that's aside weighs zero in the tree, so it has no tickets.

import ./blocks { Weight, block_visits }
import ./fenwick { Tree, log8 }
import ./line { Line, without_slot }
import ./rows { row_visits }
import ./urn { Refusal }

pub type Weights { pub readonly tree: Tree, pub readonly line: Line }
  claim every slot: Size {
    if @line.has(slot) { slot < @tree.blocks.size and @tree.weight(slot) == 0 }
  }
  // There's always room to put everything back.
  claim @tree.total + @line.total <= Int.max_value()

pub fn Weights.new() -> Weights { Weights { tree: Tree.new(), line: Line.new() } }

// The number of slots.
pub inline fn Weights.size(self) -> Size { @tree.blocks.size }

// All the weights together, aside or not.
inline fn Weights.sum(self) -> Int { @tree.total + @line.total }

internal inline fn Weights.of(self, slot: Size) -> Weight {
  proved require slot < @size()

  @line.weight(slot) else @tree.weight(slot)
}

// Appends a slot that's in play, and weighs zero.
pub inline fn Weights.grow(edit self) {
  claim @tree.weights() == (old @tree).weights() + [0] and @tree.total == old @tree.total
  claim row_visits() <= log8(@size()) + 2 and block_visits() <= 1

  @tree.grow()
}

// Refuses a weight that can't be added to these.
pub inline fn Weights.check_new(self, weight: Int) fails Refusal { check_weight(weight, @sum()) }

// Changes a slot's weight, or refuses the new one. A slot that's aside keeps its place in line.
internal inline fn Weights.set(edit self, slot: Size, weight: Int) fails Refusal {
  proved require slot < @size()

  if @line.weight(slot) is some(was) {
    check_weight(weight, @sum() - was)
    @line.set_weight(slot, weight)
  } else {
    check_weight(weight, @sum() - @tree.weight(slot))
    @tree.set(slot, weight)
  }
}

// Gives a weight that `check_new` has passed to a slot that's in play.
internal inline fn Weights.fill(edit self, slot: Size, weight: Int) {
  proved require slot < @size() and not @line.has(slot)
  proved require 0 <= weight <= Int.max_value() - @sum()
  claim @tree.weights() == (old @tree).weights().with_item_at(slot, weight)
  claim @tree.total == old @tree.total - (old @tree).weights()[slot] + weight
  claim row_visits() <= log8(@size()) and block_visits() <= 2

  @tree.set(slot, weight)
}

// Returns a slot's weight, and leaves the slot in play with a weight of zero.
internal inline fn Weights.clear(edit self, slot: Size) -> Weight {
  proved require slot < @size()
  claim result == (old self).of(slot) and @sum() == (old self).sum() - result
  claim @tree.weights() == (old @tree).weights().with_item_at(slot, 0)
  claim @line.order == without_slot(old @line.order, slot) and not @line.has(slot)
  claim @line.differs_only_at(slot, old @line)
  claim row_visits() <= log8(@size()) and block_visits() <= 3

  if @line.has(slot) { @line.remove(slot) } else { @clear_in_play(slot) }
}

// The same for a slot that's known to be in play, which saves a lookup in the line.
internal inline fn Weights.clear_in_play(edit self, slot: Size) -> Weight {
  proved require slot < @size() and not @line.has(slot)

  weight = @tree.weight(slot)
  @tree.set(slot, 0)
  weight
}

// Moves a slot to the end of the line, even if it was already waiting.
internal inline fn Weights.set_aside(edit self, slot: Size) {
  proved require slot < @size()
  claim @line.weight(slot) == (old self).of(slot) and @sum() == (old self).sum()
  claim @tree.weights() == (old @tree).weights().with_item_at(slot, 0)
  claim @line.order == without_slot(old @line.order, slot) + [slot]
  claim @line.differs_only_at(slot, old @line)
  claim row_visits() <= log8(@size()) and block_visits() <= 3

  weight = @clear(slot)
  @line.push(slot, weight)
}

internal inline fn Weights.put_back(edit self, slot: Size) {
  proved require @line.has(slot)

  @tree.set(slot, @line.remove(slot))
}

// Refuses a weight that can't stand beside the other items, which weigh `others` in all.
fn check_weight(weight: Int, others: Int) fails Refusal {
  require others >= 0

  if weight < 0 { fail :negative_weight }
  if weight > Int.max_value() - others { fail :total_overflow }
}
