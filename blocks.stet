// A list of weights, kept in blocks of 32 that are each searched with a few vector instructions.
//
// A block takes half the room while its weights are all light, which means that their sum would fit
// in an i32 too. Once it's given a heavier one, its weights move out for good, to a block of Ints,
// and each leaves a mark in its place.

import masks

part proofs/blocks

const block_bits = 5
pub const block_size = 1 << block_bits

const light_limit = 1 << 26
const moved = -1

pub type Weight = Int where it >= 0

// Where a weight is within its block.
type Offset = Int where 0 <= it < block_size
type LightBlock = [i32; block_size]
type HeavyBlock = [Weight; block_size]

// `weights` is what the blocks stand for. It's only in proofs, and takes no memory.
pub type Blocks {
  pub readonly size: Size,
  pub readonly weights: ProofOnly<List<Int>>,
  light: List<LightBlock>,
  heavy: List<Box<HeavyBlock>?>,
}
  claim @weights.size == @size and every weight in @weights { weight >= 0 }
  claim @light.size == blocks_for(@size) and @heavy.size == @light.size
  claim every block in 0..@light.size { stores(@light[block], @heavy[block], @weights, block) }

pub fn Blocks.new() -> Blocks {
  claim result.size == 0

  Blocks { size: 0, weights: proof_only([]), light: [], heavy: [] }
}

pub inline fn Blocks.weight(self, at: Size) -> Weight {
  require at < @size
  claim result == @weights[at]

  weight = @light[at / block_size][at % block_size]
  if is_unmoved(weight) { return Int(weight) }
  heavy = @heavy[at / block_size] else never
  heavy.value[at % block_size]
}

// Appends a weight of zero.
pub inline fn Blocks.grow(edit self) {
  claim @weights == old @weights + [0]

  if @size % block_size == 0 {
    @light.push([0; block_size])
    @heavy.push(none)
  }

  @size += 1
  @weights = proof_only(@weights + [0])
}

pub inline fn Blocks.set(edit self, at: Size, weight: Weight) {
  require at < @size
  claim @weights == (old @weights).with_item_at(at, weight)

  (block, offset) = (at / block_size, at % block_size)
  if weight < light_limit and is_unmoved(@light[block][offset]) {
    @light[block][offset] = i32(weight)
  } else {
    set_heavy(edit @light[block], edit @heavy[block], offset, weight)
  }

  @weights = proof_only(@weights.with_item_at(at, weight))
}

// Returns the index of the weight that a ticket falls in, counting tickets from a block's start.
internal inline fn Blocks.find(self, block: Size, ticket: Int) -> Size {
  spec first = sum_before(@weights, block * block_size)
  proved require first <= first + ticket < sum_before(@weights, (block + 1) * block_size)
  proved require @weights.sum() <= Int.max_value()
  claim result < @size and falls_in(@weights, result, first + ticket)

  if is_unmoved(@light[block][0]) {
    proof light_sums(@light[block], @weights, block)
    return block * block_size + find_light(@light[block], i32(ticket))
  }

  heavy = @heavy[block] else never
  proof heavy_sums(heavy.value, @weights, block)
  block * block_size + find_heavy(heavy.value, ticket)
}

// Whether a light block still has the weight itself, and not `moved`, its only negative number.
// Testing the sign, and not for that number, tells the compiler that this is a Weight.
inline fn is_unmoved(light: i32) -> Bool { light >= 0 }

fn set_heavy(edit light: LightBlock, edit heavy: Box<HeavyBlock>?, offset: Offset, weight: Weight) {
  proved require heavy is not none or every each in light { is_unmoved(each) }
  claim if old heavy is none {
    every each in light { each == moved }
  } else {
    light == old light
  }

  claim heavy is some(block) and every at in 0..block_size {
    block.value[at] == if at == offset { weight } else { stored(old light, old heavy, at) }
  }

  if heavy is none {
    var widened: HeavyBlock = [0; block_size]
    for at in 0..block_size { widened[at] = Weight(light[at]) }
    heavy = Box.of(widened)
    light = [moved; block_size]
  }

  if edit heavy is some(block) { block.value[offset] = weight }
}

// Works out all of a block's running sums at once, and finds the first that's above the ticket.
// Each pass doubles the number of weights in a sum. A guard would stop these from being vector
// additions, so they wrap, and the invariant shows that they're exact all the same.
simd fn find_light(block: LightBlock, ticket: i32) -> u8 {
  proved require every end in 0..=block_size { 0 <= block[..end].sum() <= i32.max_value() }
  proved require 0 <= ticket < block.sum()
  claim result < block_size and block[..result].sum() <= ticket < block[..result + 1].sum()

  var sums = block, earlier = [i32(0); block_size]
  for bit in 0..block_bits {
    invariant every at in 0..block_size {
      sums[at] == block[..at + 1].sum() - block[..max(at + 1 - (1 << bit), 0)].sum()
    }

    span = 1 << bit
    for at in 0..block_size {
      earlier[at] = if at >= span { sums[at - span] } else { 0 }
    }

    for at in 0..block_size { sums[at] = sums[at] +% earlier[at] }
  }

  u8(masks.first_set_bit(masks.bitmask_x32(at => sums[at] > ticket)))
}

// The same for a block of Ints. The two can't be one generic function, since a type parameter has
// no wrapping addition. Nor can a light block be widened and searched here, which would halve the
// number of weights in each vector.
simd fn find_heavy(block: HeavyBlock, ticket: Int) -> u8 {
  proved require every end in 0..=block_size { 0 <= block[..end].sum() <= Int.max_value() }
  proved require 0 <= ticket < block.sum()
  claim result < block_size and block[..result].sum() <= ticket < block[..result + 1].sum()

  var sums = [0; block_size], earlier = [0; block_size]
  for at in 0..block_size { sums[at] = block[at] }
  for bit in 0..block_bits {
    invariant every at in 0..block_size {
      sums[at] == block[..at + 1].sum() - block[..max(at + 1 - (1 << bit), 0)].sum()
    }

    span = 1 << bit
    for at in 0..block_size {
      earlier[at] = if at >= span { sums[at - span] } else { 0 }
    }

    for at in 0..block_size { sums[at] = sums[at] +% earlier[at] }
  }

  u8(masks.first_set_bit(masks.bitmask_x32(at => sums[at] > ticket)))
}

// The claims above are written in these terms, which are never compiled.

pub spec fn blocks_for(size: Int) -> Int { (size + block_size - 1) / block_size }

// The sum of the weights before an index, which is the first ticket that falls there.
pub spec fn sum_before(weights: [Int], at: Int) -> Int {
  weights[..min(max(at, 0), weights.size)].sum()
}

pub spec fn falls_in(weights: [Int], at: Int, ticket: Int) -> Bool {
  sum_before(weights, at) <= ticket < sum_before(weights, at + 1)
}

// The offsets after the last weight count as zeros.
spec fn weight_at(weights: [Int], block: Int, offset: Int) -> Int {
  weights.get(block * block_size + offset) else 0
}

spec fn stored(light: LightBlock, heavy: Box<HeavyBlock>?, offset: Offset) -> Int {
  if heavy is some(block) { block.value[offset] } else { light[offset] }
}

spec fn stores(light: LightBlock, heavy: Box<HeavyBlock>?, weights: [Int], block: Int) -> Bool {
  every offset in 0..block_size {
    stored(light, heavy, offset) == weight_at(weights, block, offset)
      and if heavy is none { 0 <= light[offset] < light_limit } else { light[offset] == moved }
  }
}

// How many times a call has visited a block. This has to count every method of Blocks that isn't
// private, and each of those has to stay in one block.
pub spec fn block_visits() -> Int {
  Blocks.weight.calls.size + Blocks.find.calls.size + Blocks.set.calls.size + Blocks.grow.calls.size
}
