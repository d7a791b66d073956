// A list of weights with a Fenwick tree over it, which finds the weight that a ticket falls in.
//
// The weights are kept in blocks of 32, and the tree is over the blocks' sums. Node i holds the sum
// of the blocks from span_start(i) through i.
//
// The nodes are stored by level, in rows of eight, which is one cache line. A row on level 0 has
// the nodes for eight blocks in a run, a row on level 1 has those for eight such runs, and so on up
// to a level with one row. So a search settles three bits of its answer in each row that it reads,
// and a change is one vector addition on each level. A row's last node, which covers all of it, is
// only there to fill the vector.

must not panic

import arrays
import masks

const block_size = 32
const row_size = 8

// A block takes half the room while its weights are all light, which means that their sum would
// fit in an i32 too. Once it's given a heavier one, its weights move out for good, to a block of
// Ints, and each leaves a mark in its place.
const light_limit = 1 << 26
const moved = -1

// Up to this many weights, a walk is quicker than a search of the whole block.
const few = 8

// Up to this many, a tree and its items are likely to be in the cache.
const cached_size = 16_384

pub type Weight = Int where it >= 0

type LightBlock = [i32; block_size]
type HeavyBlock = [Weight; block_size]
type Row = [u64; row_size]

// The places after the last weight count as zeros.
pub type Tree {
  pub readonly size: Size,
  pub readonly total: Weight,
  light: List<LightBlock>,
  heavy: List<Box<HeavyBlock>?>,
  levels: List<List<Row>>,
}
  tested claim @light.size == (@size + block_size - 1) / block_size and @heavy.size == @light.size
  tested claim every at, block in @light {
    every weight in block {
      if @heavy[at] is none { 0 <= weight < light_limit } else { weight == moved }
    }
  }
  tested claim every at in 0..@light.size * block_size {
    stored(@light, @heavy, at) >= 0 and (at < @size or stored(@light, @heavy, at) == 0)
  }
  tested claim @total == weights_in(@light, @heavy, @size).sum()
  tested claim has_shape(@levels, @light.size)
  tested claim every level, rows in @levels {
    holds_sums(rows, level, weights_in(@light, @heavy, @size))
  }

pub spec fn Tree.weights(self) -> [Int] { weights_in(@light, @heavy, @size) }

spec fn weights_in(light: [LightBlock], heavy: [Box<HeavyBlock>?], size: Int) -> [Int] {
  range_list(0, size).map(at => stored(light, heavy, at))
}

spec fn stored(light: [LightBlock], heavy: [Box<HeavyBlock>?], at: Int) -> Int {
  if not 0 <= at < light.size * block_size { return 0 }
  if heavy.get(at / block_size) is some(some(block)) { return block.value[at % block_size] }
  light[at / block_size][at % block_size]
}

// The sum of the weights before an index, which is the first ticket that falls there.
pub spec fn sum_before(weights: [Int], at: Int) -> Int {
  weights[..min(max(at, 0), weights.size)].sum()
}

// The index of the first weight under a place on a level.
spec fn first_under(level: Int, place: Int) -> Int {
  if level <= 0 { place * block_size } else { first_under(level - 1, place * row_size) }
}

// How many places are in use on a level: one for each block, or for each row on the level below.
spec fn places(levels: [List<Row>], blocks: Int, level: Int) -> Int {
  if 0 < level <= levels.size { levels[level - 1].size } else { blocks }
}

// Each level has just the rows that its places need, and the last level has one.
spec fn has_shape(levels: [List<Row>], blocks: Int) -> Bool {
  places(levels, blocks, levels.size) <= 1 and every level, rows in levels {
    places(levels, blocks, level) > 1
      and rows.size == (places(levels, blocks, level) + row_size - 1) / row_size
  }
}

spec fn holds_sums(rows: [Row], level: Int, weights: [Int]) -> Bool {
  every at, row in rows {
    every node in 0..row_size {
      row[node]
        == sum_before(weights, first_under(level, at * row_size + node + 1))
          - sum_before(weights, first_under(level, at * row_size + span_start(node)))
    }
  }
}

pub fn Tree.new() -> Tree {
  tested claim result.weights().is_empty()

  Tree { size: 0, total: 0, light: [], heavy: [], levels: [] }
}

pub inline fn Tree.weight(self, at: Size) -> Weight {
  require at < @size

  weight = @light[at / block_size][at % block_size]
  if weight >= 0 { return Int(weight) }
  block = @heavy[at / block_size] else never
  block.value[at % block_size]
}

// Appends a weight of zero.
pub inline fn Tree.grow(edit self) {
  tested claim @weights() == (old self).weights() + [0]

  if @size % block_size == 0 {
    make_room(edit @levels, @light.size, u64(@total))
    @light.push([0; block_size])
    @heavy.push(none)
  }

  @size += 1
}

pub inline fn Tree.set(edit self, at: Size, weight: Int) {
  require at < @size
  require 0 <= weight <= Int.max_value() - (@total - @weight(at))
  tested claim @weights() == (old self).weights().with_item_at(at, weight)

  change = weight - @weight(at)
  (block, place) = (at / block_size, at % block_size)
  if weight < light_limit and @light[block][place] >= 0 {
    @light[block][place] = i32(weight)
  } else {
    set_heavy(edit @light[block], edit @heavy[block], place, weight)
  }

  @total += change
  add_to_levels(edit @levels, block, change)
}

// Returns the index of the weight that a ticket falls in. `beside` is a list that the caller will
// then read at that index, and only affects the speed.
pub inline fn Tree.find<T>(self, ticket: Int, beside: [T]) -> Size {
  require 0 <= ticket < @total
  tested claim result < @size
  tested claim sum_before(@weights(), result) <= ticket < sum_before(@weights(), result + 1)

  if @size <= few { return @walk(ticket) }
  (block, left) = find_block(@levels, u64(ticket))

  // In a large tree the block and the item both wait for memory, so have them wait together.
  if @size > cached_size {
    for step in 0..block_size / 4 { beside.prefetch(block * block_size + 4 * step + 2) }
  }

  if @light[block][0] >= 0 {
    return block * block_size + find_light(@light[block], i32(left))
  }

  heavy = @heavy[block] else never
  block * block_size + find_heavy(heavy.value, Int(left))
}

// Counts the weights whose tickets all come before this one, with no branch to mispredict.
inline fn Tree.walk(self, ticket: Int) -> Size {
  var sum = 0, passed: Size = 0
  for at in 0..@size - 1 {
    sum += @weight(at)
    passed += Int(sum <= ticket)
  }

  passed
}

fn set_heavy(edit light: LightBlock, edit heavy: Box<HeavyBlock>?, place: Size, weight: Int) {
  require place < block_size

  if heavy is none {
    heavy = Box.of(arrays.map(light, each => Weight(each)))
    light = [moved; block_size]
  }

  if edit heavy is some(block) { block.value[place] = weight }
}

// The first place that a node covers. This clears the trailing ones of its index.
fn span_start(node: Size) -> Int { node & (node + 1) }

// For each place in a row, all bits are set in the nodes that cover it.
const covering: [Row; row_size] = {
  var masks = [[u64(0); row_size]; row_size]
  for node in 0..row_size {
    for place in span_start(node)..=node { masks[place][node] = u64.max_value() }
  }

  masks
}

// Adding a change's two's complement subtracts if it's negative. A node never really overflows,
// since it's never more than the total.
inline fn add_to_row(edit row: Row, place: Size, change: Int) {
  require place < row_size

  mask = covering[place]
  for node in 0..row_size { row[node] = row[node] +% (mask[node] & u64.wrap(change)) }
}

simd fn add_to_levels(edit levels: [List<Row>], block: Size, change: Int) {
  var at = block
  for edit rows in levels {
    add_to_row(edit rows[at / row_size], at % row_size, change)
    at /= row_size
  }
}

// Adds the rows that a new block needs. `total` is the sum of the blocks before it.
fn make_room(edit levels: List<List<Row>>, block: Size, total: u64) {
  var at = block, level = 0
  while at > 0 {
    if level == levels.size {
      var top = [u64(0); row_size]
      add_to_row(edit top, 0, Int(total))
      levels.push([top])
    }

    if at % row_size != 0 { return }
    levels[level].push([0; row_size])
    at /= row_size
    level += 1
  }
}

// Returns the block that a ticket falls in, and how far into that block it falls.
inline fn find_block(levels: [List<Row>], ticket: u64) -> (Size, u64) {
  var at: Size = 0, left = ticket
  for rows in reverse levels {
    row = rows[at]
    var place = 0
    for bit in reverse 0..3 {
      span = 1 << bit
      node = row[place + span - 1]
      if node <= left {
        left -= node
        place += span
      }
    }

    at = at * row_size + place
  }

  (at, left)
}

// Works out all of a block's running sums at once, and finds the first that's above the ticket.
// Each pass doubles the number of weights in a sum. No sum really overflows.
simd fn find_light(block: LightBlock, ticket: i32) -> u8 {
  var sums = block, earlier = [i32(0); block_size]
  for bit in 0..5 {
    span = 1 << bit
    for at in 0..block_size {
      earlier[at] = if at >= span { sums[at - span] } else { 0 }
    }

    for at in 0..block_size { sums[at] = sums[at] +% earlier[at] }
  }

  u8(masks.bitmask_x32(at => sums[at] > ticket).trailing_zeros())
}

simd fn find_heavy(block: HeavyBlock, ticket: Int) -> u8 {
  var sums = arrays.map(block, each => Int(each)), earlier = [0; block_size]
  for bit in 0..5 {
    span = 1 << bit
    for at in 0..block_size {
      earlier[at] = if at >= span { sums[at - span] } else { 0 }
    }

    for at in 0..block_size { sums[at] = sums[at] +% earlier[at] }
  }

  u8(masks.bitmask_x32(at => sums[at] > ticket).trailing_zeros())
}
