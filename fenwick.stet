// A list of weights with a Fenwick tree over it, which finds the weight that a ticket falls in.
//
// The weights are kept in blocks of 32, and the tree is over the blocks' sums. Node i holds the sum
// of the blocks from span_start(i) through i. No node is more than the total, so while the total
// fits in an Int, nothing here can overflow.
//
// The nodes are stored by level, in rows of eight, which is one cache line. A row on level 0 has
// the nodes for a run of eight blocks, a row on level 1 has those for eight such runs, and so on up
// to a level with one row. So a search settles three bits of its answer in each row that it reads,
// and a change is one vector addition on each level.

import ./blocks { Blocks, Weight, block_size, block_visits, blocks_for, falls_in, sum_before }
import ./rows { Place, Row, row_size, row_visits, span_start }

part proofs/fenwick

// Up to this many weights, a walk is quicker than a search of the whole block.
const few = 8

// Up to this many, a tree and its items are likely to be in the cache.
const cached_size = 16_384

pub type Tree { pub readonly blocks: Blocks, pub readonly total: Weight, levels: List<List<Row>> }
  claim @total == @blocks.weights.sum()
  claim has_shape(@levels, blocks_for(@blocks.size))
  claim every level, rows in @levels { holds_sums(rows, level, @blocks.weights) }

pub fn Tree.new() -> Tree {
  claim result.blocks.size == 0

  Tree { blocks: Blocks.new(), total: 0, levels: [] }
}

pub spec fn Tree.weights(self) -> [Int] { @blocks.weights }

pub inline fn Tree.weight(self, at: Size) -> Weight {
  require at < @blocks.size
  claim result == @weights()[at] and result <= @total

  @blocks.weight(at)
}

// Appends a weight of zero.
pub inline fn Tree.grow(edit self) {
  claim @weights() == (old self).weights() + [0]
  claim never panics
  claim row_visits() <= log8(@blocks.size) + 2 and block_visits() <= 1

  if @blocks.size % block_size == 0 {
    make_room(edit @levels, @blocks.size / block_size, @total, proof_only(@blocks.weights))
  }

  proof zero_changes_no_row(@levels, old @blocks.weights)
  @blocks.grow()
  proof is_shallow(self)
}

pub inline fn Tree.set(edit self, at: Size, weight: Int) {
  require at < @blocks.size
  require 0 <= weight <= Int.max_value() - (@total - @weight(at))
  claim @weights() == (old self).weights().with_item_at(at, weight)
  claim never panics
  claim terminates
  claim row_visits() <= log8(old @blocks.size) and block_visits() <= 2

  proof is_shallow(self)
  change = weight - @weight(at)
  @total += change
  @blocks.set(at, weight)
  add_to_levels(edit @levels, at, change, proof_only(old @blocks.weights))
}

// Returns the index of the weight that a ticket falls in. A large tree calls `prefetch` with the
// first index of that weight's block as soon as it's known, so that the caller can load its items.
pub inline fn Tree.find(self, ticket: Int, prefetch: pure fn(Size)) -> Size {
  require 0 <= ticket < @total
  claim result < @blocks.size and falls_in(@weights(), result, ticket)
  claim never panics
  claim terminates
  claim row_visits() <= log8(@blocks.size) and block_visits() <= 7

  proof is_shallow(self)
  if @blocks.size <= few { return @walk(ticket) }
  (block, left) = @find_block(ticket)

  // In a large tree the block and the item both wait for memory, so have them wait together.
  if @blocks.size > cached_size { prefetch(block * block_size) }

  @blocks.find(block, left)
}

// Counts the weights whose tickets all come before this one, with no branch to mispredict.
inline fn Tree.walk(self, ticket: Int) -> Size {
  proved require 0 <= ticket < @total
  claim result < @blocks.size and falls_in(@weights(), result, ticket)

  var sum = 0, passed: Size = 0
  for at in 0..@blocks.size - 1 {
    invariant sum == sum_before(@weights(), at) and passed <= at
    invariant if sum <= ticket {
      passed == at
    } else {
      falls_in(@weights(), passed, ticket) and passed < at
    }

    sum += @weight(at)
    passed += Int(sum <= ticket)
  }

  passed
}

// Returns the block that a ticket falls in, and how far into that block it falls.
inline fn Tree.find_block(self, ticket: Int) -> (Size, Int) {
  proved require 0 <= ticket < @total
  claim result.1 >= 0 and result.1 == ticket - sum_before(@weights(), result.0 * block_size)
  claim ticket < sum_before(@weights(), (result.0 + 1) * block_size)
  claim row_visits() <= @levels.size

  proof level_is_spanned(@levels, @weights(), @levels.size, 1)
  var at: Size = 0, left = u64(ticket)
  for level in reverse 0..@levels.size {
    // The next row exists. A user's proof that their call never panics needs this.
    invariant level == 0 or at < @levels[level - 1].size

    // The ticket falls in that row, `left` from its start.
    invariant left == ticket - tickets_before(@weights(), level, at)
      and ticket < tickets_before(@weights(), level, at + 1)

    (at, left) = @descend(level, at, left)
  }

  (at, Int(left))
}

// Takes how far a ticket falls into one of a level's rows. Returns the place on that level that it
// falls in, and how far into that place it falls.
//
// This is a function for the sake of its claims. A user's `claim never panics` can lean on those,
// where it would have to work through a loop's steps again.
inline fn Tree.descend(self, level: Size, row: Size, left: u64) -> (Size, u64) {
  spec ticket = tickets_before(@weights(), level + 1, row) + left
  proved require level < @levels.size and row < @levels[level].size
  proved require ticket < tickets_before(@weights(), level + 1, row + 1)
  claim level == 0 or result.0 < @levels[level - 1].size
  claim result.1 == ticket - tickets_before(@weights(), level, result.0)
  claim ticket < tickets_before(@weights(), level, result.0 + 1)

  (place, rest) = @levels[level][row].find(left)
  below = row * row_size + place

  // Don't prune these. Importers don't get proofs/found, and without them their search gives up.
  prove rest == ticket - tickets_before(@weights(), level, below) by { cases place }
  prove ticket < tickets_before(@weights(), level, below + 1) by { cases place }

  proof level_is_spanned(@levels, @weights(), level, below)
  (below, rest)
}

// Adds `change` to every node that covers the weight at `changed`.
simd fn add_to_levels(
  edit levels: [List<Row>],
  changed: Size,
  change: Int,
  was: ProofOnly<List<Int>>,
) {
  proved require changed < was.size and has_shape(levels, blocks_for(was.size))
  proved require every level, rows in levels { holds_sums(rows, level, was) }
  proved require every weight in was { weight >= 0 }
  proved require was[changed] + change >= 0 and was.sum() + change <= Int.max_value()
  spec now = was.with_item_at(changed, was[changed] + change)
  claim has_shape(levels, blocks_for(was.size))
  claim every level, rows in levels { holds_sums(rows, level, now) }

  var at = changed / block_size
  for level, edit rows in levels {
    invariant at == place_above(changed, level)
      and at < places(old levels, blocks_for(was.size), level)

    // The levels below this one are up to date.
    invariant every done in 0..level { holds_sums(levels[done], done, now) }

    proof one_row_changes(was, changed, change, level, rows.size)
    proof spans_fit(now, level, at / row_size)
    rows[at / row_size].add(at % row_size, change)
    at /= row_size
  }
}

// Adds the rows that a new block needs. `total` is the sum of the blocks before it.
fn make_room(
  edit levels: List<List<Row>>,
  block: Size,
  total: Weight,
  weights: ProofOnly<List<Int>>,
) {
  proved require block == blocks_for(weights.size) and total == weights.sum()
  proved require has_shape(levels, block)
  proved require every level, rows in levels { holds_sums(rows, level, weights) }
  claim has_shape(levels, block + 1)
  claim every level, rows in levels { holds_sums(rows, level, weights) }
  claim row_visits() <= levels.size + 2

  var at = block, level = 0
  while at > 0 {
    invariant at == places(old levels, block, level)
    invariant every i, rows in levels {
      holds_sums(rows, i, weights) and rows.size == (old levels)[i].size + Int(i < level)
    }

    invariant every i in 0..level { places(old levels, block, i) % row_size == 0 }
    invariant row_visits() <= level
    decreases at

    proof spans_at_the_end(old levels, weights, level)
    if level == levels.size {
      var top = Row.zeros()
      top.add(0, total)
      levels.push([top])
    }

    if at % row_size != 0 { return }
    levels[level].push(Row.zeros())
    at /= row_size
    level += 1
  }
}

// The claims above are written in these terms, which are never compiled.
// A place on level 0 is a block, and one on a higher level is a row of the level below.

// A third of log2(size), rounded down, or 0 for a size of 0.
pub spec fn log8(size: Size) -> Int { max(size.bit_width() - 1, 0) / 3 }

// The sum of the weights before a place.
spec fn tickets_before(weights: [Int], level: Int, place: Int) -> Int {
  claim if place == 0 { result == 0 }

  if level <= 0 {
    sum_before(weights, place * block_size)
  } else {
    tickets_before(weights, level - 1, place * row_size)
  }
}

// How many places are in use on a level.
spec fn places(levels: [List<Row>], block_count: Int, level: Int) -> Int {
  if 0 < level <= levels.size { levels[level - 1].size } else { block_count }
}

// Each level has just the rows that its places need, and the last level has one.
spec fn has_shape(levels: [List<Row>], block_count: Int) -> Bool {
  places(levels, block_count, levels.size) <= 1 and every level, rows in levels {
    places(levels, block_count, level) > 1
      and rows.size == (places(levels, block_count, level) + row_size - 1) / row_size
  }
}

spec fn span_sum(weights: [Int], level: Int, row: Int, node: Place) -> Int {
  tickets_before(weights, level, row * row_size + node + 1)
    - tickets_before(weights, level, row * row_size + span_start(node))
}

spec fn holds_sums(rows: [Row], level: Int, weights: [Int]) -> Bool {
  every at, row in rows {
    every node in 0..row_size { row.node(node) == span_sum(weights, level, at, node) }
  }
}
