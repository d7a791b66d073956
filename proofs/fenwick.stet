// Lemmas about the tree's levels.
part of fenwick

// The place on a level that a weight is under.
spec fn place_above(at: Int, level: Int) -> Int {
  claim if at >= 0 { result >= 0 }

  if level <= 0 { at / block_size } else { place_above(at, level - 1) / row_size }
}

proof fn later_tickets_move(was: [Int], at: Int, change: Int, level: Int, place: Int) {
  require 0 <= at < was.size
  claim tickets_before(was.with_item_at(at, was[at] + change), level, place)
    == tickets_before(was, level, place) + if place > place_above(at, level) { change } else { 0 }

  if level > 0 {
    later_tickets_move(was, at, change, level - 1, place * row_size)
  }
}

proof fn one_row_changes(was: [Int], at: Int, change: Int, level: Int, row_count: Int) {
  require 0 <= at < was.size

  spec place = place_above(at, level)
  claim every row in 0..row_count {
    every node in 0..row_size {
      span_sum(was.with_item_at(at, was[at] + change), level, row, node)
        == span_sum(was, level, row, node)
          + if row == place / row_size and span_start(node) <= place % row_size <= node {
            change
          } else {
            0
          }
    }
  } by {
    later_tickets_move(was, at, change, level, row * row_size + node + 1)
    later_tickets_move(was, at, change, level, row * row_size + span_start(node))
  }
}

proof fn tickets_rise(weights: [Int], level: Int, low: Int, high: Int) {
  require low <= high, every weight in weights { weight >= 0 }
  claim 0
    <= tickets_before(weights, level, low)
    <= tickets_before(weights, level, high)
    <= weights.sum()

  if level > 0 {
    tickets_rise(weights, level - 1, low * row_size, high * row_size)
  }
}

proof fn spans_fit(weights: [Int], level: Int, row: Int) {
  require every weight in weights { weight >= 0 }
  claim every node in 0..row_size { 0 <= span_sum(weights, level, row, node) <= weights.sum() } by {
    tickets_rise(weights, level, row * row_size + span_start(node), row * row_size + node + 1)
  }
}

// A level's places have all the tickets between them.
proof fn level_is_spanned(levels: [List<Row>], weights: [Int], level: Int, place: Int) {
  require has_shape(levels, blocks_for(weights.size)), 0 <= level <= levels.size
  claim if place >= places(levels, blocks_for(weights.size), level) {
    tickets_before(weights, level, place) == weights.sum()
  }

  if level > 0 {
    level_is_spanned(levels, weights, level - 1, place * row_size)
  }
}

// A new row at the end of a level holds zeros, and a new level has all the weight in its first
// place.
proof fn spans_at_the_end(levels: [List<Row>], weights: [Int], level: Int) {
  require has_shape(levels, blocks_for(weights.size)), 0 <= level <= levels.size

  spec count = places(levels, blocks_for(weights.size), level)
  claim every node in 0..row_size {
    (count % row_size != 0 or span_sum(weights, level, count / row_size, node) == 0)
      and (count != 1
        or span_sum(weights, level, 0, node)
          == if span_start(node) == 0 { weights.sum() } else { 0 })
  } by {
    level_is_spanned(levels, weights, level, count / row_size * row_size + node + 1)
  }
}

proof fn zero_moves_no_ticket(weights: [Int], level: Int, place: Int) {
  claim tickets_before(weights + [0], level, place) == tickets_before(weights, level, place)

  if level > 0 { zero_moves_no_ticket(weights, level - 1, place * row_size) }
}

proof fn zero_changes_no_row(levels: [List<Row>], weights: [Int]) {
  require every level, rows in levels { holds_sums(rows, level, weights) }
  claim every level, rows in levels { holds_sums(rows, level, weights + [0]) }

  prove every level, rows in levels {
    every row in 0..rows.size {
      every node in 0..row_size {
        span_sum(weights + [0], level, row, node) == span_sum(weights, level, row, node)
      }
    }
  } by {
    zero_moves_no_ticket(weights, level, row * row_size + node + 1)
  }
}

proof fn is_shallow(tree: Tree) {
  claim tree.levels.size <= log8(tree.blocks.size)

  if not tree.levels.is_empty() { places_shrink(tree.levels, blocks_for(tree.blocks.size), 0) }
}

proof fn places_shrink(levels: [List<Row>], block_count: Size, level: Int) {
  require has_shape(levels, block_count), 0 <= level < levels.size
  decreases levels.size - level

  spec last = Size(places(levels, block_count, level) - 1)
  claim last.bit_width() > 3 * (levels.size - level - 1)

  if level + 1 < levels.size { places_shrink(levels, block_count, level + 1) }
}
