// A list of weights with a Fenwick tree over it, which finds the weight that a ticket falls in.
//
// Node i holds the sum of the weights from span_start(i) through i. No node is more than the total,
// so while the total fits in an Int, nothing here can overflow.

must not panic

part proofs/fenwick

pub type Tree { pub readonly weights: List<Int>, pub readonly total: Int, nodes: List<Int> }
  claim every weight in @weights { weight >= 0 }
  claim @total == @weights.sum()
  claim @nodes.size == @weights.size
  claim every node in 0..@nodes.size { @nodes[node] == span_sum(@weights, node) }

// The sum of the weights before an index, which is the first ticket that falls there.
pub spec fn sum_before(weights: [Int], at: Int) -> Int {
  if 0 <= at <= weights.size { weights[..at].sum() } else { 0 }
}

spec fn span_sum(weights: [Int], node: Size) -> Int {
  sum_before(weights, node + 1) - sum_before(weights, span_start(node))
}

pub fn Tree.new() -> Tree {
  claim result.weights.is_empty()

  Tree { weights: [], total: 0, nodes: [] }
}

// The first weight that a node covers. This clears the trailing ones of its index.
fn span_start(node: Size) -> Int {
  claim 0 <= result <= node

  node & (node + 1)
}

// The next node that covers all that this one does. This sets the lowest zero of its index.
fn parent(node: Size) -> Int {
  claim result > node

  node | (node + 1)
}

// Appends a weight of zero.
pub fn Tree.grow(edit self) {
  claim @weights == old @weights + [0]

  // The new node's children cover the rest of its span, end to end. On average it has one.
  node = @nodes.size
  var sum = 0, from = node
  while from > span_start(node) {
    invariant span_start(node) <= from <= node
    invariant sum == sum_before(@weights, node) - sum_before(@weights, from)
    decreases from

    sum += @nodes[from - 1]
    from = span_start(from - 1)
  }

  proof zero_changes_no_sum(@weights)
  @nodes.push(sum)
  @weights.push(0)
}

pub fn Tree.set(edit self, at: Size, weight: Int) {
  require at < @weights.size
  require 0 <= weight <= Int.max_value() - (@total - @weights[at])
  claim @weights == (old @weights).with_item_at(at, weight)
  claim terminates

  change = weight - @weights[at]
  @weights[at] = weight
  @total += change
  var node: Int = at
  spec var passes = 0
  while node < @nodes.size {
    // Each pass climbs at least one level, so there are at most log2(size) + 1 of them.
    invariant passes <= @nodes.size.bit_width() and (node >= @nodes.size or passes <= level(node))
    invariant at <= node
    invariant node >= @nodes.size or span_start(node) <= at

    // The nodes before this one are up to date, and the rest are as they were.
    invariant every i in 0..@nodes.size {
      @nodes[i] == if i < node { span_sum(@weights, i) } else { span_sum(old @weights, i) }
    }

    proof parent_covers(node)
    proof parent_is_higher(node, @nodes.size)
    prove every i in node + 1..min(parent(node), @nodes.size) { span_start(i) > node } by {
      parent_is_next(node, i)
    }

    @nodes[node] += change
    node = parent(node)
    spec passes += 1
  }
}

// Returns the index of the weight that a ticket falls in.
pub fn Tree.find(self, ticket: Int) -> Size {
  require 0 <= ticket < @total
  claim result < @weights.size
  claim sum_before(@weights, result) <= ticket < sum_before(@weights, result + 1)
  claim terminates

  // Each pass settles one bit of the answer, by skipping the next `span` weights if it can.
  var at = 0, left = ticket, span = 1 << (@nodes.size.bit_width() - 1)
  spec var passes = 0
  while span > 0 {
    // Each pass halves the span, so there are at most log2(size) + 1 of them.
    invariant passes + span.bit_width() <= @nodes.size.bit_width()
    invariant span == 0 or is_aligned(at, span)

    // The ticket falls in the 2 * span weights that start at `at`, or at the end in just that one.
    invariant 0 <= left and left == ticket - sum_before(@weights, at)
    invariant ticket < sum_before(@weights, min(at + max(2 * span, 1), @nodes.size))

    proof descent_stays_aligned(at, span)
    node = at + span - 1
    if node < @nodes.size {
      // The next pass reads one of these two, and in a large tree it would wait for memory.
      @nodes.prefetch(node - (span >> 1))
      @nodes.prefetch(node + (span >> 1))
      if @nodes[node] <= left {
        left -= @nodes[node]
        at += span
      }
    }

    span >>= 1
    spec passes += 1
  }

  at
}
