// A list of weights with a Fenwick tree over it, which finds the weight that a ticket falls in.
//
// Node i holds the sum of the weights from span_start(i) through i. No node is more than the total,
// so while the total fits in an Int, nothing here can overflow.

pub type Tree { pub readonly weights: List<Int>, pub readonly total: Int, nodes: List<Int> }

pub fn Tree.new() -> Tree { Tree { weights: [], total: 0, nodes: [] } }

// The first weight that a node covers. This clears the trailing ones of its index.
fn span_start(node: Size) -> Int { node & (node + 1) }

// The next node that covers all that this one does. This sets the lowest zero of its index.
fn parent(node: Size) -> Int { node | (node + 1) }

// Appends a weight of zero.
pub fn Tree.grow(edit self) {
  // The new node's children cover the rest of its span, end to end. On average it has one.
  node = @nodes.size
  var sum = 0, from = node
  while from > span_start(node) {
    sum += @nodes[from - 1]
    from = span_start(from - 1)
  }

  @nodes.push(sum)
  @weights.push(0)
}

pub fn Tree.set(edit self, at: Size, weight: Int) {
  require at < @weights.size
  require 0 <= weight <= Int.max_value() - (@total - @weights[at])

  change = weight - @weights[at]
  @weights[at] = weight
  @total += change
  var node: Int = at
  while node < @nodes.size {
    @nodes[node] += change
    node = parent(node)
  }
}

// Returns the index of the weight that a ticket falls in.
pub fn Tree.find(self, ticket: Int) -> Size {
  require 0 <= ticket < @total

  // Each pass settles one bit of the answer, by skipping the next `span` weights if it can.
  var at = 0, left = ticket, span = 1 << (@nodes.size.bit_width() - 1)
  while span > 0 {
    node = at + span - 1
    if node < @nodes.size {
      // The next pass reads one of these two, and in a large tree it would wait for memory.
      @nodes.prefetch(node - (span >> 1))
      @nodes.prefetch(node + (span >> 1))
      if @nodes[node] <= left {
        left -= @nodes[node]
        at += span
      }
    }

    span >>= 1
  }

  at
}
