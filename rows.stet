// A Fenwick tree of eight nodes, which is one cache line.
//
// The nodes are private so that other code can only get at them by a call, which claims can count.

pub const row_size = 8

pub type Place = Int where 0 <= it < row_size

// The last node, which covers the whole row, is only there to fill the vector.
pub type Row { nodes: [u64; row_size] }

pub inline fn Row.zeros() -> Row { Row { nodes: [0; row_size] } }

pub spec fn Row.node(self, at: Place) -> Int { @nodes[at] }

// Returns the place that a ticket falls in, and how far into that place it falls.
pub inline fn Row.find(self, ticket: u64) -> (Place, u64) {
  var place = 0, left = ticket
  for bit in reverse 0..3 {
    span = 1 << bit
    node = @nodes[place + span - 1]
    if node <= left {
      left -= node
      place += span
    }
  }

  (place, left)
}

// The first place that a node covers. This clears the trailing ones of its index.
pub fn span_start(node: Place) -> Int { node & (node + 1) }

// For each place in a row, all bits are set in the nodes that cover it.
const covering: [[u64; row_size]; row_size] = {
  var masks = [[u64(0); row_size]; row_size]
  for node in 0..row_size {
    for place in span_start(node)..=node { masks[place][node] = u64.max_value() }
  }

  masks
}

// A negative change is added as its two's complement. The claim shows that each sum is exact.
internal inline fn Row.add(edit self, place: Place, change: Int) {
  proved require every node in 0..row_size {
    if span_start(node) <= place <= node { 0 <= @nodes[node] + change <= Int.max_value() }
  }

  claim every node in 0..row_size {
    @nodes[node] == (old @nodes)[node] + if span_start(node) <= place <= node { change } else { 0 }
  }

  // This local stays in registers. Editing the field in place stores the row twice with AVX2.
  var nodes = @nodes
  mask = covering[place]
  for node in 0..row_size { nodes[node] = nodes[node] +% (mask[node] & u64.wrap(change)) }
  @nodes = nodes
}

// How many times a call has visited a row. This has to count every function of a Row that isn't
// private, and each of those has to take constant time.
pub spec fn row_visits() -> Int {
  Row.find.calls.size + Row.add.calls.size + Row.zeros.calls.size
}
