// Lemmas about the bits of a node's index, and about sums of weights.
part of fenwick

proof fn parent_covers(node: Size) {
  require parent(node) <= 1 << 56
  claim span_start(parent(node)) <= span_start(node) by bits
}

// The nodes between one and its parent cover only later weights.
proof fn parent_is_next(node: Size, between: Size) {
  require node < between < parent(node)
  claim span_start(between) > node by bits
}

// A node at level k covers 2^k weights.
spec fn level(node: Size) -> Int { (node + 1).trailing_zeros() }

proof fn parent_is_higher(node: Size, size: Size) {
  require node < size
  claim level(node) < size.bit_width() by bits
  claim parent(node) >= size or level(node) < level(parent(node)) by bits
}

// `span` is a power of two, and `at` is a multiple of twice that.
spec fn is_aligned(at: Size, span: Size) -> Bool {
  span > 0 and (span & (span - 1)) == 0 and (at & (2 * span - 1)) == 0
}

proof fn descent_stays_aligned(at: Size, span: Size) {
  require at + span <= 1 << 56, is_aligned(at, span)
  claim span_start(at + span - 1) == at by bits
  claim span == 1 or span == 2 * (span >> 1) by bits
  claim span == 1 or (is_aligned(at, span >> 1) and is_aligned(at + span, span >> 1)) by bits
}

proof fn zero_changes_no_sum(weights: [Int]) {
  claim every end in 0..=weights.size { sum_before(weights + [0], end) == sum_before(weights, end) }
  claim sum_before(weights + [0], weights.size + 1) == sum_before(weights, weights.size)
}
