import random

fn tree_of(weights: [Int]) -> Tree {
  var tree = Tree.new()
  for at, weight in weights {
    tree.grow()
    tree.set(at, weight)
  }

  tree
}

fn Tree.index_of(self, ticket: Int) -> Int {
  @find(ticket, _ => {})
}

// Tickets are dealt out in order, so each weight owns one run of them.
fn expect_runs(tree: Tree, weights: [Int]) {
  var ticket = 0
  for at, weight in weights {
    for _ in 0..weight {
      expect tree.index_of(ticket) == at
      ticket += 1
    }
  }

  expect tree.total == ticket
}

test "a node holds the sum of its span" {
  // The blocks' sums are 1, 2, 4 and so on, up to 256.
  tree = tree_of(List.filled_by(9 * 32, at => if at % 32 == 5 { 1 << (at / 32) } else { 0 }))
  nodes = tree.levels.map(level => level.map(row => rows.nodes_of(row)))
  expect nodes[0] == [[1, 3, 4, 15, 16, 48, 64, 255], [256, 256, 0, 256, 0, 0, 0, 256]]
  expect nodes[1] == [[255, 511, 0, 511, 0, 0, 0, 511]] and tree.levels.size == 2
}

test "weights of zero are skipped at the start, in the middle and at the end" {
  tree = tree_of([0, 0, 2, 0, 1, 0, 0])
  expect [tree.index_of(0), tree.index_of(1), tree.index_of(2)] == [2, 2, 4]
}

test "every weight can be changed, in a tree of each size up to 34" {
  for size in 1..=34 {
    var weights = List.filled_by(size, at => at % 3), tree = tree_of(weights)
    expect_runs(tree, weights)
    for at in 0..size {
      weights[at] = (at + size) % 4
      tree.set(at, weights[at])
      expect_runs(tree, weights)
    }
  }
}

test "a total of the largest Int doesn't overflow a node" {
  most = Int.max_value()
  var tree = tree_of([most - 1, 0, 1, 0])
  expect tree.total == most and tree.index_of(most - 2) == 0 and tree.index_of(most - 1) == 2
  tree.set(0, 0)
  tree.set(2, most)
  expect tree.index_of(0) == 2 and tree.index_of(most - 1) == 2
}

// The textbook tree, with a node for each weight. Node i holds the sum of the weights from
// `i & (i + 1)` through i.
type PlainTree { weights: List<Int> = [], nodes: List<Int> = [], total: Int = 0 }

fn PlainTree.push(edit self, weight: Int) {
  node = @nodes.size
  var sum = weight, from = node
  while from > (node & (node + 1)) {
    sum += @nodes[from - 1]
    from &= from - 1
  }

  @nodes.push(sum)
  @weights.push(weight)
  @total += weight
}

fn PlainTree.set(edit self, at: Int, weight: Int) {
  change = weight - @weights[at]
  @weights[at] = weight
  @total += change
  var node = at
  while node < @nodes.size {
    @nodes[node] += change
    node |= node + 1
  }
}

fn PlainTree.find(self, ticket: Int) -> Int {
  var at = 0, left = ticket, span = 1 << (@nodes.size.bit_width() - 1)
  while span > 0 {
    if @nodes.get(at + span - 1) is some(sum) and sum <= left {
      left -= sum
      at += span
    }

    span >>= 1
  }

  at
}

// Most are small, so that tickets often land on an edge. `rarity` says how seldom one is large, and
// those are at or just below a power of two.
fn any_weight(edit rng: random.Rng, room: Int, rarity: Int) -> Int {
  weight = if rng.below(rarity) == 0 { (1 << rng.below(63)) - rng.below(2) } else { rng.below(3) }
  min(weight, room)
}

// Grows both trees, and after each new weight changes one and tries some tickets.
fn expect_same_as_plain(size: Int, rarity: Int, seed: Int) {
  var tree = Tree.new(), plain = PlainTree {}, rng = random.new(seed)
  for last in 0..size {
    added = any_weight(edit rng, Int.max_value() - plain.total, rarity)
    tree.grow()
    tree.set(last, added)
    plain.push(added)

    at = rng.below(last + 1)
    weight = any_weight(edit rng, Int.max_value() - (plain.total - plain.weights[at]), rarity)
    tree.set(at, weight)
    plain.set(at, weight)
    expect tree.total == plain.total
    if plain.total == 0 { continue }
    for ticket in [0, rng.below(plain.total), plain.total - 1] {
      expect tree.index_of(ticket) == plain.find(ticket)
    }
  }

  // The first and last ticket of each weight.
  var start = 0
  for at, weight in plain.weights {
    if weight == 0 { continue }
    expect tree.index_of(start) == at and tree.index_of(start + weight - 1) == at
    start += weight
  }
}

test "the tree agrees with the textbook one" (size: u8, rarity: u8, seed: Int) {
  expect_same_as_plain(2 * Int(size), Int(rarity) + 1, seed)
}

test "a deep tree agrees with the textbook one, whether large weights are common or not" {
  expect_same_as_plain(17_000, each(1, 100, Int.max_value()), seed: 1)
}
