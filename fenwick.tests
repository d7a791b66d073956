fn tree_of(weights: [Int]) -> Tree {
  var tree = Tree.new()
  for at, weight in weights {
    tree.grow()
    tree.set(at, weight)
  }

  tree
}

// Tickets are dealt out in order, so each weight owns one run of them.
fn expect_runs(tree: Tree, weights: [Int]) {
  var ticket = 0
  for at, weight in weights {
    for _ in 0..weight {
      expect tree.find(ticket) == at
      ticket += 1
    }
  }

  expect tree.total == ticket
}

test "a node holds the sum of its span" {
  expect tree_of([1, 2, 4, 8, 16, 32, 64, 128]).nodes == [1, 3, 4, 15, 16, 48, 64, 255]
}

test "weights of zero are skipped at the start, in the middle and at the end" {
  tree = tree_of([0, 0, 2, 0, 1, 0, 0])
  expect [tree.find(0), tree.find(1), tree.find(2)] == [2, 2, 4]
}

test "every weight can be changed, in a tree of each size up to 34" {
  for size in 1..=34 {
    var weights = List.filled_by(size, at => at % 3), tree = tree_of(weights)
    expect_runs(tree, weights)
    for at in 0..size {
      weights[at] = (at + size) % 4
      tree.set(at, weights[at])
      expect_runs(tree, weights)
    }
  }
}

test "a total of the largest Int doesn't overflow a node" {
  most = Int.max_value()
  var tree = tree_of([most - 1, 0, 1, 0])
  expect tree.total == most and tree.find(most - 2) == 0 and tree.find(most - 1) == 2
  tree.set(0, 0)
  tree.set(2, most)
  expect tree.find(0) == 2 and tree.find(most - 1) == 2
}
