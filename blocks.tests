test "a block of the heaviest light weights stays light, and one more moves just that block" {
  most = light_limit - 1
  var weights = Blocks.new()
  for last in 0..64 {
    weights.grow()
    weights.set(last, most)
  }

  expect weights.heavy.all(block => block is none)
  expect weights.find(0, 32 * most - 1) == 31 and weights.find(1, 0) == 32

  at = each(0, 31)
  weights.set(at, most + 1)
  expect weights.heavy.map(block => block is none) == [false, true]
  expect weights.weight(at) == most + 1 and weights.weight(31 - at) == most
  expect weights.find(0, 32 * most) == 31 and weights.find(1, 0) == 32

  weights.set(at, 1)
  expect weights.weight(at) == 1 and weights.find(0, 31 * most) == 31
}
