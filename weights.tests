test "a slot's weight can be read, changed and cleared, whether or not it's aside" {
  var weights = Weights.new()
  for slot in 0..2 {
    weights.grow()
    weights.fill(slot, 3)
  }

  is_aside = each(false, true)
  if is_aside { weights.set_aside(1) }
  weights.set(1, 5)
  expect weights.of(1) == 5 and weights.sum() == 8 and weights.line.has(1) == is_aside
  expect weights.tree.total == if is_aside { 3 } else { 8 }
  expect weights.clear(1) == 5
  expect weights.of(1) == 0 and weights.sum() == 3 and not weights.line.has(1)
}
