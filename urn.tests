test "a steady turnover of items needs no more slots" {
  var numbers = Urn<Int>.new()
  for n in 0..1000 {
    _ = numbers.add(n, 1)
    if numbers.size() == 3 { _ = numbers.draw_and_remove(n % 3) }
  }

  expect numbers.slots.size == 3 and numbers.tree.size == 3
}

test "an urn that's only filled and drawn from keeps no generations" {
  var numbers = Urn<Int>.new()
  for n in 0..100 { _ = numbers.add(n, 1) }
  while numbers.total() > 0 { _ = numbers.draw_and_remove(numbers.total() / 2) }
  expect numbers.generations.is_empty()
}
