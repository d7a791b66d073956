test "a steady turnover of items needs no more slots" {
  var numbers = Urn<Int>.new()
  for n in 0..1000 {
    _ = numbers.add(n, 1)
    if numbers.size() == 3 { _ = numbers.draw_and_remove(n % 3) }
  }

  expect numbers.slots.size == 3 and numbers.tree.blocks.size == 3
}

test "an urn that's only filled and drawn from stores no ids" {
  var numbers = Urn<Int>.new()
  for n in 0..100 { _ = numbers.add(n, 1) }
  while numbers.total() > 0 { _ = numbers.draw_and_remove(numbers.total() / 2) }
  expect numbers.ids == Ids.new()
}

test "handles still work once a slot has been reused billions of times" {
  var letters = Urn<Text>.new()
  var spent = [letters.add("a", 1)].list()
  _ = letters.add("b", 1)
  _ = letters.draw_and_remove(0)
  ids.wear_out(edit letters.ids, 0, left: 2)
  for _ in 0..5 {
    handle = letters.add("c", 1)
    letters.set_weight(handle, 2)
    expect letters.draw(1).handle == handle and letters.get(handle) == "c"
    expect not spent.has(handle) and not spent.any(earlier => letters.has(earlier))
    expect letters.remove(handle)?.weight == 2
    spent.push(handle)
  }

  expect spent[5].id < 0
}
