import ./blocks { block_size }

test "a steady turnover of items needs no more slots" {
  var numbers = Urn<Int>.new()
  for n in 0..1000 {
    _ = numbers.add(n, 1)
    if numbers.size() == 3 { _ = numbers.draw_and_remove(n % 3) }
  }

  expect numbers.slots.size() == 3 and numbers.weights.size() == 3
}

test "an urn that's only filled and drawn from stores no ids" {
  var numbers = Urn<Int>.new()
  for n in 0..100 { _ = numbers.add(n, 1) }
  while numbers.total() > 0 { _ = numbers.draw_and_remove(numbers.total() / 2) }
  expect numbers.ids == Ids.new()
}

test "handles still work once a slot has been reused billions of times" {
  var letters = Urn<Text>.new()
  var spent = [letters.add("a", 1)].list()
  _ = letters.add("b", 1)
  _ = letters.draw_and_remove(0)
  ids.wear_out(edit letters.ids, 0, left: 2)
  for _ in 0..5 {
    handle = letters.add("c", 1)
    letters.set_weight(handle, 2)
    expect letters.draw(1).handle == handle and letters.get(handle) == "c"
    expect not spent.has(handle) and not spent.any(earlier => letters.has(earlier))
    expect letters.remove(handle)?.weight == 2
    spent.push(handle)
  }

  expect spent[5].id < 0
}

test "an urn that's large enough to prefetch draws from its last block, however full that is" {
  size = 17_024 + each(0, 1, block_size - 1)
  var numbers = Urn<Int>.new()
  for n in 0..size { _ = numbers.add(n, 1) }
  for last in reverse size - 2 * block_size..size {
    expect numbers.draw(last).item == last and numbers.draw_and_remove(last).item == last
  }
}

test "an urn goes on working once emptying has used up its first ids and its packed ones" {
  var letters = Urn<Text>.new(), spent = List<Handle<Text>>()
  ids.use_up(edit letters.ids, left: 3)
  for _ in 0..3 {
    spent.push(letters.add("a", 1))
    b = letters.add("b", 2)
    ids.wear_out(edit letters.ids, 0, left: 0)
    _ = letters.draw_and_remove(0)
    c = letters.add("c", 3)
    expect letters.get(b) == "b" and letters.draw(0).handle == c
    expect not spent.any(earlier => letters.has(earlier))
    expect letters.empty().map(removed => removed.handle) == [c, b]
    spent.extend([b, c])
  }

  expect Set.of(spent).size == 9 and spent[6..].all(handle => handle.id < 0)
}
