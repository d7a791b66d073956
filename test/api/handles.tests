// Telling items apart by their handles.
import urn { Handle, Urn }
import ./helpers { Prize }

test "equal items are told apart, through reweighting, removal, a reused slot and a copy" {
  var letters = Urn<Text>.new()
  first = letters.add("a", 1)
  second = letters.add("a", 2)
  expect first != second and letters.draw(0).handle == first and letters.draw(2).handle == second

  var wins = Map<Handle<Text>, Int>()
  for ticket in 0..3 { wins.increment(letters.draw(ticket).handle) }
  expect wins.size == 2 and wins.get(first) == 1 and wins.get(second) == 2

  letters.set_weight(first, 0)
  expect letters.entries().map(entry => entry.handle) == [first, second]
  expect letters.draw_and_remove(0).handle == second

  // This takes the slot that `second` had.
  third = letters.add("a", 2)
  expect third != second and letters.draw(0).handle == third
  expect Set.of([first, second, third, third]).size == 3
  expect [first, second].has(second) and not [first, second].has(third)

  var later = copy letters
  expect later.draw_and_remove(0).handle == third
  expect letters.has(third) and not later.has(third)
}

test "a handle is a key, even if its item can't be copied or compared" {
  var prizes = Urn<Prize>.new(), values = Map<Handle<Prize>, Int>()
  values[prizes.add(Prize("bicycle"), 1)] = 7
  expect values.get(prizes.draw(0).handle) == 7
}

test "a handle equals itself, even if its item doesn't" {
  var numbers = Urn<F64>.new()
  nan = numbers.add(0.0 / 0.0, 1)
  expect numbers.draw(0).item.is_nan() and numbers.draw(0).handle == nan
}
