test "the slot that was freed last is refilled first" {
  var letters = Slots<Text>.new()
  for letter in ["a", "b", "c"] { letters.push(letter) }
  expect letters.vacate(0) == "a" and letters.vacate(2) == "c" and letters.vacancies == 2
  expect [0, 1, 2, 3].map(at => letters.is_held(at)) == [false, true, false, false]
  expect letters.refill("x") == 2 and letters.refill("y") == 0
  expect letters.item(0) == "y" and letters.size() == 3 and letters.vacancies == 0
}
