test "an item takes the slot that was freed last, or else a new one at the end" {
  var letters = Slots<Text>.new()
  expect ["a", "b", "c"].map(letter => letters.put(letter)) == [0, 1, 2]
  expect letters.vacate(0) == "a" and letters.vacate(2) == "c" and letters.vacancies == 2
  expect [0, 1, 2, 3].map(at => letters.is_held(at)) == [false, true, false, false]
  expect ["x", "y", "z"].map(letter => letters.put(letter)) == [2, 0, 3]
  expect letters.item(0) == "y" and letters.size() == 4 and letters.vacancies == 0
}
