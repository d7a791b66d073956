// The calls, as a user makes them. test/importer.sh also runs this folder in a separate program.
import urn { Refusal, Urn }
import ./helpers { Prize, most, winners }

test "each item wins as many tickets as it weighs" {
  var letters = Urn<Text>.new()
  _ = letters.add("a", 3)
  _ = letters.add("b", 0)
  c = letters.add("c", 2)
  expect winners(letters) == "aaacc" and letters.size() == 3
  expect letters.draw(3).handle == c and letters.draw(3).weight == 2
  expect letters.entries().map(entry => "{entry.item}{entry.weight}") == ["a3", "b0", "c2"]
}

test "equal items are separate entries" {
  var letters = Urn<Text>.new()
  first = letters.add("a", 1)
  second = letters.add("a", 1)
  expect first != second and letters.draw(0).handle == first and letters.draw(1).handle == second
}

test "a draw with no weight left is refused, whatever the ticket" {
  var letters = Urn<Text>.new()
  if each(false, true) { _ = letters.add("a", 0) }
  ticket = each(-1, 0, 1)
  expect letters.draw(ticket) fails :no_weight_left
  expect letters.draw_and_remove(ticket) fails :no_weight_left
}

test "a ticket that's out of range is refused" {
  var letters = Urn<Text>.new()
  _ = letters.add("a", 3)
  expect letters.draw(each(Int.min_value(), -1, 3, most)) fails :ticket_out_of_range
}

test "a negative weight is refused" {
  var letters = Urn<Text>.new()
  expect letters.add("a", each(-1, Int.min_value())) fails :negative_weight
  expect letters.size() == 0
}

test "the total can reach the largest Int, and not pass it" {
  var letters = Urn<Text>.new()
  _ = letters.add("a", most - 1)
  expect letters.add("b", each(2, most)) fails :total_overflow
  _ = letters.add("c", 1)
  _ = letters.add("d", 0)
  expect letters.total() == most and letters.size() == 3
  expect letters.draw(most - 2).item == "a" and letters.draw(most - 1).item == "c"
}

test "a new weight counts from the next draw, and the item keeps its place" {
  var letters = Urn<Text>.new()
  a = letters.add("a", 3)
  b = letters.add("b", 0)
  letters.set_weight(b, 2)
  expect winners(letters) == "aaabb"
  letters.set_weight(a, 0)
  expect winners(letters) == "bb" and letters.has(a) and letters.weight(a) == 0
  letters.set_weight(a, 1)
  expect winners(letters) == "abb"
}

test "an item that was just drawn can be reweighted and edited" {
  var letters = Urn<Text>.new()
  _ = letters.add("a", 4)
  drawn = letters.draw(0)
  handle = drawn.handle
  letters.set_weight(handle, drawn.weight / 2)
  if edit letters.get(handle) is some(item) { item.add("!") }
  expect winners(letters) == "a!a!"
}

test "a new weight takes the place of the old one when the total is checked" {
  var letters = Urn<Text>.new()
  a = letters.add("a", most - 5)
  b = letters.add("b", 2)
  letters.set_weight(a, most - 2)
  expect letters.set_weight(b, each(3, most)) fails :total_overflow
  expect letters.set_weight(b, each(-1, Int.min_value())) fails :negative_weight
  expect letters.total() == most and letters.weight(b) == 2
}

test "a missing item is reported before a bad weight" {
  var letters = Urn<Text>.new()
  a = letters.add("a", 1)
  _ = letters.add("b", 1)
  _ = letters.remove(a)
  expect letters.set_weight(a, each(-1, most)) fails :no_such_item
}

test "a handle from a larger urn finds nothing" {
  var letters = Urn<Text>.new(), larger = Urn<Text>.new()
  stranger = larger.add("a", 1)
  expect not letters.has(stranger)
  expect letters.get(stranger) is none and letters.weight(stranger) is none
  expect letters.set_weight(stranger, 1) fails :no_such_item
}

test "a draw without replacement removes the whole item" {
  var letters = Urn<Text>.new()
  _ = letters.add("a", 2)
  b = letters.add("b", 3)
  _ = letters.add("c", 1)
  drawn = letters.draw_and_remove(each(2..5))
  expect drawn.item == "b" and drawn.weight == 3 and drawn.handle == b
  expect winners(letters) == "aac" and letters.size() == 2 and not letters.has(b)
  expect letters.draw_and_remove(each(-1, 3)) fails :ticket_out_of_range
  expect winners(letters) == "aac"
}

test "an item that weighs zero is left behind, and can be removed by its handle" {
  var letters = Urn<Text>.new()
  a = letters.add("a", 0)
  _ = letters.add("b", 1)
  expect letters.draw_and_remove(0).item == "b"
  expect letters.draw_and_remove(0) fails :no_weight_left
  expect letters.remove(a)?.item == "a" and letters.size() == 0
}

test "an old handle doesn't reach the item that takes its slot" {
  var letters = Urn<Text>.new()
  a = letters.add("a", 1)
  _ = letters.remove(a)
  _ = letters.add("b", 2)
  expect letters.get(a) is none and letters.weight(a) is none and letters.remove(a) is none
  expect letters.set_weight(a, 5) fails :no_such_item
  expect winners(letters) == "bb"
}

test "a new item takes the slot that was freed last" {
  var letters = Urn<Text>.new()
  a = letters.add("a", 1)
  _ = letters.add("b", 1)
  c = letters.add("c", 1)
  _ = letters.remove(a)
  _ = letters.remove(c)
  for letter in ["x", "y", "z"] { _ = letters.add(letter, 1) }
  expect winners(letters) == "ybxz"
}

test "every item can be reweighted in one loop" {
  var letters = Urn<Text>.new()
  for letter in ["a", "b"] { _ = letters.add(letter, 1) }
  for handle in letters.entries().map(entry => entry.handle) { letters.set_weight(handle, 2) }
  expect winners(letters) == "aabb"
}

test "an item needn't be one that can be copied" {
  var prizes = Urn<Prize>.new()
  _ = prizes.add(Prize("bicycle"), 1)
  expect prizes.draw(0).item.name == "bicycle" and prizes.entries().size == 1
  expect prizes.draw_and_remove(0).item.name == "bicycle"
}

test "each refusal says why" {
  expect Refusal.all.map(refusal => "{refusal}") == [
    "the urn has no weight left to draw from",
    "a ticket has to be at least 0, and less than the total weight",
    "a weight can't be negative",
    "the total weight can't be more than 9223372036854775807",
    "the item isn't in the urn",
  ]
}
