// Setting items aside, and putting them back.
import random
import urn { Urn }
import ./helpers { Prize, add_four, entries_text, most, winners }

test "an item that's aside stays in the urn, but gets no tickets until it's put back" {
  var letters = Urn<Text>.new()
  [_, b, _, _] = add_four(edit letters)
  letters.set_aside(b)
  expect letters.total() == 7 and letters.size() == 4
  expect letters.is_aside(b) and letters.aside_count() == 1 and letters.aside_total() == 2
  expect entries_text(letters.entries()) == "A3 C0 D4" and winners(letters) == "AAADDDD"
  expect letters.draw(7) fails :ticket_out_of_range
  expect letters.has(b) and letters.get(b) == "B" and letters.weight(b) == 2
  for _ in 0..2 {
    letters.put_back(b)
    expect winners(letters) == "AAABBDDDD" and not letters.is_aside(b)
  }
}

test "an old handle doesn't reach the waiting item that took its slot" {
  var letters = Urn<Text>.new()
  a = letters.add("A", 3)
  letters.set_aside(a)
  expect letters.remove(a)?.weight == 3 and letters.aside_count() == 0
  b = letters.add("B", 2)
  expect not letters.is_aside(b) and winners(letters) == "BB"
  expect letters.set_aside(a) fails :no_such_item
  letters.set_aside(b)
  expect letters.put_back(a) fails :no_such_item
  expect letters.is_aside(b) and not letters.is_aside(a)
}

test "the limit covers all weights together, aside or not" {
  var letters = Urn<Text>.new()
  x = letters.add("X", most - 1)
  y = letters.add("Y", 1)
  letters.set_aside(x)
  expect letters.total() == 1
  expect letters.add("Z", 1) fails :total_overflow
  expect letters.set_weight(y, 2) fails :total_overflow
  expect letters.set_weight(x, most) fails :total_overflow
  expect letters.set_weight(x, -1) fails :negative_weight
  letters.put_back(x)
  expect letters.total() == most
  expect letters.draw(most - 2).item == "X" and letters.draw(most - 1).item == "Y"
}

test "the line keeps its order through draws, new weights, adds and removals" {
  var letters = Urn<Text>.new()
  [a, b, c, d] = add_four(edit letters)
  letters.set_aside(b)
  letters.put_back(b)

  for (ticket, handle, entry) in [(5, d, "D4"), (0, a, "A3"), (1, b, "B2")] {
    answer = letters.draw_and_set_aside(ticket, drawn => (drawn.handle, entries_text([drawn])))
    expect answer == (handle, entry)
  }

  expect letters.draw_and_set_aside(0, drawn => drawn.handle) fails :no_weight_left
  expect entries_text(letters.aside_entries()) == "D4 A3 B2"
  letters.set_aside(d)
  expect letters.aside_entries().map(entry => entry.handle) == [a, b, d]
  expect letters.put_back_first() == a and letters.total() == 3
  letters.put_all_back()
  expect letters.total() == 9 and entries_text(letters.entries()) == "A3 B2 C0 D4"
  expect letters.put_back_first() is none

  // An item that weighs zero can wait, and comes back with its new weight.
  letters.set_aside(c)
  letters.set_aside(a)
  letters.set_weight(c, 5)
  expect letters.total() == 6
  expect entries_text(letters.aside_entries()) == "C5 A3" and letters.aside_total() == 8
  expect letters.put_back_first() == c
  expect letters.total() == 11 and winners(letters) == "BBCCCCCDDDD"

  // Only a removal frees a waiting item's slot.
  letters.set_aside(b)
  letters.set_aside(d)
  _ = letters.add("E", 1)
  expect letters.remove(b) is some(removed) and removed.item == "B" and removed.weight == 2
  expect letters.total() == 6
  expect entries_text(letters.aside_entries()) == "A3 D4" and letters.aside_total() == 7
  f = letters.add("F", 6)
  expect entries_text(letters.entries()) == "F6 C5 E1"
  expect not letters.is_aside(f) and not letters.is_aside(b)
  expect letters.set_aside(b) fails :no_such_item
  expect letters.put_back(b) fails :no_such_item
  letters.put_all_back()
  expect entries_text(letters.entries()) == "A3 F6 C5 D4 E1" and letters.total() == 19
}

test "a player doesn't repeat its last two songs, and a copy's line goes its own way" {
  var songs = Urn<Int>.new(), played = List<Int>()
  for song in 1..=5 { _ = songs.add(song, song) }
  for _ in 0..7 {
    played.push(songs.draw_and_set_aside(songs.total() - 1, drawn => copy drawn.item))
    if songs.aside_count() > 2 { _ = songs.put_back_first() }
  }

  expect played == [5, 4, 3, 5, 4, 3, 5]

  var later = copy songs
  expect later.aside_entries().map(entry => entry.item) == [3, 5]
  later.put_all_back()
  expect later.total() == 15
  expect songs.aside_entries().map(entry => entry.item) == [3, 5] and songs.total() == 7
}

test "an item that can't be copied or compared can be edited while it's aside" {
  var prizes = Urn<Prize>.new()
  handle = prizes.add(Prize("bicycle"), 2)
  expect prizes.draw_and_set_aside(1, drawn => drawn.item.name == "bicycle")
  if edit prizes.get(handle) is some(prize) { prize.name = "tandem" }
  expect prizes.aside_entries()[0].item.name == "tandem"
  prizes.put_back(handle)
  drawn = prizes.draw(0)
  expect drawn.item.name == "tandem" and drawn.handle == handle and drawn.weight == 2
}

type Unplayable {}

fn play(title: Str) {
  if title == "B" { fail Unplayable {} }
}

test "an item isn't set aside if the function that's given it fails" {
  var letters = Urn<Text>.new(), full = Urn<Text>.new()
  _ = add_four(edit letters)
  letters.draw_and_set_aside(0, drawn => play(drawn.item))
  expect letters.draw_and_set_aside(0, drawn => play(drawn.item)) fails Unplayable {}

  // Its failure may be another urn's refusal.
  _ = full.add("X", most)
  expect letters.draw_and_set_aside(0, drawn => full.add(drawn.item, 1)) fails :total_overflow
  expect entries_text(letters.aside_entries()) == "A3" and winners(letters) == "BBDDDD"
}

test "five distinct items can be kept, and then the urn is as it was" (seed: Int) {
  var letters = Urn<Text>.new(), rng = random.new(seed), sample = List<Text>()
  for letter in ["A", "B", "C", "D", "E", "F"] { _ = letters.add(letter, 2) }
  for _ in 0..5 {
    sample.push(letters.draw_and_set_aside(rng.below(letters.total()), drawn => copy drawn.item))
  }

  letters.put_all_back()
  expect Set.of(sample).size == 5 and winners(letters) == "AABBCCDDEEFF"
}

test "the slot that was freed last is reused first, whether or not its item was aside" {
  var letters = Urn<Text>.new()
  [_, b, _, d] = [
    letters.add("A", 1),
    letters.add("B", 2),
    letters.add("C", 3),
    letters.add("D", 4),
  ]
  letters.set_aside(b)
  _ = letters.remove(d)
  expect letters.remove(b)?.weight == 2
  expect letters.draw_and_remove(0).item == "A"
  expect letters.offer("X", -1) is :refused("X", :negative_weight)
  for letter in ["P", "Q", "R", "S"] { expect letters.offer(letter, 1) is :added(_) }
  expect winners(letters) == "PQCCCRS"
}

test "an item that's reweighted to zero while it's aside can be set aside again" {
  var letters = Urn<Text>.new()
  [a, b] = [letters.add("A", 3), letters.add("B", 2)]
  letters.set_aside(a)
  letters.set_aside(b)
  letters.set_weight(a, 0)
  letters.set_aside(a)
  expect entries_text(letters.aside_entries()) == "B2 A0" and letters.aside_total() == 2
  letters.put_all_back()
  expect letters.size() == 2 and letters.weight(a) == 0 and winners(letters) == "BB"
}

test "removing an item that's aside makes room for its weight" {
  var letters = Urn<Text>.new()
  a = letters.add("A", most)
  letters.set_aside(a)
  expect letters.offer("B", 1) is :refused("B", :total_overflow)
  expect letters.remove(a)?.weight == most
  expect letters.offer("B", most) is :added(_)
  expect letters.draw(most - 1).item == "B" and letters.aside_total() == 0
}

test "the last item of a block can come back heavy enough to widen that block" {
  heavy = 1 << 26
  var numbers = Urn<Int>.new()
  handles = List.filled_by(40, number => numbers.add(number, 1))
  numbers.set_aside(handles[31])
  numbers.set_weight(handles[31], heavy)
  expect numbers.total() == 39 and numbers.draw(31).item == 32
  numbers.put_back(handles[31])
  expect numbers.total() == 67_108_903
  for (ticket, number) in [(30, 30), (31, 31), (heavy + 30, 31), (heavy + 31, 32)] {
    expect numbers.draw(ticket).item == number
  }
}
