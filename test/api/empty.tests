// Emptying the urn, and starting afresh.
import urn { Handle, Urn }
import ./helpers { Prize, add_four, entries_text, most, removed_text, winners }

test "emptying returns every item with its handle and its weight, and leaves none" {
  var letters = Urn<Text>.new()
  expect letters.empty().is_empty()
  handles = add_four(edit letters)
  removed = letters.empty()
  expect removed_text(removed) == "A3 B2 C0 D4" and removed.map(each => each.handle) == handles
  expect letters.size() == 0 and letters.total() == 0 and letters.entries().is_empty()
  expect letters.draw(0) fails :no_weight_left
  expect letters.empty().is_empty()
}

test "items that are aside come out in their places, and the freed slots are forgotten" {
  var letters = Urn<Text>.new()
  [a, b, c, d] = add_four(edit letters)
  _ = letters.remove(b)
  e = letters.add("E", 5)
  letters.set_aside(d)
  letters.set_aside(a)
  letters.set_weight(d, 6)
  _ = letters.remove(c)
  removed = letters.empty()
  expect removed_text(removed) == "A3 E5 D6" and removed.map(each => each.handle) == [a, e, d]
  expect letters.aside_count() == 0 and letters.aside_total() == 0
  expect letters.aside_entries().is_empty() and letters.put_back_first() is none

  [_, q, _, _] = [
    letters.add("P", 1),
    letters.add("Q", 2),
    letters.add("R", 3),
    letters.add("S", 4),
  ]
  expect entries_text(letters.entries()) == "P1 Q2 R3 S4"
  expect letters.total() == 10 and letters.aside_count() == 0
  expect winners(letters) == "PQQRRRSSSS"
  _ = letters.remove(q)
  _ = letters.add("T", 1)
  expect entries_text(letters.entries()) == "P1 T1 R3 S4" and letters.total() == 9
}

test "emptying makes room for the largest total again" {
  var letters = Urn<Text>.new()
  x = letters.add("X", most - 1)
  _ = letters.add("Y", 1)
  letters.set_aside(x)
  expect removed_text(letters.empty()) == "X{most - 1} Y1"
  _ = letters.add("Z", most)
  expect letters.draw(most - 1).item == "Z"
}

test "an earlier copy keeps its items and its line" {
  var letters = Urn<Text>.new()
  _ = letters.add("A", 3)
  b = letters.add("B", 2)
  letters.set_aside(b)
  var earlier = copy letters
  _ = letters.empty()
  expect earlier.size() == 2 and earlier.total() == 3
  expect earlier.aside_entries().map(entry => (entry.handle, copy entry.item)) == [(b, "B")]
  expect removed_text(earlier.empty()) == "A3 B2"
}

test "items that can't be copied or compared come out, and can go in again" {
  var prizes = Urn<Prize>.new()
  handle = prizes.add(Prize("bicycle"), 2)
  _ = prizes.add(Prize("kite"), 0)
  if edit prizes.get(handle) is some(prize) { prize.name = "tandem" }
  prizes.set_aside(handle)
  var removed = prizes.empty()
  expect removed.map(each => "{each.item.name} {each.weight}") == ["tandem 2", "kite 0"]
  _ = prizes.add(removed.remove(0).item, 1)
  expect prizes.draw(0).item.name == "tandem"
}

test "a handle from before an emptying never reaches a later item" {
  var letters = Urn<Text>.new(), spent = List<Handle<Text>>()
  for reuses in [0, 0, 2, 0, 1, 3, 1] {
    var handles = add_four(edit letters).list()
    for _ in 0..reuses {
      _ = letters.draw_and_remove(0)
      handles.push(letters.add("A", 3))
    }

    for handle in spent {
      expect not handles.has(handle) and not letters.has(handle) and letters.get(handle) is none
      expect letters.remove(handle) is none
      expect letters.set_weight(handle, 1) fails :no_such_item
      expect letters.set_aside(handle) fails :no_such_item
    }

    expect removed_text(letters.empty()) == "A3 B2 C0 D4"
    spent.extend(handles)
  }
}
