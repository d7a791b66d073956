// Setting items aside, and putting them back.
import urn { Entry, Handle, Urn }

const most = Int.max_value()

// What each ticket draws, in order.
fn winners(letters: Urn<Text>) -> Text {
  var out = ""
  for ticket in 0..letters.total() { out.add(letters.draw(ticket).item) }
  out
}

fn shown(entries: [Entry<Text>]) -> Text {
  entries.map(entry => "{entry.item}{entry.weight}").join(" ")
}

fn add_four(edit letters: Urn<Text>) -> [Handle<Text>; 4] {
  [letters.add("A", 3), letters.add("B", 2), letters.add("C", 0), letters.add("D", 4)]
}

test "an item that's aside stays in the urn, but gets no tickets until it's put back" {
  var letters = Urn<Text>.new()
  [_, b, _, _] = add_four(edit letters)
  letters.set_aside(b)
  expect letters.total() == 7 and letters.size() == 4
  expect letters.is_aside(b) and letters.aside_count() == 1 and letters.aside_total() == 2
  expect shown(letters.entries()) == "A3 C0 D4" and winners(letters) == "AAADDDD"
  expect letters.draw(7) fails :ticket_out_of_range
  expect letters.has(b) and letters.get(b) == "B" and letters.weight(b) == 2
  for _ in 0..2 {
    letters.put_back(b)
    expect winners(letters) == "AAABBDDDD" and not letters.is_aside(b)
  }
}

test "an old handle doesn't reach the waiting item that took its slot" {
  var letters = Urn<Text>.new()
  a = letters.add("A", 3)
  letters.set_aside(a)
  expect letters.remove(a)?.weight == 3 and letters.aside_count() == 0
  b = letters.add("B", 2)
  expect not letters.is_aside(b) and winners(letters) == "BB"
  expect letters.set_aside(a) fails :no_such_item
  letters.set_aside(b)
  expect letters.put_back(a) fails :no_such_item
  expect letters.is_aside(b) and not letters.is_aside(a)
}

test "the limit covers all weights together, aside or not" {
  var letters = Urn<Text>.new()
  x = letters.add("X", most - 1)
  y = letters.add("Y", 1)
  letters.set_aside(x)
  expect letters.total() == 1
  expect letters.add("Z", 1) fails :total_overflow
  expect letters.set_weight(y, 2) fails :total_overflow
  expect letters.set_weight(x, most) fails :total_overflow
  expect letters.set_weight(x, -1) fails :negative_weight
  letters.put_back(x)
  expect letters.total() == most
  expect letters.draw(most - 2).item == "X" and letters.draw(most - 1).item == "Y"
}
