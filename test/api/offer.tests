// Adding an item that mustn't be lost if it's refused.
import urn { Refusal, Urn }
import ./helpers { Prize, most }

test "a refused prize comes back with the refusal, and can be offered again" {
  var prizes = Urn<Prize>.new()
  gold = prizes.add(Prize("Gold"), most)
  prizes.set_aside(gold)

  var cup = Prize("Cup")
  for (weight, expected) in [(1, Refusal.total_overflow), (-1, Refusal.negative_weight)] {
    :refused(returned, refusal) = prizes.offer(cup, weight) else panic("it's refused")
    expect returned.name == "Cup" and refusal == expected
    expect prizes.size() == 1 and prizes.total() == 0
    expect prizes.aside_entries().map(entry => entry.handle) == [gold]
    cup = returned
  }

  prizes.set_weight(gold, most - 1)
  :added(handle) = prizes.offer(cup, 1) else panic("it's accepted")
  expect prizes.size() == 2 and prizes.total() == 1
  expect prizes.draw(0).item.name == "Cup" and prizes.draw(0).handle == handle
  expect prizes.offer(Prize("Pen"), 0) is :added(_)
  expect prizes.size() == 3
}

test "an offer takes the slot and the handle that an add would, even after a refusal" {
  var letters = Urn<Text>.new()
  [_, b, _] = [letters.add("A", 3), letters.add("B", 2), letters.add("C", 4)]
  _ = letters.remove(b)
  var twin = copy letters

  :refused(d, :negative_weight) = letters.offer("D", -5) else panic("it's refused")
  :added(handle) = letters.offer(d, 5) else panic("it's accepted")
  expect handle == twin.add("D", 5)
  for each_urn in [letters, twin] {
    expect each_urn.entries().map(entry => copy entry.item) == ["A", "D", "C"]
    expect each_urn.total() == 12 and each_urn.draw(each(3..=7)).item == "D"
  }
}

type Weight = small(u8) | near_limit(u8) | exactly(Int)

fn Weight.value(self) -> Int {
  match self {
    :small(n) => Int(n) % 4 - 1
    :near_limit(n) => most - Int(n) % 4
    :exactly(n) => n
  }
}

type Turn = offer_new(Weight) | offer_again(Weight) | set_aside | put_back | take_out | empty

// The names and weights of the prizes that have tickets, and then of those in line.
fn names_and_weights(prizes: Urn<Prize>) -> List<List<(Text, Int)>> {
  [prizes.entries(), prizes.aside_entries()].map(
    entries => entries.map(entry => (copy entry.item.name, entry.weight))
  )
}

fn offer_or_keep(edit prizes: Urn<Prize>, edit hands: List<Prize>, take prize: Prize, weight: Int) {
  (name, before) = (copy prize.name, names_and_weights(prizes))
  match take prizes.offer(prize, weight) {
    :added(handle) => expect prizes.get(handle)?.name == name and prizes.weight(handle) == weight
    :refused(returned, _) => {
      expect returned.name == name and names_and_weights(prizes) == before
      hands.push(returned)
    }
  }
}

test "every prize is either in the urn or in my hands, and never both" (turns: List<Turn>) {
  var prizes = Urn<Prize>.new(), hands = List<Prize>(), made = List<Text>()
  for at, turn in turns {
    match turn {
      :offer_new(weight) => {
        made.push("prize {at}")
        offer_or_keep(edit prizes, edit hands, Prize("prize {at}"), weight.value())
      }
      :offer_again(weight) => if hands.pop() is some(prize) {
        offer_or_keep(edit prizes, edit hands, prize, weight.value())
      }
      :set_aside => if prizes.total() > 0 {
        prizes.draw_and_set_aside(0, _ => {})
      }
      :put_back => _ = prizes.put_back_first()
      :take_out => if prizes.total() > 0 { hands.push(prizes.draw_and_remove(0).item) }
      :empty => for removed in take prizes.empty() { hands.push(take removed.item) }
    }

    in_urn = names_and_weights(prizes).flat_map(entries => entries.map(entry => copy entry.0))
    expect (in_urn + hands.map(prize => copy prize.name)).sorted() == made.sorted()
  }
}
