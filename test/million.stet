// Fills an urn with a million items, reweights each, tries every ticket and then empties it. That
// takes about a second, and would take hours if any of those calls walked through the items.
import random
import urn { Urn }
import ./helpers/check { check }

const size = 1_000_000

fn weight_of(number: Int) -> Int { 1 + number % 5 }

fn main() {
  var numbers = Urn<Int>.new(), rng = random.new(1)
  handles = List.filled_by(size, number => numbers.add(number, rng.below(1 << 40)))
  for number, handle in handles { numbers.set_weight(handle, weight_of(number)) }

  var ticket = 0
  for number in 0..size {
    for _ in 0..weight_of(number) {
      check(numbers.draw(ticket).item == number, "each item wins its own run of tickets")
      ticket += 1
    }
  }

  check(numbers.total() == ticket, "the total is the sum of the weights")

  var is_drawn = List.filled(size, false)
  for _ in 0..size {
    drawn = numbers.draw_and_remove(rng.below(numbers.total()))
    check(not is_drawn[drawn.item], "no item is drawn twice")
    check(drawn.weight == weight_of(drawn.item), "an item leaves with all of its weight")
    is_drawn[drawn.item] = true
  }

  check(numbers.size() == 0 and numbers.total() == 0, "the urn ends up empty")
}
