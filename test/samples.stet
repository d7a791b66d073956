// Takes 100,000 samples of five from a million items, and then has them all wait in line. That
// takes about a second, and would take hours if a call walked through the urn or the line.
import urn { Urn }
import ./helpers/check { check }

const size = 1_000_000

fn take_samples(edit numbers: Urn<Int>) {
  start = Clock.monotonic()
  for _ in 0..100_000 {
    for expected in 999_995..size {
      number = numbers.draw_and_set_aside(999_995, drawn => copy drawn.item)
      check(number == expected, "each sample is the last five numbers, in order")
    }

    check(numbers.aside_entries().size == 5, "five items are in line")
    numbers.put_all_back()
    check(numbers.total() == size, "they all come back")
  }

  check(Clock.monotonic() - start < 10s, "the samples take under ten seconds")
}

fn main() {
  var numbers = Urn<Int>.new()
  handles = List.filled_by(size, number => numbers.add(number, 1))
  take_samples(edit numbers)

  for handle in reverse handles { numbers.set_aside(handle) }
  check(numbers.total() == 0 and numbers.aside_entries().size == size, "every item can wait")
  for even in 0..size by 2 { numbers.put_back(handles[even]) }
  for ahead in 0..size / 4 {
    check(numbers.put_back_first() == handles[size - 1 - 2 * ahead], "the others keep their order")
  }

  // A line that was once long is no slower for it.
  numbers.put_all_back()
  take_samples(edit numbers)
}
