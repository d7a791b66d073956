// Empties urns of a million items, and checks that they keep neither their memory nor their cost.
import unix { Process }
import urn { Urn }
import ./helpers/check { check }

const million = 1_000_000

fn peak_memory() -> Int {
  :ok(_, _, bytes) = Process.resource_usage() else panic("a process can read its own usage")
  bytes
}

fn fill(edit numbers: Urn<Int>, size: Int) {
  for number in 0..size { _ = numbers.add(number, 1) }
}

// This also uses all that an urn only allocates when it's needed: ids, heavy blocks and a line.
fn fill_and_churn(edit numbers: Urn<Int>, size: Int) {
  fill(edit numbers, size)
  for number in reverse 0..size {
    _ = numbers.draw_and_remove(number)
    numbers.set_aside(numbers.add(number, 1 << 30))
  }

  for _ in 0..size / 2 { _ = numbers.put_back_first() }
}

fn empty(edit numbers: Urn<Int>, size: Int) {
  removed = numbers.empty()
  check(removed.size == size, "every number comes out")
  for number, each in removed { check(each.item == number, "they come out in order") }
}

// The first urn's peak is what a program with one urn would have.
fn keep_thirty(size: Int, fill_one: fn(edit Urn<Int>, Int) fails urn.Refusal) {
  var urns = List.filled_by(30, _ => Urn<Int>.new()), peak_of_one = 0
  for at, edit numbers in urns {
    fill_one(edit numbers, size)
    empty(edit numbers, size)
    if at == 0 { peak_of_one = peak_memory() }
  }

  Console.print("One urn took {peak_of_one} bytes, and thirty took {peak_memory()}")
  check(peak_memory() < 2 * peak_of_one, "thirty urns take less than twice the memory of one")
  check(urns.all(numbers => numbers.size() == 0), "they're all empty")
}

fn take_rounds(edit numbers: Urn<Int>) {
  start = Clock.monotonic()
  for _ in 0..100_000 {
    for number in 7..=9 { _ = numbers.add(number, 1) }
    check(numbers.draw(2).item == 9, "tickets are dealt as in a new urn")
    check(numbers.empty().map(each => each.item) == [7, 8, 9], "just the new numbers come out")
  }

  check(Clock.monotonic() - start < 10s, "the rounds take under ten seconds")
}

fn main() {
  // A peak never falls, so the smaller one is measured first.
  keep_thirty(100_000, fill_and_churn)
  keep_thirty(million, fill)

  var numbers = Urn<Int>.new()
  fill(edit numbers, million)
  empty(edit numbers, million)
  take_rounds(edit numbers)
}
