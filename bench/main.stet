// Times each call in urns of several sizes. The times include making the random numbers.
import random
import urn { Handle, Urn }

const calls = 1_000_000

fn nanoseconds_each(count: Int, call: fn(Int) fails urn.Refusal) -> Int {
  start = Clock.monotonic()
  for n in 0..count { call(n) }
  (Clock.monotonic() - start).micros() * 1000 / count
}

fn measure(size: Int) {
  var numbers = Urn<Int>.new(), handles = List<Handle<Int>>(), rng = random.new(1), checksum = 0
  add = nanoseconds_each(size, n => handles.push(numbers.add(n, rng.between(1, 1000))))
  draw = nanoseconds_each(calls, _ => { checksum += numbers.draw(rng.below(numbers.total())).item })
  reweight = nanoseconds_each(calls, _ => {
    numbers.set_weight(handles[rng.below(size)], rng.between(1, 1000))
  })

  // A player that doesn't repeat its last twenty items.
  play = nanoseconds_each(calls, _ => {
    checksum += numbers.draw_and_set_aside(rng.below(numbers.total()), drawn => copy drawn.item)
    if numbers.aside_count() > 20 { _ = numbers.put_back_first() }
  })

  numbers.put_all_back()
  drain = nanoseconds_each(size, _ => {
    checksum += numbers.draw_and_remove(rng.below(numbers.total())).item
  })

  Console.print("{size.with_commas()} items (checksum {checksum})")
  Console.print("  add {add}, draw {draw}, set_weight {reweight}, draw_and_remove {drain} ns")
  Console.print("  draw_and_set_aside with put_back_first {play} ns")
}

fn main() {
  for size in [1000, 100_000, 1_000_000, 10_000_000] { measure(size) }
}
