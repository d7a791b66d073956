// Times the uses that bench/load.stet leaves out, so that tuning for it can't slow them unseen.
import random
import urn { Urn }

// Draws and reweights, with weights up to `most`.
fn reweight<T: Owned>(size: Int, most: Int, item: fn(Int) -> T, value: fn(T) -> Int) -> Int {
  var items = Urn<T>.new(), rng = random.new(size), checksum = 0
  handles = List.filled_by(size, number => items.add(item(number), rng.between(1, most)))
  for _ in 0..1_000_000 {
    checksum += value(items.draw(rng.below(items.total())).item)
    items.set_weight(handles[rng.below(size)], rng.between(1, most))
  }

  checksum
}

fn tiny_urns() -> Int {
  var rng = random.new(1), checksum = 0
  for _ in 0..500_000 {
    var numbers = Urn<Int>.new()
    for number in 0..3 { _ = numbers.add(number, 1 + number) }
    checksum += numbers.draw_and_remove(rng.below(numbers.total())).item
  }

  checksum
}

// Each item that's drawn is replaced, so slots are reused all the time.
fn turnover(size: Int) -> Int {
  var numbers = Urn<Int>.new(), rng = random.new(size), checksum = 0
  for number in 0..size { _ = numbers.add(number, rng.between(1, 100)) }
  for number in 0..1_000_000 {
    checksum += numbers.draw_and_remove(rng.below(numbers.total())).item
    _ = numbers.add(number, rng.between(1, 100))
  }

  checksum
}

fn report(name: Str, job: fn() -> Int fails urn.Refusal) {
  start = Clock.monotonic()
  checksum = job()
  Log.line("{name} took {(Clock.monotonic() - start).ms()} ms")
  Console.print("{name}: checksum {checksum}")
}

fn main() {
  report("many tiny urns", tiny_urns)
  report("3 items", () => reweight(3, 100, n => n, n => n))
  for size in [3, 1000, 1_000_000] {
    report("{size} huge weights", () => reweight(size, 1 << 40, n => n, n => n))
  }

  report("large items", () => reweight(100_000, 100, n => [n; 64], item => item[0]))
  for size in [1000, 1_000_000] { report("turnover of {size}", () => turnover(size)) }
}
