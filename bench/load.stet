// Times two whole jobs, as a program that imports the package would write them: chemical
// simulations and biased shuffles. Checksums go to standard output and times to standard error, so
// that two builds' answers can be compared.
import random
import urn { Urn }

const steps = 3_000_000

// A reaction's weight is up to a million, and one time in twenty it's zero.
fn propensity(edit rng: random.Rng) -> Int {
  if rng.below(20) == 0 { 0 } else { rng.between(1, 1_000_000) }
}

fn simulate_reactions(size: Int) -> Int {
  var reactions = Urn<Int>.new(), rng = random.new(size), checksum = 0
  handles = List.filled_by(size, number => reactions.add(number, propensity(edit rng)))
  for _ in 0..steps {
    drawn = reactions.draw(rng.below(reactions.total()))
    checksum = checksum *% 31 +% drawn.item
    handle = drawn.handle
    reactions.set_weight(handle, propensity(edit rng))
    for _ in 0..3 {
      reactions.set_weight(handles[rng.below(size)], propensity(edit rng))
    }
  }

  checksum
}

fn shuffle_songs(size: Int, rounds: Int) -> Int {
  var rng = random.new(size), checksum = 0
  for _ in 0..rounds {
    var songs = Urn<Text>.new()
    for number in 0..size { _ = songs.add("Song number {number}", rng.between(1, 5)) }
    while songs.total() > 0 {
      title = songs.draw_and_remove(rng.below(songs.total())).item
      checksum = checksum *% 31 +% Int(title[title.size - 1])
    }
  }

  checksum
}

fn report(name: Str, job: fn() -> Int fails urn.Refusal) {
  start = Clock.monotonic()
  checksum = job()
  Log.line("{name} took {(Clock.monotonic() - start).ms()} ms")
  Console.print("{name}: checksum {checksum}")
}

fn main() {
  for size in [1000, 100_000, 1_000_000] {
    report("{size} reactions", () => simulate_reactions(size))
  }

  report("10000 songs", () => shuffle_songs(10_000, rounds: 200))
  report("1000000 songs", () => shuffle_songs(1_000_000, rounds: 2))
}
