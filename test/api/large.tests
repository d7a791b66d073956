// Compares the urn with a plain list, when it has a deep tree, heavy blocks and reused slots all at
// once. The model in model.tests is too slow for that, since it's copied at every change.
import random
import urn { Handle, Urn }
import ./helpers { most }

// A weight of this or more makes its block of 32 heavy.
const heavy = 1 << 26

// With more slots than this, the tree has a fourth level, and a draw prefetches.
const deep = 16_384

data Ball { handle: Handle<Int>, number: Int, weight: Int }

// `places` is the plain list, and `gone` has the handles of the items that have left it.
type Run {
  rng: random.Rng,
  real: Urn<Int> = Urn.new(),
  places: List<Ball?> = [],
  freed: List<Int> = [],
  gone: List<Handle<Int>> = [],
  added: Int = 0,
  total: Int = 0,
}

// Heavy weights are rare enough to leave many blocks light.
fn Run.any_weight(edit self) -> Int {
  weight = match @rng.below(200) {
    0 => heavy
    1 => heavy + @rng.below(1 << 40)
    2..=9 => heavy - 1
    else => @rng.below(4)
  }

  min(weight, most - @total)
}

fn Run.any_place(edit self) -> Int {
  loop {
    at = @rng.below(@places.size)
    if @places[at] is not none { return at }
  }
}

fn Run.ball_at(self, at: Int) -> Ball { @places[at] else panic("the place holds a ball") }

fn Run.add(edit self) {
  weight = @any_weight()
  ball = Ball { handle: @real.add(@added, weight), number: @added, weight }
  if @freed.pop() is some(at) { @places[at] = ball } else { @places.push(ball) }
  @added += 1
  @total += weight
}

fn Run.set_weight(edit self, at: Int, weight: Int) {
  ball = @ball_at(at)
  @real.set_weight(ball.handle, weight)
  @places[at] = Ball { ..ball, weight }
  @total += weight - ball.weight
}

fn Run.expect_removed(edit self, at: Int, removed: urn.Removed<Int>) {
  ball = @ball_at(at)
  expect Ball { handle: removed.handle, number: removed.item, weight: removed.weight } == ball
  @places[at] = none
  @freed.push(at)
  @gone.push(ball.handle)
  @total -= ball.weight
}

fn Run.remove(edit self, at: Int) {
  @expect_removed(at, @real.remove(@ball_at(at).handle) else panic("the item is in the urn"))
}

fn Run.empty(edit self) {
  balls = @places.take().filter_map(place => place)
  expect @real.empty().map(it => Ball { handle: it.handle, number: it.item, weight: it.weight })
    == balls
  @gone.extend(balls.map(ball => ball.handle))
  @freed.clear()
  @total = 0
}

fn Run.walk(self, ticket: Int) -> Int {
  var left = ticket
  for at, ball in @places {
    left -= ball?.weight else 0
    if left < 0 { return at }
  }

  panic("the ticket is below the total")
}

// A uniform ticket would nearly always draw a heavy item, so this takes one beside a random place.
fn Run.draw_and_remove(edit self) {
  edge = @places[..@any_place()].sum(ball => ball?.weight else 0)
  ticket = (edge - @rng.below(2)).clamp(0, @total - 1)
  @expect_removed(@walk(ticket), @real.draw_and_remove(ticket))
}

// Each round adds and removes some items, and reweights one. Fewer draws follow, since each
// walks the list.
fn Run.churn(edit self, rounds: Int, adds: Int, removes: Int) {
  for _ in 0..rounds {
    for _ in 0..adds { @add() }
    for _ in 0..removes { @remove(@any_place()) }
    @set_weight(@any_place(), @any_weight())
  }

  for _ in 0..100 { @draw_and_remove() }
  @expect_same()
}

fn ball_of(entry: urn.Entry<Int>) -> Ball {
  Ball { handle: entry.handle, number: entry.item, weight: entry.weight }
}

fn Run.expect_same(self) {
  balls = @places.filter_map(place => place)
  expect @real.entries().map(entry => ball_of(entry)) == balls and @real.size() == balls.size
  expect not @gone.any(handle => @real.has(handle))

  // The first and last ticket of each item.
  var start = 0
  for ball in balls {
    expect @real.get(ball.handle) == ball.number and @real.weight(ball.handle) == ball.weight
    if ball.weight == 0 { continue }
    expect ball_of(@real.draw(start)) == ball
    start += ball.weight
    expect ball_of(@real.draw(start - 1)) == ball
  }

  expect @real.total() == start
  expect @real.draw(start) fails :ticket_out_of_range
}

test "a deep urn with heavy blocks and reused slots agrees with a plain list" (seed: Int) {
  set_time_limit(120s)
  var run = Run { rng: random.new(seed) }

  // Each level is added above blocks that are already heavy, and slots that have been reused.
  run.churn(rounds: 3500, adds: 8, removes: 3)
  expect run.real.size() > deep and run.added - run.places.size > 10_000
  heavy_blocks =
    run.places.chunks(32).filter(block => block.any(ball => (ball?.weight else 0) >= heavy)).size
  expect 50 < heavy_blocks < 300

  // Nine slots in ten are freed, and then filled again.
  run.churn(rounds: 2000, adds: 0, removes: 8)
  expect run.real.size() < deep / 10
  run.churn(rounds: 2000, adds: 9, removes: 1)
  expect run.real.size() > deep

  // One item takes all the room that's left.
  at = run.any_place()
  run.set_weight(at, most - (run.total - run.ball_at(at).weight))
  expect run.real.add(-1, 1) fails :total_overflow
  expect run.real.set_weight(
    run.ball_at(at).handle,
    run.ball_at(at).weight + 1,
  ) fails :total_overflow
  expect run.real.set_weight(run.gone[0], 1) fails :no_such_item
  run.expect_same()
  run.churn(rounds: 500, adds: 2, removes: 1)

  // It's emptied with some slots vacant, and starts again.
  run.empty()
  run.churn(rounds: 200, adds: 4, removes: 1)
}
