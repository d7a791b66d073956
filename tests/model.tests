// Compares the urn with a plain list that's walked from the start.
import random
import urn { Handle, Refusal, Urn }

const most = Int.max_value()

// Items are numbered as they're added, and a number is never used again.
data Ball { number: Int, weight: Int }

type Model { places: List<Ball?> = [], freed: List<Int> = [] }

fn Model.balls(self) -> List<Ball> { @places.filter_map(place => place) }

fn Model.total(self) -> i128 {
  var total: i128 = 0
  for ball in @balls() { total += ball.weight }
  total
}

fn Model.place_of(self, number: Int) -> Int? { @places.find_where(ball => ball?.number == number) }

// The model makes a change on a copy, and keeps it only if the outcome is allowed.
fn Model.keep(edit self, take changed: Model) fails Refusal {
  if changed.balls().any(ball => ball.weight < 0) { fail :negative_weight }
  if changed.total() > most { fail :total_overflow }
  self = changed
}

fn Model.add(edit self, ball: Ball) fails Refusal {
  var changed = self
  if changed.freed.pop() is some(at) {
    changed.places[at] = ball
  } else {
    changed.places.push(ball)
  }

  @keep(changed)
}

fn Model.set_weight(edit self, number: Int, weight: Int) fails Refusal {
  at = @place_of(number) else fail :no_such_item
  var changed = self
  changed.places[at] = Ball { number, weight }
  @keep(changed)
}

fn Model.remove(edit self, number: Int) -> Ball? {
  at = try @place_of(number)
  @freed.push(at)
  @places[at].take()
}

fn Model.draw(self, ticket: Int) -> Ball fails Refusal {
  if @balls().all(ball => ball.weight == 0) { fail :no_weight_left }
  var left = ticket
  for ball in @balls() {
    if 0 <= left < ball.weight { return ball }
    if left >= 0 { left -= ball.weight }
  }

  fail :ticket_out_of_range
}

// A number that's given in terms of the total, so that steps often land on a limit or next to it.
type Amount = small(u8) | exactly(Int) | near_total(Nudge) | near_room(Nudge)
type Nudge = Int where -2 <= it <= 2

fn Amount.value(self, total: Int) -> Int {
  match self {
    :small(n) => Int(n) % 8
    :exactly(n) => n
    :near_total(nudge) => total.saturating_add(nudge)
    :near_room(nudge) => (most - total).saturating_add(nudge)
  }
}

// A u16 picks one of the handles that have been returned, whether or not it's still in use.
type Step =
  | add(Amount)
  | set_weight(u16, Amount)
  | remove(u16)
  | draw(Amount)
  | draw_and_remove(Amount)

// `handles` has each item's handle, by its number.
type Pair { real: Urn<Int> = Urn.new(), model: Model = Model {}, handles: List<Handle<Int>> = [] }

fn refusal_of(call: fn() fails Refusal) -> Refusal? {
  call() catch refusal { return refusal }
  none
}

fn Pair.add(edit self, weight: Int) {
  number = @handles.size
  expected = refusal_of(() => @model.add(Ball { number, weight }))
  actual = refusal_of(() => {
    handle = @real.add(number, weight)
    expect not @handles.has(handle)
    @handles.push(handle)
  })

  expect actual == expected
}

fn Pair.draw(edit self, ticket: Int, removes: Bool) {
  ball = @model.draw(ticket) catch expected {
    expect refusal_of(() => { _ = @real.draw(ticket) }) == expected
    expect refusal_of(() => { _ = @real.draw_and_remove(ticket) }) == expected
    return
  }

  expected = (@handles[ball.number], ball.number, ball.weight)
  if removes {
    _ = @model.remove(ball.number)
    drawn = @real.draw_and_remove(ticket)
    expect (drawn.handle, drawn.item, drawn.weight) == expected
  } else {
    drawn = @real.draw(ticket)
    expect drawn.handle == expected.0 and drawn.item == expected.1 and drawn.weight == expected.2
  }
}

fn Pair.take_step(edit self, step: Step) {
  total = @real.total()
  match step {
    :add(weight) => @add(weight.value(total))
    :set_weight(pick, amount) => if not @handles.is_empty() {
      number = Int(pick) % @handles.size
      weight = amount.value(total)
      expected = refusal_of(() => @model.set_weight(number, weight))
      expect refusal_of(() => @real.set_weight(@handles[number], weight)) == expected
    }
    :remove(pick) => if not @handles.is_empty() {
      number = Int(pick) % @handles.size
      removed = @real.remove(@handles[number])
      expect removed.map(it => Ball { number: it.item, weight: it.weight }) == @model.remove(number)
    }
    :draw(ticket) => @draw(ticket.value(total), removes: false)
    :draw_and_remove(ticket) => @draw(ticket.value(total), removes: true)
  }
}

fn Pair.expect_same(self) {
  balls = @model.balls()
  expect @real.total() == @model.total() and @real.size() == balls.size
  expect @real.entries().map(entry => Ball { number: entry.item, weight: entry.weight }) == balls
  expect @real.entries().map(entry => entry.handle) == balls.map(ball => @handles[ball.number])
  for number, handle in @handles {
    ball = balls.first_where(ball => ball.number == number)
    expect @real.get(handle) == ball?.number and @real.weight(handle) == ball?.weight
    expect @real.has(handle) == (ball is not none)
  }

  // The first and last ticket of each item.
  var start = 0
  for ball in balls {
    if ball.weight == 0 { continue }
    expect @real.draw(start).item == ball.number
    start += ball.weight
    expect @real.draw(start - 1).item == ball.number
  }
}

test "the urn agrees with a plain list after every step" (steps: List<Step>) {
  var pair = Pair {}
  for step in steps {
    pair.take_step(step)
    pair.expect_same()
  }
}

// Generated lists of steps are short, so this run builds a deeper tree.
test "after a long run, each item wins exactly as many tickets as it weighs" {
  var pair = Pair {}, rng = random.new(each(1, 2))
  for _ in 0..1500 {
    weight = Amount.exactly(rng.below(6))
    pick = u16(rng.below(1 << 16))
    pair.take_step(match rng.below(8) {
      0..=3 => :add(weight)
      4 | 5 => :set_weight(pick, weight)
      6 => :remove(pick)
      else => :draw_and_remove(:exactly(rng.below(pair.real.total() + 1)))
    })
  }

  pair.expect_same()
  expect pair.real.size() > 256
  var wins = List.filled(pair.handles.size, 0)
  for ticket in 0..pair.real.total() { wins[pair.real.draw(ticket).item] += 1 }
  for ball in pair.model.balls() { expect wins[ball.number] == ball.weight }
}
