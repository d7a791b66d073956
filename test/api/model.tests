// Compares the urn with a plain list that's walked from the start.
import random
import urn { Handle, Refusal, Urn }
import ./helpers { most }

// Items are numbered as they're added, and a number is never used again.
data Ball { number: Int, weight: Int }

// `line` has the numbers of the items that are aside, which stay in `places`.
type Model { places: List<Ball?> = [], freed: List<Int> = [], line: List<Int> = [] }

fn Model.balls(self) -> List<Ball> { @places.filter_map(place => place) }

fn Model.in_play(self) -> List<Ball> { @balls().filter(ball => not @line.has(ball.number)) }

fn Model.waiting(self) -> List<Ball> {
  @line.flat_map(number => @balls().filter(ball => ball.number == number))
}

fn total_of(balls: [Ball]) -> i128 {
  var total: i128 = 0
  for ball in balls { total += ball.weight }
  total
}

fn Model.place_of(self, number: Int) -> Int? { @places.find_where(ball => ball?.number == number) }

// The model makes a change on a copy, and keeps it only if the outcome is allowed.
fn Model.keep(edit self, take changed: Model) fails Refusal {
  if changed.balls().any(ball => ball.weight < 0) { fail :negative_weight }
  if total_of(changed.balls()) > most { fail :total_overflow }
  self = changed
}

fn Model.add(edit self, ball: Ball) fails Refusal {
  var changed = self
  if changed.freed.pop() is some(at) {
    changed.places[at] = ball
  } else {
    changed.places.push(ball)
  }

  @keep(changed)
}

fn Model.set_weight(edit self, number: Int, weight: Int) fails Refusal {
  at = @place_of(number) else fail :no_such_item
  var changed = self
  changed.places[at] = Ball { number, weight }
  @keep(changed)
}

fn Model.remove(edit self, number: Int) -> Ball? {
  at = try @place_of(number)
  @freed.push(at)
  @line.retain(other => other != number)
  @places[at].take()
}

fn Model.put_back(edit self, number: Int) fails Refusal {
  if @place_of(number) is none { fail :no_such_item }
  @line.retain(other => other != number)
}

fn Model.set_aside(edit self, number: Int) fails Refusal {
  @put_back(number)
  @line.push(number)
}

fn Model.empty(edit self) -> List<Ball> { replace(edit self, Model {}).balls() }

fn Model.draw(self, ticket: Int) -> Ball fails Refusal {
  if @in_play().all(ball => ball.weight == 0) { fail :no_weight_left }
  var left = ticket
  for ball in @in_play() {
    if 0 <= left < ball.weight { return ball }
    if left >= 0 { left -= ball.weight }
  }

  fail :ticket_out_of_range
}

// A number that's given in terms of the total, so that steps often land on a limit or next to it.
type Amount = small(u8) | exactly(Int) | near_total(Nudge) | near_room(Nudge)
type Nudge = Int where -2 <= it <= 2

fn Amount.value(self, total: Int, room: Int) -> Int {
  match self {
    :small(n) => Int(n) % 8
    :exactly(n) => n
    :near_total(nudge) => total.saturating_add(nudge)
    :near_room(nudge) => room.saturating_add(nudge)
  }
}

// A u16 picks one of the handles that have been returned, whether or not it's still in use.
type Step =
  | add(Amount)
  | offer(Amount)
  | set_weight(u16, Amount)
  | remove(u16)
  | draw(Amount)
  | draw_and_remove(Amount)
  | draw_and_set_aside(Amount)
  | set_aside(u16)
  | put_back(u16)
  | put_back_first
  | put_all_back
  | empty

// What becomes of an item that's drawn.
type Fate = stays | removed | set_aside

// `handles` has each item's handle, by its number.
type Pair { real: Urn<Int> = Urn.new(), model: Model = Model {}, handles: List<Handle<Int>> = [] }

fn refusal_of(call: fn() fails Refusal) -> Refusal? {
  call() catch refusal { return refusal }
  none
}

type Parts = (Handle<Int>, Int, Int)

fn parts_of(entry: urn.Entry<Int>) -> Parts { (entry.handle, entry.item, entry.weight) }

fn Pair.parts_for(self, ball: Ball) -> Parts { (@handles[ball.number], ball.number, ball.weight) }

fn Pair.add(edit self, weight: Int) {
  number = @handles.size
  expected = refusal_of(() => @model.add(Ball { number, weight }))
  actual = refusal_of(() => {
    handle = @real.add(number, weight)
    expect not @handles.has(handle)
    @handles.push(handle)
  })

  expect actual == expected
}

fn Pair.offer(edit self, weight: Int) {
  number = @handles.size
  expected = refusal_of(() => @model.add(Ball { number, weight }))
  var twin = copy @real
  match @real.offer(number, weight) {
    :added(handle) => {
      expect expected is none and handle == twin.add(number, weight) and not @handles.has(handle)
      @handles.push(handle)
    }
    :refused(item, refusal) => expect item == number and expected == refusal
  }
}

fn Pair.draw(edit self, ticket: Int, fate: Fate) {
  ball = @model.draw(ticket) catch expected {
    expect refusal_of(() => { _ = @real.draw(ticket) }) == expected
    expect refusal_of(() => { _ = @real.draw_and_remove(ticket) }) == expected
    expect refusal_of(() => @real.draw_and_set_aside(ticket, _ => { expect false })) == expected
    return
  }

  expected = @parts_for(ball)
  match fate {
    :stays => expect parts_of(@real.draw(ticket)) == expected
    :removed => {
      _ = @model.remove(ball.number)
      drawn = @real.draw_and_remove(ticket)
      expect (drawn.handle, drawn.item, drawn.weight) == expected
    }
    :set_aside => {
      @model.set_aside(ball.number)
      expect @real.draw_and_set_aside(ticket, parts_of) == expected
    }
  }
}

fn Pair.set_weight(edit self, number: Int, weight: Int) {
  expected = refusal_of(() => @model.set_weight(number, weight))
  expect refusal_of(() => @real.set_weight(@handles[number], weight)) == expected
}

fn Pair.remove(edit self, number: Int) {
  removed = @real.remove(@handles[number])
  expect removed.map(it => Ball { number: it.item, weight: it.weight }) == @model.remove(number)
}

fn Pair.set_aside(edit self, number: Int) {
  expected = refusal_of(() => @model.set_aside(number))
  expect refusal_of(() => @real.set_aside(@handles[number])) == expected
}

fn Pair.put_back(edit self, number: Int) {
  expected = refusal_of(() => @model.put_back(number))
  expect refusal_of(() => @real.put_back(@handles[number])) == expected
}

// The number of the item that a step picks, or none if no item has been added yet.
fn Pair.picked(self, pick: u16) -> Int? {
  if @handles.is_empty() { none } else { Int(pick) % @handles.size }
}

fn Pair.take_step(edit self, step: Step) {
  total = @real.total()
  room = Int(most - total_of(@model.balls()))
  match step {
    :add(weight) => @add(weight.value(total, room))
    :offer(weight) => @offer(weight.value(total, room))
    :set_weight(pick, weight) => @set_weight(@picked(pick) else return, weight.value(total, room))
    :remove(pick) => @remove(@picked(pick) else return)
    :draw(ticket) => @draw(ticket.value(total, room), :stays)
    :draw_and_remove(ticket) => @draw(ticket.value(total, room), :removed)
    :draw_and_set_aside(ticket) => @draw(ticket.value(total, room), :set_aside)
    :set_aside(pick) => @set_aside(@picked(pick) else return)
    :put_back(pick) => @put_back(@picked(pick) else return)
    :put_back_first => {
      expected = if @model.line.is_empty() { none } else { some(@handles[@model.line.remove(0)]) }
      expect @real.put_back_first() == expected
    }
    :put_all_back => {
      @model.line.clear()
      @real.put_all_back()
    }
    :empty => {
      expected = @model.empty().map(ball => @parts_for(ball))
      expect @real.empty().map(it => (it.handle, it.item, it.weight)) == expected
    }
  }
}

fn Pair.expect_same(self) {
  (balls, in_play, waiting) = (@model.balls(), @model.in_play(), @model.waiting())
  expect @real.total() == total_of(in_play) and @real.size() == balls.size
  expect @real.aside_total() == total_of(waiting) and @real.aside_count() == waiting.size
  expect @real.entries().map(parts_of) == in_play.map(ball => @parts_for(ball))
  expect @real.aside_entries().map(parts_of) == waiting.map(ball => @parts_for(ball))
  for number, handle in @handles {
    ball = balls.first_where(ball => ball.number == number)
    expect @real.get(handle) == ball?.number and @real.weight(handle) == ball?.weight
    expect @real.has(handle) == (ball is not none)
    expect @real.is_aside(handle) == @model.line.has(number)
  }

  // The first and last ticket of each item.
  var start = 0
  for ball in in_play {
    if ball.weight == 0 { continue }
    expect @real.draw(start).item == ball.number
    start += ball.weight
    expect @real.draw(start - 1).item == ball.number
  }
}

test "the urn agrees with a plain list after every step" (steps: List<Step>) {
  var pair = Pair {}
  for step in steps {
    pair.take_step(step)
    pair.expect_same()
  }
}

// Generated lists of steps are short, so the runs below choose their own. A mix says how often they
// take each kind of step, compared with the others.
type Mix {
  add: Size,
  set_weight: Size = 1,
  remove: Size = 1,
  draw_and_remove: Size = 1,
  draw_and_set_aside: Size = 0,
  put_back: Size = 0,
  put_back_first: Size = 0,
  set_aside: Size = 0,

  // One weight in this many is large enough to make its block heavy.
  heavy_one_in: Int? = none,
}

fn Pair.take_random_steps(edit self, count: Int, mix: Mix, edit rng: random.Rng) {
  for _ in 0..count {
    is_heavy = mix.heavy_one_in is some(rarity) and rng.below(rarity) == 0
    weight = Amount.exactly(if is_heavy { 1 << 40 } else { rng.below(6) })
    pick = u16(rng.below(1 << 16))
    ticket = Amount.exactly(rng.below(@real.total() + 1))
    steps = List.filled(mix.add, Step.add(weight))
      + List.filled(mix.set_weight, Step.set_weight(pick, weight))
      + List.filled(mix.remove, Step.remove(pick))
      + List.filled(mix.draw_and_remove, Step.draw_and_remove(ticket))
      + List.filled(mix.draw_and_set_aside, Step.draw_and_set_aside(ticket))
      + List.filled(mix.put_back, Step.put_back(pick))
      + List.filled(mix.put_back_first, Step.put_back_first)
      + List.filled(mix.set_aside, Step.set_aside(pick))
    @take_step(steps[rng.below(steps.size)])
  }
}

test "after a long run, each item wins exactly as many tickets as it weighs" {
  var pair = Pair {}, rng = random.new(each(1, 2))
  pair.take_random_steps(1500, Mix { add: 4, set_weight: 2 }, edit rng)
  pair.expect_same()
  expect pair.real.size() > 256
  var wins = List.filled(pair.handles.size, 0)
  for ticket in 0..pair.real.total() { wins[pair.real.draw(ticket).item] += 1 }
  for ball in pair.model.balls() { expect wins[ball.number] == ball.weight }
}

test "a long line agrees with a plain list, while its items are reweighted and removed" {
  var pair = Pair {}, rng = random.new(each(1, 2))
  mix = Mix {
    add: 5,
    draw_and_set_aside: 1,
    put_back: 1,
    put_back_first: 1,
    set_aside: 3,
    heavy_one_in: 100,
  }

  for _ in 0..15 {
    pair.take_random_steps(100, mix, edit rng)
    pair.expect_same()
  }

  expect pair.real.size() > 256 and pair.real.aside_count() > 64
  pair.take_step(:put_all_back)
  pair.expect_same()
}

test "an urn that's emptied again and again agrees with a new list each time" (seed: Int) {
  var pair = Pair {}, rng = random.new(seed)
  mix = Mix { add: 6, draw_and_set_aside: 1, heavy_one_in: 50 }
  for _ in 0..6 {
    count = rng.below(120)
    pair.take_random_steps(count, mix, edit rng)
    pair.expect_same()
    pair.take_step(:empty)
    pair.expect_same()
  }
}
