// Two uses of an urn: a shuffle that leans toward favourites, and a chemical simulation.
//
// The seed is fixed, so each run prints the same. For fresh draws, use `Random.below(urn.total())`.
import random
import urn { Urn }

// Without replacement: each song plays once, and those with more stars tend to come first.
fn shuffle(songs: [(Str, Int)], edit rng: random.Rng) -> List<Text> {
  var unplayed = Urn<Text>.new(), order = List<Text>()
  for (title, stars) in songs { _ = unplayed.add(title, stars) }
  while unplayed.total() > 0 {
    order.push(unplayed.draw_and_remove(rng.below(unplayed.total())).item)
  }

  order
}

// Two A molecules can bind into one B, and a B can split or decay.
type Reaction = bind | split | decay
data Flask { a: Int, b: Int }

// How likely a reaction is to come next. It's zero if the molecules that it needs have run out.
fn Flask.propensity(self, reaction: Reaction) -> Int {
  match reaction {
    :bind => @a * (@a - 1) / 2
    :split => 20 * @b
    :decay => 5 * @b
  }
}

fn Flask.react(edit self, reaction: Reaction) {
  self = match reaction {
    :bind => Flask { a: @a - 2, b: @b + 1 }
    :split => Flask { a: @a + 2, b: @b - 1 }
    :decay => Flask { a: @a, b: @b - 1 }
  }
}

// With replacement: the reactions stay in the urn, and their weights follow the flask.
fn simulate_flask(edit rng: random.Rng) {
  var flask = Flask { a: 100, b: 0 }, reactions = Urn<Reaction>.new(), count = 0
  handles = Reaction.all.map(reaction => reactions.add(reaction, flask.propensity(reaction)))
  while reactions.total() > 0 {
    if count % 100 == 0 {
      Console.print("  after {count} reactions: {flask.a} A, {flask.b} B")
    }

    flask.react(reactions.draw(rng.below(reactions.total())).item)
    for at, reaction in Reaction.all {
      reactions.set_weight(handles[at], flask.propensity(reaction))
    }

    count += 1
  }

  Console.print("  it stops after {count}: {flask.a} A, {flask.b} B")
}

fn main() {
  var rng = random.new(7)
  songs = [("Anthem", 10), ("Ballad", 4), ("Carol", 2), ("Dirge", 1), ("Earworm", 0)]
  Console.print("Three shuffles:")
  for _ in 0..3 { Console.print("  {shuffle(songs, edit rng).join(", ")}") }
  Console.print("A flask:")
  simulate_flask(edit rng)
}
