test "a shuffle plays each song once, apart from those with no stars" (seed: Int) {
  var rng = random.new(seed)
  expect shuffle([("a", 9), ("b", 0), ("c", 1), ("d", 3)], edit rng).sorted() == ["a", "c", "d"]
}

test "a reaction can come next exactly when its molecules are there" {
  flask = Flask { a: each(0..4), b: each(0..3) }
  reaction = each(Reaction.all)
  var after = copy flask
  after.react(reaction)
  expect (flask.propensity(reaction) > 0) == (after.a >= 0 and after.b >= 0)
}

test "the demo runs to its end" { expect main() == 0 }
