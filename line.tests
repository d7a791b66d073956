// Each slot with its weight, from first to last.
fn Line.walk(self) -> List<(Int, Int)> { @slots().map(slot => (slot, @links[slot].weight)) }

test "a slot can leave from the front, the middle or the end, and join again" {
  var line = Line.new()
  for slot in 0..3 { line.push(slot, 10 + slot) }
  leaver = each(0..3)
  others = [(0, 10), (1, 11), (2, 12)].filter(pair => pair.0 != leaver)
  expect line.remove(leaver) == 10 + leaver
  expect line.walk() == others and not line.has(leaver)
  line.push(leaver, 0)
  expect line.walk() == others + [(leaver, 0)] and line.has(leaver)
}

test "the line agrees with a plain list" (steps: List<(u8, u8, Bool)>) {
  var line = Line.new(), plain = List<(Int, Int)>()
  for (pick, weight, leaves) in steps {
    slot = Int(pick) % 5
    match plain.find_where(pair => pair.0 == slot) {
      none => {
        line.push(slot, weight)
        plain.push((slot, weight))
      }
      some(at) if leaves => expect line.remove(slot) == plain.remove(at).1
      some(at) => {
        line.set_weight(slot, weight)
        plain[at].1 = weight
      }
    }

    expect line.walk() == plain and line.size() == plain.size
    expect line.total == plain.sum(pair => pair.1)
  }
}
