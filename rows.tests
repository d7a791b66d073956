test "each ticket falls in its own place, whichever places are empty" {
  for filled in 0..1 << row_size {
    var row = Row.zeros(), ticket: u64 = 0
    for place in 0..row_size {
      row.add(place, 2)
      if ((filled >> place) & 1) == 0 { row.add(place, -2) }
    }

    for place in 0..row_size {
      if ((filled >> place) & 1) == 0 { continue }
      expect row.find(ticket) == (place, 0) and row.find(ticket + 1) == (place, 1)
      ticket += 2
    }
  }
}
