// The calls whose work test/work.sh counts.
import urn { Urn }

pub type Call = nothing | add | remove | draw | set_weight | draw_and_remove

// Makes 64 calls, spread over an urn that has heavy blocks, and reused and vacant slots.
pub fn make_calls(call: Call, size: Int) {
  var numbers = Urn<Int>.new()
  var handles = List.filled_by(size, n => numbers.add(n, (1 << 26) - Int(n % 64 != 0)))
  for n in 1..size by 4 { _ = numbers.remove(handles[n]) }
  for n in 0..size by 32 {
    removed = numbers.remove(handles[n]) else panic("only odd numbers have been removed")
    handles[n] = numbers.add(n, removed.weight)
  }

  for part in 0..64 {
    ticket = numbers.total() / 65 * (part + 1)
    handle = handles[size / 130 * (part + 1) * 2]
    weight = 1 << (part % 32)
    match call {
      :nothing => {}
      :add => _ = numbers.add(part, weight)
      :remove => _ = numbers.remove(handle)
      :draw => _ = numbers.draw(ticket)
      :set_weight => numbers.set_weight(handle, weight)
      :draw_and_remove => _ = numbers.draw_and_remove(ticket)
    }
  }
}

pub type LineCall =
  | nothing
  | set_aside
  | draw_and_set_aside
  | put_back
  | put_back_first
  | ask
  | set_weight
  | remove

// Makes 64 calls, spread over a line that has half of the urn's items.
pub fn make_line_calls(call: LineCall, size: Int) {
  var numbers = Urn<Int>.new()
  handles = List.filled_by(size, n => numbers.add(n, 1))
  for n in 0..size by 2 { numbers.set_aside(handles[n]) }

  // One more doubles the line's map. That's only cheap on average, so it counts with the setup.
  numbers.set_aside(handles[1])

  for part in 0..64 {
    ticket = numbers.total() / 65 * (part + 1)
    waiting = size / 130 * (part + 1) * 2
    handle = handles[waiting]
    match call {
      :nothing => {}
      :set_aside => numbers.set_aside(handles[waiting + part % 2])
      :draw_and_set_aside => numbers.draw_and_set_aside(ticket, _ => {})
      :put_back => numbers.put_back(handle)
      :put_back_first => _ = numbers.put_back_first()
      :ask => _ = (numbers.is_aside(handle), numbers.aside_count(), numbers.aside_total())
      :set_weight => numbers.set_weight(handle, part)
      :remove => _ = numbers.remove(handle)
    }
  }
}
