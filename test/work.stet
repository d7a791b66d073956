// The calls whose work test/work.sh counts.
import urn { Urn }

pub type Call = nothing | add | remove | draw | set_weight | draw_and_remove

// Makes 64 calls, spread over an urn that has heavy blocks, and reused and vacant slots.
pub fn make_calls(call: Call, size: Int) {
  var numbers = Urn<Int>.new()
  var handles = List.filled_by(size, n => numbers.add(n, (1 << 26) - Int(n % 64 != 0)))
  for n in 1..size by 4 { _ = numbers.remove(handles[n]) }
  for n in 0..size by 32 {
    removed = numbers.remove(handles[n]) else panic("only odd numbers have been removed")
    handles[n] = numbers.add(n, removed.weight)
  }

  for part in 0..64 {
    ticket = numbers.total() / 65 * (part + 1)
    handle = handles[size / 130 * (part + 1) * 2]
    weight = 1 << (part % 32)
    match call {
      :nothing => {}
      :add => _ = numbers.add(part, weight)
      :remove => _ = numbers.remove(handle)
      :draw => _ = numbers.draw(ticket)
      :set_weight => numbers.set_weight(handle, weight)
      :draw_and_remove => _ = numbers.draw_and_remove(ticket)
    }
  }
}
