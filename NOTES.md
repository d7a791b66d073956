# Notes

## Open questions
- If an urn is copied, and then an item is added to each of the two, should their handles differ?
  Today they may be equal. I take "an urn and a later copy" to mean a copy that was made after the
  handle was given out. Two copies are the same value, so to tell their adds apart, `add` would need
  something from outside, such as random numbers, or copies would need a call that renames them.
  It matters for undo: after `saved = copy urn`, `a = urn.add("a", 1)`, `urn = saved` and
  `urn.add("b", 1)`, `urn.remove(a)` removes "b".
- Should a refused `add` hand its item back? Today it drops it, so one that can't be copied is lost
  unless the caller tests the weight against `total()` first. To hand it back, `add` would need a
  failure or a result of its own, in place of the `Refusal` that the other calls share.
- Does "items of any type" include borrows, such as `Str`, and `must finish` types? Today neither
  compiles. For the second, `add` would have to hand a refused item back, and the urn itself would
  have to be finished.

## Rules that must always hold
1. Of all the tickets below the total, an item wins exactly as many as it weighs, so an item that
   weighs zero is never drawn.
2. A ticket draws the item that I'd reach by walking through the items and subtracting their weights.
3. A ticket that's out of range, a draw with no weight left and a change that would overflow the
   total are refused, and a refusal leaves my urn as it was.
4. Adding, reweighting or drawing one item leaves the others as they were, and the total is always
   the sum of the weights.
5. An item that I draw without replacement is gone, with all of its weight, and its handle never
   reaches another item.
6. Drawing and reweighting take logarithmic time.
7. Every call that gives me an item's handle gives one equal to the handle that I got when I added
   it, and to no other item's from that urn, past or present.
8. Whatever the package's examples and tests show a user doing works in a separate program that
   imports it, and that program can be released.
9. My items keep their order through every change, and a new one takes the slot that was freed
   last, or else goes at the end. So the same calls and tickets always give me the same draws.

## Other rules
- Equal items that are added separately are separate entries, each with its own handle and weight.
