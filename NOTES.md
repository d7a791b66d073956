# Notes

## Open questions
None.

## Rules that must always hold
1. A ticket draws the item that I'd reach by walking through the items that aren't aside and
   subtracting their weights. So an item that's aside wins no ticket, every other item wins exactly
   as many as it weighs, and the total is the sum of those weights.
2. A ticket that's out of range, a draw with no weight left and a change that would take all the
   weights together, aside or not, past 2^63 - 1 are refused. A refusal leaves my urn and its line
   as they were. Emptying, and putting back an item that's in my urn, are never refused.
3. Adding, reweighting, drawing, removing, setting aside or putting back one item leaves the others
   as they were. An item that I draw and remove is gone, with all of its weight.
4. Every call that gives me an item's handle gives one equal to the handle that I got when I added
   it. That never equals another item's from that urn, past or present, or reaches another item,
   even after I've removed the item or emptied the urn.
5. The same items, changes and tickets always give me the same draws, in a new urn or an emptied
   one. My items keep their order through every change, and a new one takes the slot that was freed
   last since the urn was made or emptied, or else goes at the end.
6. The line has exactly the items that are aside, once each, in the order that they were last set
   aside. Once all are back, every ticket draws what it would have if I'd added, reweighted and
   removed the same items, and set none aside.
7. Emptying gives me every item that was in the urn exactly once, with its handle and its own
   weight, in the order that they'd be listed if all were put back. It leaves none behind.
8. An item that I offer is either in the urn or back in my hands, unchanged, and never both. An
   offer is accepted or refused just as an add would be, for the same reason or with the same handle.
9. Drawing and reweighting take logarithmic time. So, on average, do setting one item aside, putting
   one back and asking about the line. Putting all back and listing the line take that for each
   waiting item. Emptying takes time in proportion to the most items that the urn has held since it
   was made or last emptied.
10. An emptied urn takes about as little memory as a new one, however large it was and however often
    I've emptied it.
11. Whatever the package's examples and tests show a user doing works in a separate program that
    imports it, and that program can be released. What the examples show can be released whether I
    add the urn from its folder or from a published copy, trusted or not.
