# Notes

## Open questions
None.

## Rules that must always hold
1. Of all the tickets below the total, an item that's aside wins none, and every other item wins
   exactly as many as it weighs, so an item that weighs zero is never drawn.
2. A ticket draws the item that I'd reach by walking through the items that aren't aside and
   subtracting their weights.
3. A ticket that's out of range, a draw with no weight left and a change that would take all the
   weights together, aside or not, past 2^63 - 1 are refused. A refusal leaves my urn and its line
   as they were.
4. Adding, reweighting, drawing, setting aside or putting back one item leaves the others as they
   were, and the total is always the sum of the weights of the items that aren't aside.
5. An item that I draw and remove is gone, with all of its weight, and its handle never reaches
   another item.
6. Drawing and reweighting take logarithmic time. So, on average, do setting one item aside, putting
   one back and asking about the line. Putting all back and listing the line take that for each
   waiting item.
7. Every call that gives me an item's handle gives one equal to the handle that I got when I added
   it, and to no other item's from that urn, past or present, even if I've emptied it in between.
8. Whatever the package's examples and tests show a user doing works in a separate program that
   imports it, and that program can be released. What the examples show can be released whether I
   add the urn from its folder or from a published copy, trusted or not.
9. My items keep their order through every change, and a new one takes the slot that was freed
   last since the urn was made or emptied, or else goes at the end. So the same calls and tickets
   always give me the same draws.
10. Putting back an item that's in my urn is never refused. Once all are back, every ticket draws
    what it would have if I'd added, reweighted and removed the same items, and set none aside.
11. The line has exactly the items that are aside, once each, in the order that they were last set
    aside.
12. Emptying is never refused. It gives me every item that was in the urn exactly once, with its
    handle and its own weight, in the order that they'd be listed if all were put back. It leaves
    none behind, and their handles never reach another item.
13. An emptied urn and a new one, given the same items, changes and tickets, draw the same items.
14. An emptied urn takes about as little memory as a new one, however large it was and however often
    I've emptied it. Emptying takes time in proportion to the most items that it has held since it
    was made or last emptied.
15. An item that I offer is either in the urn or back in my hands, unchanged, and never both. An
    offer is accepted or refused just as an add would be, for the same reason or with the same handle.

## Other rules
- Equal items that are added separately are separate entries, each with its own handle and weight.
- An urn that never sets anything aside pays next to nothing for the line, in time or in memory.
- If the function that I give `draw_and_set_aside` fails, the item isn't set aside.
