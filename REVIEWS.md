# Reviews

## 2027-01-07, at 2202dcd
I found no wrong draw, lost item, panic or slow call. There's one small bug, in releasing a program that uses the urn.

### Bug: a user's `claim never panics` is refused if the function reweights and then draws
Input: make a program with `stet new app tool empty`, add the package as README.md says, put this in src/main.stet, and run `stet release`.

```stet
import local/urn { Urn }
fn act(edit u: Urn<Text>, h: urn.Handle<Text>, n: Int) -> Int {
  claim never panics
  u.set_weight(h, n); u.draw(n).weight
}
fn main() {
  var u = Urn<Text>.new()
  for a in Env.args() {
    n = a.to_int() else panic("number")
    h = u.add("x", n)
    Console.print("{act(edit u, h, n)}")
  }
}
```

The right answer: it's released. Both calls are proved never to panic, and README.md gave a long search as the only cost of such a claim. Reweighting and then drawing is each step of the spec's chemical simulation.

What it did: after nearly four minutes with an empty cache, it printed `not proved: it may panic`, pointed to urn.stet:363 and fenwick.stet:126, and built no release. It did the same for an urn of records, with a warm cache. An `add` and then a `draw` is refused at those two lines too, besides the panic that README.md allows `add`.

The same claim is released around `set_weight`, `draw`, `draw_and_set_aside` or `empty` alone, and slow/never_panics.sh passes. The program above is also released with `must only panic explicitly` in place of the claim. Nothing panicked at run time. README.md now warns of this, so take that out once it's mended.

### For the owner to decide
README.md names each of these. I tried them, and they could hurt a user.
- **A handle can reach the wrong item, with no warning.** Add A to one urn and B to another. Removing A's handle from the second removes B. An old handle also finds the new item after `songs = Urn<Text>.new()`, though not after `songs.empty()`.
- **So can a handle from before an undo.** Copy an urn, add X, go back to the copy and add Y. The two handles are equal, and removing X's removes Y.
- **A refused `add` destroys an item that can't be copied.** With an item of weight 2^63 - 1 aside, `total()` is 0, and adding a prize of weight 1 is refused. The prize is then neither in the urn nor given back.
- **A program that says `must not panic` can't be released** if it calls `add` or `draw`.

### What I tried
All of it was in separate programs that import the package.
- Random runs of every kind of change against a plain list, in a built program. They filled urns with 0 to 1,048,577 items, around the sizes where a block or a level is added. Weights were zero, negative, tied, around 2^26 and at the total's limit. They emptied and refilled the urn, and checked earlier copies, old handles, and each item's first and last ticket.
- One slot reused 2.14 billion times, which takes it into the spare ids, and then three rounds of filling, reusing and emptying a million slots. None of the old handles that I kept found an item or was repeated.
- Sixteen types of item, including an empty record, optionals, NaN, one that can't be copied, one of a megabyte, and urns inside urns.
- Times with a thousand items and with four million: strided handles in the line, everything aside, a short line after a long one, edits, heavy weights and reused slots. Peak memory didn't grow over ten million emptyings.
- A function that fails in `draw_and_set_aside`, and changing the urn while a drawn item is still in use. The compiler refuses the unsafe forms, and the others aren't slow.
- slow/any_item.sh, which passes. I didn't run the gate.
