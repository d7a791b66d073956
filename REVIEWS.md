# Reviews
Both bugs below have since been mended, and the points for the owner are settled. README.md gives the limits that remain.

## 2027-01-07, at 7fa48df
The code is as it was in the review below, so I looked elsewhere: at other kinds of build, other kinds of program, and a published copy. I found no wrong draw, lost item or slow call, and no panic in the urn. There's one more small bug in releasing a program, and the bug below is still open.

### Bug: a program that trusts the published urn can't release the README's examples
Input: publish the package to a folder, add it from there, and mark it `trusted`.

```sh
stet publish "$scratch/host" urn 1.0    # in a clone of this project; it takes several minutes
stet new "$scratch/app" tool empty && cd "$scratch/app"
echo "source author $scratch/host" >> package.stet
stet add "$scratch/host" author/urn
sed -i 's|^package author/urn .*|& trusted|' package.stet
```

Put either of README.md's examples in src/main.stet, with `import author/urn { Urn }`, and run `stet release`.

The right answer: it's released. Rule 8 in NOTES.md says so of any program that imports the package and does what the examples show. Publishing says "Programs that trust urn will assume its claims", which is the line that slow/any_item.sh checks for. These programs have no claims of their own.

What it did: it built no release, with an empty cache or a warm one.
- The first example: `2 claims aren't proved (deps/author.urn/blocks.stet:80, deps/author.urn/ids.stet:83)`, and `Urn.add` "isn't proved to meet the condition on urn.stet:71".
- The second: `2 claims aren't proved (deps/author.urn/blocks.stet:80, deps/author.urn/urn.stet:598)`, and "it rests on something that a package has `assumed`".

It takes both publishing and `trusted`. Both examples are released from the published copy without that word, and from a folder that's added as README.md says, even with it. `stet build` works, and the first example then runs. I didn't find out whether the package or the toolchain is at fault.

Trusting the published copy is no way round the bug below, either. That program is refused there too, even without its claim.

### For the owner to decide
The four points in the review below still stand, and there's one more.
- **A seeded player panics where README.md says that the draw is refused.** Take the README's player, with twenty songs, and `rng.below` in place of `Random.below`, as "Tickets" suggests. At the 21st draw, the program stops with "The call doesn't meet the function's `require` clause", since `rng.below(0)` panics before the urn is called. `Random.below(0)` returns 0. So a seeded program has to test `total() > 0` first, and README.md doesn't say so.

### What I tried
All of it was in separate programs that import the package.
- One random run of 522,352 steps against a plain list, with every kind of change, up to 16,500 items, and weights around 2^26, 2^31, 2^32 and the limit, and totals past 2^53. It passed, with the same draws, as a plain build, `--dev`, `--min`, `--no-avx512`, JavaScript, Wasm and a release, and from the published copy. Half of it ran under valgrind, with no report. It builds for aarch64, which I couldn't run.
- Times for each kind of change with 1,000 to 500,000 items, natively, with `--dev` and `--debug`, and in JavaScript and Wasm. None grew out of line. Nor did a `Set` of two million handles from reused slots.
- A player that ran for 100 million steps while its songs were replaced, at the same peak memory throughout. Thirty emptied urns of half a million Texts, each given one item back, peaked 7% above one.
- Items with a cleanup, which ran exactly once each, through removal, a refused `add`, emptying and a panic in `use`. An urn as a constant, a type that holds an urn of itself, items that hold handles, calls nested in each other's arguments, and fifty tasks sharing one urn.
- Releases of a web page, of a package built on the urn (also for Python and Wasm), of a program that imports both, and of a user's own claims about totals and about ending. All passed, as did `stet prove deps`. A first release of the README's first example takes about a minute.
- The compiler refuses to make an urn or a handle `Json`, to print a handle, and a `use` that reads the urn. The spec asks for none of those.
- I didn't run the gate. `stet release --verify` couldn't verify, since its extra tool isn't installed.

## 2027-01-07, at 2202dcd
I found no wrong draw, lost item, panic or slow call. There's one small bug, in releasing a program that uses the urn.

### Bug: a user's `claim never panics` is refused if the function reweights and then draws
Input: make a program with `stet new app tool empty`, add the package as README.md says, put this in src/main.stet, and run `stet release`.

```stet
import local/urn { Urn }
fn act(edit u: Urn<Text>, h: urn.Handle<Text>, n: Int) -> Int {
  claim never panics
  u.set_weight(h, n); u.draw(n).weight
}
fn main() {
  var u = Urn<Text>.new()
  for a in Env.args() {
    n = a.to_int() else panic("number")
    h = u.add("x", n)
    Console.print("{act(edit u, h, n)}")
  }
}
```

The right answer: it's released. Both calls are proved never to panic, and README.md gave a long search as the only cost of such a claim. Reweighting and then drawing is each step of the spec's chemical simulation.

What it did: after nearly four minutes with an empty cache, it printed `not proved: it may panic`, pointed to urn.stet:363 and fenwick.stet:126, and built no release. It did the same for an urn of records, with a warm cache. An `add` and then a `draw` is refused at those two lines too, besides the panic that README.md allows `add`.

The same claim is released around `set_weight`, `draw`, `draw_and_set_aside` or `empty` alone, and slow/never_panics.sh passes. The program above is also released with `must only panic explicitly` in place of the claim. Nothing panicked at run time. README.md now warns of this, so take that out once it's mended.

### For the owner to decide
README.md names each of these. I tried them, and they could hurt a user.
- **A handle can reach the wrong item, with no warning.** Add A to one urn and B to another. Removing A's handle from the second removes B. An old handle also finds the new item after `songs = Urn<Text>.new()`, though not after `songs.empty()`.
- **So can a handle from before an undo.** Copy an urn, add X, go back to the copy and add Y. The two handles are equal, and removing X's removes Y.
- **A refused `add` destroys an item that can't be copied.** With an item of weight 2^63 - 1 aside, `total()` is 0, and adding a prize of weight 1 is refused. The prize is then neither in the urn nor given back.
- **A program that says `must not panic` can't be released** if it calls `add` or `draw`.

### What I tried
All of it was in separate programs that import the package.
- Random runs of every kind of change against a plain list, in a built program. They filled urns with 0 to 1,048,577 items, around the sizes where a block or a level is added. Weights were zero, negative, tied, around 2^26 and at the total's limit. They emptied and refilled the urn, and checked earlier copies, old handles, and each item's first and last ticket.
- One slot reused 2.14 billion times, which takes it into the spare ids, and then three rounds of filling, reusing and emptying a million slots. None of the old handles that I kept found an item or was repeated.
- Sixteen types of item, including an empty record, optionals, NaN, one that can't be copied, one of a megabyte, and urns inside urns.
- Times with a thousand items and with four million: strided handles in the line, everything aside, a short line after a long one, edits, heavy weights and reused slots. Peak memory didn't grow over ten million emptyings.
- A function that fails in `draw_and_set_aside`, and changing the urn while a drawn item is still in use. The compiler refuses the unsafe forms, and the others aren't slow.
- slow/any_item.sh, which passes. I didn't run the gate.
