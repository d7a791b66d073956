# urn
A Stet package: an urn that draws items in exact proportion to their integer weights, with or without replacement, while the weights keep changing. Items can be of any type that owns its data, unless it's a `must finish` type. A Fenwick tree makes drawing and reweighting logarithmic.

Add this folder to your program with `stet add PATH/TO/urn local/urn`, and then:

<!-- example: shuffle -->
```stet
import local/urn { Urn }

fn main() {
  var songs = Urn<Text>.new()
  _ = songs.add("Anthem", 10)
  ballad = songs.add("Ballad", 1)
  songs.set_weight(ballad, 5)

  // With replacement. This is Anthem two times in three.
  Console.print("Try {songs.draw(Random.below(songs.total())).item}")

  // Without replacement, until no weight is left.
  while songs.total() > 0 {
    Console.print(songs.draw_and_remove(Random.below(songs.total())).item)
  }
}
```

An item can also be set aside for a while. This player never repeats any of its last twenty songs:

<!-- example: player -->
```stet
import local/urn { Urn }

fn main() {
  var songs = Urn<Text>.new()
  for number in 1..=50 { _ = songs.add("Song {number}", 1 + number % 5) }

  for _ in 0..100 {
    songs.draw_and_set_aside(Random.below(songs.total()), song => Console.print(song.item))
    if songs.aside_count() > 20 { _ = songs.put_back_first() }
  }

  // They're all back for the next shuffle.
  songs.put_all_back()

  // Five distinct songs, from an urn that you keep.
  five = List.filled_by(5, _ => {
    songs.draw_and_set_aside(Random.below(songs.total()), song => copy song.item)
  })

  songs.put_all_back()
  Console.print("Try {five.join(", ")}")

  // Take them all out, and load another playlist.
  for song in songs.empty() { Console.print("{song.item} weighed {song.weight}") }
  _ = songs.add("Overture", 3)
}
```

It needs more than twenty songs that have weight. With twenty or fewer, they're all aside in the end, and the total is 0. What happens then depends on where the tickets come from:
- `Random.below(0)` returns 0, and the urn refuses the draw with `:no_weight_left`.
- A seeded generator's `rng.below(0)` panics, before the urn is called. So test the total first:

<!-- example: seeded_player -->
```stet
import local/urn { Urn }
import random

// Sets a song aside and returns its title, or none if no weight is left.
fn play(edit songs: Urn<Text>, edit rng: random.Rng) -> Text? {
  if songs.total() == 0 { return none }
  songs.draw_and_set_aside(rng.below(songs.total()), song => copy song.item)
}

fn main() {
  var songs = Urn<Text>.new(), rng = random.new(7)
  for number in 1..=20 { _ = songs.add("Song {number}", 1 + number % 5) }

  // Each song plays once, and the 21st play finds none.
  for _ in 0..21 { Console.print(play(edit songs, edit rng) else "No weight is left") }

  // The song that played first can play again.
  _ = songs.put_back_first()
  Console.print(play(edit songs, edit rng) else "No weight is left")
}
```

demo/main.stet has a biased shuffle and a chemical simulation. To run it: `stet build demo/main.stet -o tmp/demo && tmp/demo`.

## Calls
| Call | What it does |
|-|-|
| `Urn<T>.new()` | Makes an empty urn. |
| `add(item, weight)` | Puts an item in, and returns its handle. |
| `offer(item, weight)` | The same, but a refusal gives the item back. Returns `:added(handle)` or `:refused(item, refusal)`. |
| `set_weight(handle, weight)` | Changes an item's weight. At zero it stays in the urn, but is never drawn. |
| `draw(ticket)` | Returns the selected `item`, with its `handle` and `weight`, and leaves it in. The item is borrowed, so read it before you change the urn. |
| `draw_and_remove(ticket)` | Selects the same item, and takes it out with all of its weight. |
| `remove(handle)` | Takes an item out, or returns none if it isn't there. |
| `empty()` | Takes out every item, aside or not, and returns them with their handles and weights. The urn starts afresh. |
| `get(handle)`, `weight(handle)`, `has(handle)` | Look an item up. You can edit what `get` returns. |
| `total()` | The number of tickets, which is the sum of the weights of the items that aren't aside. |
| `size()` | The number of items, aside or not. |
| `entries()` | Lists each item that isn't aside, with its handle and weight, in the order that tickets are dealt. |
| `set_aside(handle)` | Takes away an item's tickets, and puts it at the end of the line, even if it was already waiting. |
| `draw_and_set_aside(ticket, use)` | Draws, passes the answer to your function `use`, and sets the item aside. Returns what `use` does. |
| `put_back(handle)` | Gives an item its tickets again, from anywhere in the line. If it isn't aside, nothing changes. |
| `put_back_first()` | Puts back the first in line and returns its handle, or none if nothing waits. |
| `put_all_back()` | Puts back every item that's aside. |
| `is_aside(handle)`, `aside_count()`, `aside_total()` | Whether an item is aside (no, if it's gone), how many are, and what they weigh together. |
| `aside_entries()` | Lists the line, first to last, with handles, items and weights. |

**Items that are aside** stay in the urn, with their handles, slots and weights. You can look them up, edit them, remove them and reweight them. One that's reweighted keeps its place in line, and comes back with the new weight. A copy of an urn starts with the same line, and then goes its own way.

In Stet, a call that changes the urn can't return a borrowed item, which is why `draw_and_set_aside` takes a function. Return what you want to keep, as in `drawn => drawn.handle` or `drawn => copy drawn.item`. If your function fails, so does the call, and the item isn't set aside.

**Emptying** is never refused. The items come out with their own weights, in the order that `entries()` would have if all were put back. The urn then deals tickets as a new one does, so a seeded run repeats, which it may not if you remove the items one by one. It gives all of its memory back, too. Only its handles differ from a new urn's, since it never repeats an old one. An earlier copy keeps its items and its line.

**Tickets.** Each draw takes a uniform random integer from 0 to `total() - 1`. `Random.below(total)` gives one without bias, and so does `rng.below(total)` from `import random`, for a seeded run. That one panics if the total is 0, so test for that first, as above. Don't use `bits % total`, which favours the first items.

**Handles.** A handle finds nothing once its item is removed, even after the slot is reused or the urn is emptied and filled again. Use it only with the urn that it came from, or a later copy: in another urn it may find some other item.

Two handles from one urn are equal exactly when they came from the same `add`, even after the item is reweighted or removed, its slot is reused or the urn is emptied. So `urn.draw(ticket).handle == ballad` says which item was drawn, and handles can be keys of a `Map` or members of a `Set`, whatever the type of item. A copy of an urn keeps the handles that were given out before it was made. After that the two urns go their own ways, and an `add` to each may return equal handles, as it may in two unrelated urns. So if you go back to an earlier copy, as an undo does, drop the handles that you've been given since it was made.

**Order.** Tickets are dealt slot by slot. A new item takes the slot that was freed last, or else a new one at the end, so the same calls and tickets always give the same draws. The urn keeps as many slots as the most items that it has held at once since it was made or last emptied.

**Refusals.** A refused call fails with a `Refusal`, and leaves the urn and its line as they were. If several of these apply, it gives the first. `offer` returns its refusal, and doesn't fail.

| Refusal | When |
|-|-|
| `:no_weight_left` | A draw when the total is zero |
| `:ticket_out_of_range` | A ticket that's negative, or isn't below the total |
| `:no_such_item` | `set_weight`, `set_aside` or `put_back` for an item that isn't in the urn |
| `:negative_weight` | A weight below zero |
| `:total_overflow` | A change that would take all the weights together, aside or not, past 2^63 - 1 |

A refused `add` drops its item, so use `offer` for one that can't be copied. It accepts and refuses just what `add` does, and gives the same handle.

<!-- example: prizes -->
```stet
import local/urn { Urn }

unique type Prize { name: Text }

fn main() {
  var prizes = Urn<Prize>.new()
  for (name, weight) in [("Gold", Int.max_value()), ("Cup", 1)] {
    match take prizes.offer(Prize { name }, weight) {
      :added(_) => Console.print("{name} is in the urn")
      :refused(prize, refusal) => Console.print("I still have {prize.name}, since {refusal}")
    }
  }
}
```

**Panics.** `stet add` says that the package has guards that could panic. The claims below rule those out, but a program that says `must not panic` is refused all the same. `must only panic explicitly` works. So does a `claim never panics` on your own function, such as one that reweights and then draws. Your first release then proves the urn's code again, which takes about a minute. Leave `add` and `offer` out of that function, since they panic if the urn runs out of handles.

**Trusting the urn.** Every example here can be released whether you add the urn from its folder or from a published copy, and whether you mark it `trusted` or not. But if it's both published and trusted, a claim of your own that rests on the urn's can be refused, though it's true. That happens to a `claim never panics` around `set_weight` or a draw, and to a claim about what `add` or a draw does. Take the mark off, or add the folder, and those are released. The urn needs no permissions, so it runs the same. Claims that don't rest on the urn aren't affected.

## Speed
Nanoseconds a call on one machine, with random tickets and handles, from bench/main.stet:

| Items | `draw` | `set_weight` | `draw_and_remove` |
|-:|-:|-:|-:|
| 1,000 | 20 | 15 | 50 |
| 100,000 | 40 | 15 | 80 |
| 1,000,000 | 80 | 50 | 150 |
| 10,000,000 | 200 | 155 | 360 |

A `draw_and_set_aside` and a `put_back_first`, as in the player above, together take two to four times as long as a `draw`. `put_all_back` and `aside_entries` only visit the items that wait, so a sample of five from a million takes about a microsecond once its part of the urn is in the cache. The line is a linked list in a hash map, which takes about 60 bytes for each item in the longest line that the urn has had. An urn that never sets anything aside allocates nothing for it.

Filling a large urn takes about 20 ns an item. Emptying takes about 8 ns a slot, or 40 ns for an item that's aside, and a round of three adds, a draw and an `empty` takes about 100 ns. bench/load.stet times whole simulations and shuffles, and bench/corners.stet times tiny urns, huge weights, large items and reused slots.

The Fenwick tree is over blocks of 32 weights, and is stored in rows of one cache line. A weight takes about 4.5 bytes with its share of the tree, and a handle takes 8. Once a block is given a weight of 2^26 or more, each of its weights takes 8 bytes more. Reusing a slot adds 8 bytes for it and for each slot before it, the first time. That one `add` takes time in proportion, up to about 50 ms with ten million slots, so an `add` is only logarithmic on average.

After some two billion reuses, a slot's handles are looked up in a hash map, which is slower. Emptying carries the busiest slot's count over to all the slots, so once those counts add up to two billion, that goes for every slot that's reused.

## What's proved
- Across all tickets, an item that's aside is never drawn, and every other item is drawn exactly as many times as it weighs, so one that weighs zero never is.
- Every draw agrees with walking through `entries()` and subtracting weights from the ticket. `entries()` lists just the items in the urn that aren't aside, and their weights add up to `total()`.
- A draw is refused exactly when its ticket is out of range, as every ticket is when no weight is left. A change is refused exactly when its weight is negative, it would take all the weights together past the limit, or its item isn't there. So putting back an item that's in the urn is never refused. A refusal changes nothing, in the urn or in its line.
- `offer` is refused exactly when `add` would be, for the same reason, and then gives back the very item and changes nothing. Otherwise the item is in the urn, as after an `add`. The handle and the urn are identical to those that `add` gives. Below, an add includes an offer.
- A refused call gives the `Refusal` that the table above says, and the first there if several apply.
- Adding, reweighting or removing an item, or editing it through `get`, does that, and leaves every other item and its weight as they were.
- Tickets are dealt in the order of the slots, and `entries()` is in that order too. An item keeps its slot until it's removed, so none ever overtakes another. A new item takes the slot that was freed last, or else goes after all the others.
- An item that's drawn and removed leaves with all of its weight, and its handle finds nothing, whatever calls are made later.
- Two adds to an urn never return equal handles, whatever calls are made between them, including `empty`.
- `aside_entries()` lists just the items that are aside, once each, and agrees with `aside_count()` and `aside_total()`. Setting an item aside moves it to the end of the line, putting it back or removing it takes it out, and the others keep their order. Adds, new weights and edits leave the line alone. `put_back_first` takes the first, and `put_all_back` leaves none.
- Setting aside and putting back change no item, weight, handle or slot. An item that's aside isn't drawn until it's put back, even if it's reweighted.
- `draw_and_set_aside` sets aside the item that `draw` selects, and gives the same handle and weight.
- Once all are back, every ticket draws what it would in an urn that had added, reweighted and removed the same items, and set none aside.
- Emptying is never refused. It returns every item exactly once, with its handle and its own weight, in the order of the slots. Afterwards no handle finds anything, the size and the total are 0, and the urn has no line and no slots.
- An emptied urn and a new one, given the same items, changes and tickets, have the same total, and every ticket draws the same item from both.
- Drawing, adding, reweighting, removing, setting aside or putting back one item visits only a logarithmic part of the tree. With n slots, that's at most 2 × log2(n) / 3 + 2 visits to its rows, and 11 to its blocks of weights. Each call's claim has its own bound.
- Every call ends, and none panics, unless an `add` finds that the urn has run out of handles. So no index is out of range, and no sum of weights overflows.

The public claims are in urn.stet, and the rules that span several calls are in proved.stet.

**Where the proofs stop**
- *Types of item.* `stet prove` checks the claims for urns of Int, of Text, and of a type that can't be copied and needn't equal itself. slow/any_item.sh proves them for any type, as `stet publish` does. That takes about ten minutes, so CI doesn't run it. Run it after you change the code or a claim. The three rules that compare one urn with another, of which `offer`'s identical handle and urn is one, are only proved for items that can be copied.
- *Logarithmic time.* The bound counts visits, and not instructions. It doesn't say that a visit takes constant time, or limit the work outside rows and blocks, such as looking up a handle, freeing a slot or keeping the line. Those are only tested, as is the time that `put_all_back`, `aside_entries` and `empty` take. A visit is a call that `row_visits` or `block_visits` lists, so a new way into rows.stet or blocks.stet has to be added there. test/visits.sh checks that no method is left out.
- *Your function.* The claims that `draw_and_set_aside` ends, doesn't panic, keeps to its visits and has `draw`'s answer and refusals are proved for a `use` that just returns the handle and the weight. That `use` gets the right item is only tested.
- *Size.* The claims suppose that memory doesn't run out. Running out of handles takes more than 2^63 adds, but no claim says so. It's checked at run time.

## What's only tested
- test/work.sh counts all the work of `add`, `remove`, `draw`, `set_weight` and `draw_and_remove`, of setting one item aside or putting it back, and of the questions about the line, with a thousand slots and with a million, and checks that its average grows no faster than the tree's depth.
- test/samples.stet takes 100,000 samples of five from a million items in under ten seconds, both before and after all of them have waited in line.
- test/emptying.stet checks that thirty urns that have each held a million items and been emptied take less than twice the peak memory of one, and the same for smaller ones with reused slots, heavy weights and a line. It also puts three items in an urn that once held a million, and empties it, 100,000 times in under ten seconds.
- test/api/ has examples, which include handles as keys of maps and sets, a copy's line and a copy of an urn that's then emptied, and compares the whole urn and its line with plain lists. It also counts prizes that can't be copied, through runs of offers and other changes. test/api/large.tests does that for some 17,500 items, with four levels, heavy blocks and reused slots in one urn, but nothing aside.
- fenwick.tests compares the tree with a textbook one, and test/load.sh checks that an optimized build makes the same draws as that did.
- test/importer.sh runs the tests in test/api/ and the examples in a separate program that imports the package, and checks that such a program can't make up a handle or alter one. It releases this page's examples.
- test/release.sh releases a program that makes every call, with claims of its own, and checks that without them it has none of the urn's to prove.
- test/seeded.sh runs the player out of songs with each source of tickets, and proves that the seeded example's own code can't panic.
- CI doesn't run the scripts in slow/, which release programs with no proofs saved. Run them after you change the code or a proof. slow/each_way.sh publishes the urn, and releases this page's examples and the demo (slow/examples.sh) from the folder and the published copy, trusted and not. Wherever it's allowed, it also releases steps that change the urn, draw and claim never to panic (slow/steps.sh). slow/pairs.sh claims that of every change but an add, followed by every other call, and slow/never_panics.sh claims it beside other claims.

Time and memory are only measured. Nothing can check that your tickets are uniform.
