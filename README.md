# urn
This Stet package draws items at random, in exact proportion to their integer weights, while the weights keep changing. A music player can use it to shuffle with a bias towards favourites, and a chemical simulation to choose its next reaction. Drawing and reweighting take logarithmic time.

## Getting started
Add this folder to your program with `stet add PATH/TO/urn local/urn`. Put your items in an urn with their weights, and give each draw a *ticket*, which is a random integer below the total weight. Adding an item returns a *handle*, which you use to refer to it later.

<!-- example: shuffle -->
```stet
import local/urn { Urn }

fn main() {
  var songs = Urn<Text>.new()
  _ = songs.add("Anthem", 10)
  ballad = songs.add("Ballad", 1)
  songs.set_weight(ballad, 5)

  // With replacement. This is Anthem two times in three.
  Console.print("Try {songs.draw(Random.below(songs.total())).item}")

  // Without replacement, until no weight is left.
  while songs.total() > 0 {
    Console.print(songs.draw_and_remove(Random.below(songs.total())).item)
  }
}
```

Items can be of any type that owns its data, unless it's a `must finish` type. demo/main.stet has a longer shuffle and a chemical simulation, which you can run with `stet run demo/main.stet`.

## Calls
Besides drawing and removing items, you can set one *aside* for a while. It then has no tickets, and waits in a *line* until you put it back.

| Call | What it does |
|-|-|
| `Urn<T>.new()` | Makes an empty urn. |
| `add(item, weight)` | Puts an item in, and returns its handle. Equal items are separate entries. |
| `offer(item, weight)` | Adds an item, or gives it back. Returns `:added(handle)` or `:refused(item, refusal)`. |
| `set_weight(handle, weight)` | Changes an item's weight. At zero it stays in the urn, but is never drawn. |
| `draw(ticket)` | Returns the selected `item`, with its `handle` and `weight`, and leaves it in. The item is borrowed, so read it before you change the urn. |
| `draw_and_remove(ticket)` | Selects the same item, and takes it out with all of its weight. |
| `remove(handle)` | Takes an item out, or returns none if it isn't there. |
| `empty()` | Takes out every item, aside or not, and returns them with their handles and weights. |
| `get(handle)`, `weight(handle)`, `has(handle)` | Look an item up. You can edit what `get` returns. |
| `total()` | Returns the number of tickets, which is the sum of the weights of the items that aren't aside. |
| `size()` | Counts the items, aside or not. |
| `entries()` | Lists each item that isn't aside, with its handle and weight, in the order that tickets are dealt. |
| `set_aside(handle)` | Takes away an item's tickets, and puts it at the end of the line, even if it was already waiting. |
| `draw_and_set_aside(ticket, use)` | Draws, passes the answer to your function `use`, and sets the item aside. Returns what `use` does. |
| `put_back(handle)` | Gives an item its tickets again, from anywhere in the line. If it isn't aside, nothing changes. |
| `put_back_first()` | Puts back the first in line and returns its handle, or none if nothing waits. |
| `put_all_back()` | Puts back every item that's aside. |
| `is_aside(handle)`, `aside_count()`, `aside_total()` | Say whether an item is aside, how many are, and what they weigh together. An item that has left the urn isn't aside. |
| `aside_entries()` | Lists the line, first to last, with handles, items and weights. |

## Refusals
A refused call fails with a `Refusal`, and leaves the urn as it was. If several of these apply, it gives the first.

| Refusal | When |
|-|-|
| `:no_weight_left` | A draw when the total is zero |
| `:ticket_out_of_range` | A ticket that's negative, or isn't below the total |
| `:no_such_item` | `set_weight`, `set_aside` or `put_back` for an item that isn't in the urn |
| `:negative_weight` | A weight below zero |
| `:total_overflow` | A change that would take all the weights together, aside or not, past 2^63 - 1 |

A refused `add` drops its item, so use `offer` for one that you can't copy.

<!-- example: prizes -->
```stet
import local/urn { Urn }

unique type Prize { name: Text }

fn main() {
  var prizes = Urn<Prize>.new()
  for (name, weight) in [("Gold", Int.max_value()), ("Cup", 1)] {
    match take prizes.offer(Prize { name }, weight) {
      :added(_) => Console.print("{name} is in the urn")
      :refused(prize, refusal) => Console.print("I still have {prize.name}, since {refusal}")
    }
  }
}
```

## Setting items aside
An item that's aside stays in the urn, so you can still look it up, edit it or remove it. If you reweight it, it keeps its place in line and comes back with the new weight.

This player never repeats any of its last twenty songs, so it needs more than twenty that have weight.

<!-- example: player -->
```stet
import local/urn { Urn }

fn main() {
  var songs = Urn<Text>.new()
  for number in 1..=50 { _ = songs.add("Song {number}", 1 + number % 5) }

  for _ in 0..100 {
    songs.draw_and_set_aside(Random.below(songs.total()), song => Console.print(song.item))
    if songs.aside_count() > 20 { _ = songs.put_back_first() }
  }

  // They're all back for the next shuffle.
  songs.put_all_back()

  // Five distinct songs, from an urn that you keep.
  five = List.filled_by(5, _ => {
    songs.draw_and_set_aside(Random.below(songs.total()), song => copy song.item)
  })

  songs.put_all_back()
  Console.print("Try {five.join(", ")}")

  // Take them all out, and load another playlist.
  for song in songs.empty() { Console.print("{song.item} weighed {song.weight}") }
  _ = songs.add("Overture", 3)
}
```

`draw_and_set_aside` takes a function because a call that changes the urn can't return a borrowed item. Have it return what you want to keep. If your function fails, so does the call, and the item isn't set aside.

## Tickets and seeded runs
A ticket has to be a uniform random integer from 0 to `total() - 1`. Use `Random.below(total)`, or a seeded generator's `rng.below(total)`. Don't use `bits % total`, which favours the first items.

When no weight is left, `Random.below(0)` returns 0 and the urn refuses the draw. But `rng.below(0)` panics before the urn is called, so a seeded program has to test the total first.

<!-- example: seeded_player -->
```stet
import local/urn { Urn }
import random

// Sets a song aside and returns its title, or none if no weight is left.
fn play(edit songs: Urn<Text>, edit rng: random.Rng) -> Text? {
  if songs.total() == 0 { return none }
  songs.draw_and_set_aside(rng.below(songs.total()), song => copy song.item)
}

fn main() {
  var songs = Urn<Text>.new(), rng = random.new(7)
  for number in 1..=20 { _ = songs.add("Song {number}", 1 + number % 5) }

  // Each song plays once, and the 21st play finds none.
  for _ in 0..21 { Console.print(play(edit songs, edit rng) else "No weight is left") }

  // The song that played first can play again.
  _ = songs.put_back_first()
  Console.print(play(edit songs, edit rng) else "No weight is left")
}
```

The same calls and tickets always give the same draws. Each item has a slot, and tickets are dealt slot by slot. A new item takes the slot that was freed last, or else a new one at the end. To repeat a run in the same urn, call `empty`, after which it deals tickets as a new urn does. Removing the items one by one doesn't do that.

## Handles and copies
Two handles from one urn are equal exactly when they came from the same `add`, so you can compare them and use them as keys of a `Map` or a `Set`. Once an item has left the urn, its handle never finds anything again, even after the urn is emptied and refilled.

Use a handle only with the urn that it came from, or with a later copy. In another urn it may find some other item. A copy starts with the same items, handles and line, and then goes its own way, so an `add` to each may return equal handles. If you go back to an earlier copy, as an undo does, drop the handles that you've been given since it was made.

## Speed and memory
These are nanoseconds a call on one machine, from bench/main.stet.

| Items | `draw` | `set_weight` | `draw_and_remove` |
|-:|-:|-:|-:|
| 1,000 | 20 | 15 | 50 |
| 100,000 | 40 | 15 | 80 |
| 1,000,000 | 80 | 50 | 150 |
| 10,000,000 | 200 | 155 | 360 |

- Setting a drawn item aside and putting one back take two to four times as long as a draw. `put_all_back` and `aside_entries` only visit the items that wait.
- Adding is logarithmic on average. The first `add` that reuses a slot can take up to about 50 ms in an urn of ten million.
- The urn keeps room for the most items that it has held, and for its longest line, until you empty it. Emptying gives all of that memory back, and takes time in proportion to it.
- A weight takes about 5 bytes, or 13 if one near it has reached 2^26, and reusing slots adds up to 8 for each. A place in line takes about 60, but an urn that sets nothing aside pays next to nothing for the line.
- Handles get slower once a slot has been reused some two billion times. Emptying carries the busiest slot's count over to every slot.

## Releasing your program
The urn needs no permissions. You can release every example here whether you add it from its folder or from a published copy, and whether or not you mark it `trusted`. There are three limits on what your own program can claim.
- A program that says `must not panic` is refused, because of the guards that `stet add` mentions, though the proofs below rule those out. `must only panic explicitly` works.
- Your function can say `claim never panics`, unless it calls `add` or `offer`, which panic if the urn runs out of handles. Your first release then proves the urn's code again, which takes about a minute.
- If the urn is both published and `trusted`, a true claim of yours that rests on the urn's can be refused, such as one about a draw. Take the mark off, or add the folder.

## What's proved
- Across all tickets, each item is drawn exactly as many times as it weighs, and one that's aside isn't drawn until it's put back. Every draw agrees with walking through `entries()` and subtracting weights from the ticket.
- A call is refused exactly when the table of refusals says, and a refusal changes nothing.
- Adding, reweighting, editing, removing, setting aside or putting back an item does that, and leaves the other items and their weights as they were. The totals, counts and lists agree with what's in the urn.
- An offer does what an add would. If it's refused, you get the very same item back.
- Two adds never return equal handles, and an item that's drawn and removed is never found again, whatever calls come in between.
- Items keep their order, and slots are reused as described above.
- The line has each item that's aside once, in the order that they were last set aside. Once all are back, every ticket draws what it would have if none had been set aside.
- Emptying returns every item once, with its handle and its own weight, in the order of the slots. The urn then draws the same items as a new one.
- A call that draws or changes one item visits only a logarithmic part of the urn's Fenwick tree.
- Every call ends, and none panics, unless the urn runs out of handles. That would take more than 2^63 adds, though no proof says so. The proofs suppose that memory doesn't run out.

`stet prove` checks these for Int, for Text and for a type that can't be copied, and publishing checks them for any type. The three rules that compare two urns, which are about offers, putting all back and emptying, are only proved for items that can be copied. For `draw_and_set_aside`, its answer, its refusals, its visits, and that it ends without a panic are proved only for a function that returns the handle and the weight. The claims are in urn.stet and proved.stet.

## What's only tested
- The rest of a call's work, such as finding a handle or keeping the line, is counted with a thousand items and with a million, to check that it grows no faster than the tree's depth.
- Time and memory are measured in urns of a million items, including that emptying gives the memory back.
- Tests check that `draw_and_set_aside` passes your function the right item, that copies go their own ways, and that a handle can't be made up or altered.
- Tests release the examples above, and programs with claims of their own, from a separate project.

Nothing can check that your tickets are uniform. To work on the urn itself, start with AGENTS.md.
