# A user's program that makes every call, and has claims of its own. Source this after app.sh.

# Prints the program. Its numbers come from outside, since a guard can be easier to prove for a
# constant.
every_call() {
  cat <<END
must only panic explicitly

import $urn { Urn }

data Song { title: Text }

// A user's own claims can rest on the package's.
fn play(edit songs: Urn<Song>, ticket: Int) -> Int {
  claim succeeds == (0 <= ticket < (old songs).total())
  claim if succeeds { result > 0 and songs.total() == (old songs).total() - result }
  claim never panics

  songs.draw_and_remove(ticket).weight
}

fn rest(edit songs: Urn<Song>, ticket: Int) -> Int {
  claim succeeds == (0 <= ticket < (old songs).total())
  claim if succeeds { result > 0 and songs.total() == (old songs).total() - result }

  songs.draw_and_set_aside(ticket, drawn => drawn.weight)
}

fn main() {
  var songs = Urn<Song>.new()
  for arg in Env.args() {
    number = arg.to_int() else panic("each argument is a number")
    handle = songs.add(Song { title: "song" }, number)
    _ = songs.remove(songs.add(Song { title: "skipped" }, number))
    match take songs.offer(Song { title: "offered" }, number - 4) {
      :added(offered) => _ = songs.remove(offered)
      :refused(song, refusal) => Console.print("{song.title} came back, as {refusal}")
    }

    songs.set_weight(handle, number)
    if edit songs.get(handle) is some(song) { song.title.add(" {number}") }
    Console.print("{songs.has(handle)} {songs.weight(handle) == number}")
    Console.print("drew {songs.draw(number / 2).item.title} of {songs.size()}")
  }

  for handle in songs.entries().map(entry => entry.handle) {
    songs.set_aside(handle)
    Console.print("{songs.is_aside(handle)} {songs.aside_count()} {songs.aside_total()}")
    songs.put_back(handle)
  }

  while songs.total() > 0 { Console.print("rested {rest(edit songs, songs.total() - 1)}") }
  _ = songs.put_back_first()
  for entry in songs.aside_entries() { Console.print("{entry.item.title} waits") }
  songs.put_all_back()

  for entry in songs.entries() { Console.print("{entry.item.title} weighs {entry.weight}") }
  var spare = copy songs
  for song in spare.empty() { Console.print("{song.item.title} left with {song.weight}") }
  while songs.total() > 0 { Console.print("played {play(edit songs, songs.total() - 1)}") }
}
END
}

# Runs its release, and checks what that prints.
run_every_call() {
  out/main 3 100000000 > actual
  diff - actual <<END
offered came back, as a weight can't be negative
true true
drew song 3 of 1
true true
drew song 100000000 of 2
true 1 3
true 1 100000000
rested 100000000
rested 3
song 3 waits
song 3 weighs 3
song 100000000 weighs 100000000
song 3 left with 3
song 100000000 left with 100000000
played 100000000
played 3
END
}
