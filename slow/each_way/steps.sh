#!/bin/sh
# A user can claim that a step of their simulation never panics, though it changes the urn and then
# draws from it.
set -eu

cd "$(dirname "$0")/../.."
. test/helpers/app.sh

# Takes a type of item, an item A and an item B.
check() {
  cat > src/main.stet <<END
import $urn { Handle, Urn }

pub data Reaction { name: Text, rate: F64 }

fn reweight_and_draw(edit items: Urn<$1>, handle: Handle<$1>, n: Int) -> Int {
  claim never panics

  items.set_weight(handle, n)
  items.draw(n).weight
}

fn remove_and_draw(edit items: Urn<$1>, handle: Handle<$1>, n: Int) -> Int {
  claim never panics

  _ = items.remove(handle)
  items.draw(n).weight
}

fn put_back_and_draw(edit items: Urn<$1>, handle: Handle<$1>, n: Int) -> Int {
  claim never panics

  items.put_back(handle)
  items.draw(n).weight
}

fn reweight_and_take(edit items: Urn<$1>, handle: Handle<$1>, n: Int) -> Int {
  claim never panics

  items.set_weight(handle, n)
  items.draw_and_remove(n).weight
}

fn main() {
  n = Env.args()[0].to_int() else panic("the argument is a number")
  for step in 0..4 {
    var items = Urn<$1>.new()
    a = items.add($2, 3)
    _ = items.add($3, 2)
    if step == 2 { items.set_aside(a) }
    weight = match step {
      0 => reweight_and_draw(edit items, a, n)
      1 => remove_and_draw(edit items, a, n)
      2 => put_back_and_draw(edit items, a, n)
      else => reweight_and_take(edit items, a, n)
    }

    Console.print("drew {weight}, with {items.total()} left")
  }
}
END
  release_afresh
  out/main 1 > actual
  diff - actual <<END
drew 2, with 3 left
drew 2, with 2 left
drew 3, with 5 left
drew 2, with 1 left
END
}

check Text '"A"' '"B"'
check Reaction 'Reaction { name: "A", rate: 0.5 }' 'Reaction { name: "B", rate: 2.0 }'
