#!/bin/sh
# Calls that never panic alone don't in a row, and a user's release has to be able to prove that. It
# searches through the urn's code again, from whatever state their earlier calls left. So this
# claims it of every change, followed by every call. `add` and `offer` are left out, since they
# may run out of handles.
set -eu

cd "$(dirname "$0")/.."
. test/helpers/app.sh

changes='items.set_weight(handle, n)
if edit items.get(handle) is some(item) { item = "edited" }
_ = items.remove(handle)
_ = items.draw_and_remove(n)
_ = items.draw_and_set_aside(n, drawn => drawn.weight)
items.set_aside(handle)
items.put_back(handle)
_ = items.put_back_first()
items.put_all_back()
_ = items.empty()'

looks='_ = items.draw(n).weight
_ = (items.has(handle), items.weight(handle), items.is_aside(handle))
_ = (items.total(), items.size(), items.aside_total(), items.aside_count())
_ = (items.entries().size, items.aside_entries().size)'

IFS='
'
count=0
{
  echo "import $urn { Handle, Urn }"
  for first in $changes; do
    for second in $changes $looks; do
      count=$((count + 1))
      cat <<END

fn step_$count(edit items: Urn<Text>, handle: Handle<Text>, n: Int) fails urn.Refusal {
  claim never panics

  _ = (handle, n)
  $first
  $second
}
END
    done
  done

  cat <<END

fn main() {
  var items = Urn<Text>.new()
  (handle, n) = (items.add("item", 3), Env.args().size)
END
  for step in $(seq "$count"); do echo "  step_$step(edit items, handle, n) catch _ {}"; done
  echo '}'
} > src/main.stet

release_afresh
out/main
