// What the tests in this folder share.
import urn { Entry, Handle, Removed, Urn }

// The most that an urn's items can weigh together.
pub const most = Int.max_value()

// A prize can't be copied or compared, and it holds a function as well as data.
pub unique type Prize { pub name: Text, value: fn(Int) -> Int }

pub fn Prize.new(name: Str) -> Prize { Prize { name, value: doubled } }

fn doubled(n: Int) -> Int { 2 * n }

pub fn add_four(edit letters: Urn<Text>) -> [Handle<Text>; 4] {
  [letters.add("A", 3), letters.add("B", 2), letters.add("C", 0), letters.add("D", 4)]
}

// What each ticket draws, in order.
pub fn winners(letters: Urn<Text>) -> Text {
  List.filled_by(letters.total(), ticket => copy letters.draw(ticket).item).join("")
}

// Each item and its weight, as in "A3 B2".
pub fn entries_text(entries: [Entry<Text>]) -> Text {
  entries.map(entry => "{entry.item}{entry.weight}").join(" ")
}

// The same for items that have left the urn.
pub fn removed_text(removed: [Removed<Text>]) -> Text {
  removed.map(each => "{each.item}{each.weight}").join(" ")
}
