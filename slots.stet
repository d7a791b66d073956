// The items, each in a numbered slot. An item keeps its slot until it's taken out, and a new one
// takes the slot that was freed last, or else a new one at the end.

import ./blocks { block_size }

// The vacant slots make a chain, in which each has the index of the one that was freed before it.
// The last one's link means nothing.
type Contents<T: Owned> = held(T) | vacant(Size)

// `marker` takes no memory. Prefetching it fetches one cache line, however large the item is.
pub type Slot<T: Owned> { marker: [u8; 0] = [], contents: Contents<T> }

pub fn Slot.is_vacant(self) -> Bool { @contents is :vacant(_) }

pub inline fn Slot.into_item(take self) -> T? {
  :held(item) = take @contents else return none
  item
}

// `freed` lists the vacant slots, oldest first. It's only in proofs, and takes no memory.
pub type Slots<T: Owned> {
  pub readonly list: List<Slot<T>>,
  pub readonly freed: ProofOnly<List<Size>>,
  pub readonly vacancies: Size,
  last_freed: Size,
}
  claim @vacancies == @list.count(slot => slot.is_vacant())
  // The chain has each vacant slot once.
  claim @freed.size == @vacancies and (@vacancies == 0 or @freed[@vacancies - 1] == @last_freed)
  claim every j, at in @freed {
    at < @list.size and @list[at].contents is :vacant(link) and (j == 0 or link == @freed[j - 1])
  }
  claim every j in 0..@freed.size {
    every i in 0..j { @freed[i] != @freed[j] }
  }

pub fn Slots.new() -> Slots<T> {
  Slots { list: [], freed: proof_only([]), vacancies: 0, last_freed: 0 }
}

// The number of slots, vacant or not.
pub inline fn Slots.size(self) -> Size { @list.size }

// Whether there's such a slot, with an item in it.
pub inline fn Slots.is_held(self, at: Size) -> Bool {
  claim result == (at < @list.size and not @list[at].is_vacant())

  // With no vacancies there's no need to read the slot, which in a large urn waits for memory.
  at < @list.size and (@vacancies == 0 or not @list[at].is_vacant())
}

pub inline fn Slots.item(self, at: Size) -> edit T? {
  if edit @list[at].contents is :held(item) { item } else { none }
}

// Stores an item in a new slot at the end.
pub inline fn Slots.push(edit self, take item: T) {
  claim @size() == (old self).size() + 1 and @freed == old @freed
  claim @holds(@size() - 1, old item) and @differs_only_at(@size() - 1, old self)

  @list.push(Slot { contents: :held(item) })
}

// Stores an item in the slot that was freed last, and returns that.
internal inline fn Slots.refill(edit self, take item: T) -> Size {
  proved require @vacancies > 0
  claim result == (old @freed).last() and @freed == (old @freed)[..old @vacancies - 1]
  claim @size() == (old self).size() and result < @size() and not (old self).is_held(result)
  claim @holds(result, old item) and @differs_only_at(result, old self)

  at = @last_freed
  :vacant(next) = replace(edit @list[at].contents, :held(item)) else never
  @last_freed = next
  @vacancies -= 1
  @freed = proof_only(@freed[..@vacancies])
  at
}

// Takes out a slot's item, and leaves the slot for the next one.
internal inline fn Slots.vacate(edit self, at: Size) -> T {
  proved require @is_held(at)
  claim (old self).holds(at, result) and not @is_held(at)
  claim @size() == (old self).size() and @freed == old @freed + [at]
  claim @differs_only_at(at, old self)

  :held(item) =
    replace(edit @list[at].contents, :vacant(@last_freed)) else panic("the slot holds an item")
  @last_freed = at
  @vacancies += 1
  @freed = proof_only(@freed + [at])
  item
}

pub inline fn Slots.into_list(take self) -> List<Slot<T>> { take @list }

// Starts to load the block of slots that begins at `first`, unless it's a short one at the end.
// Every other slot is enough to reach all the cache lines of a block of Ints or Texts.
pub inline fn Slots.prefetch_block(self, first: Size) {
  if first > @list.size - block_size { return }
  for pair in 0..block_size / 2 { @list[first + 2 * pair + 1].marker.prefetch(0) }
}

// The claims above are written in these terms, which are never compiled.

spec fn Slots.holds(self, at: Int, item: T) -> Bool {
  0 <= at < @size() and @list[at].contents is :held(held) and identical(held, item)
}

// Every other slot that was there holds what it did.
spec fn Slots.differs_only_at(self, changed: Int, before: Slots<T>) -> Bool {
  every at, slot in before.list {
    at == changed or (at < @size() and identical(@list[at], slot))
  }
}
