// A queue of at most n items, which are stored in the record itself so that it never allocates.

pub type Ring<T: Plain, n> { slots: [T; n], head: Size, pub readonly size: Size }
  where head < n and size <= n

// `filler` is what the unused slots start out holding.
pub fn Ring.new(filler: T) -> Ring<T, n> {
  require n > 0
  claim result.items() == []

  Ring { slots: [filler; n], head: 0, size: 0 }
}

// The items, oldest first.
pub spec fn Ring.items(self) -> [T] {
  claim result.size == @size

  (@slots[@head..] + @slots[..@head])[..@size]
}

pub fn Ring.room(self) -> Size { n - @size }

// Returns the item that has `at` others before it.
pub fn Ring.item(self, at: Size) -> T {
  require at < @size
  claim result == @items()[at]

  @slots[wrapped<n>(@head + at)]
}

pub fn Ring.push(edit self, item: T) {
  require @size < n
  claim @items() == (old self).items() + [item]

  @slots[wrapped<n>(@head + @size)] = item
  @size += 1
}

pub fn Ring.extend(edit self, items: [T]) {
  require items.size <= @room()
  claim @items() == (old self).items() + items

  // This follows from the claim above, but an importer's release may not manage to use that one.
  // It needs this to prove the sender's guard that the outbox isn't empty.
  claim @size == old @size + items.size

  // They go in as two blocks: up to the end of the slots, and then from their start.
  tail = wrapped<n>(@head + @size)
  first = min(items.size, n - tail)
  @slots[tail..tail + first].copy_from(items[..first])
  @slots[..items.size - first].copy_from(items[first..])
  @size += items.size
}

// Removes the oldest `count` items.
pub fn Ring.discard(edit self, count: Size) {
  require count <= @size
  claim @items() == (old self).items()[count..]

  @head = wrapped<n>(@head + count)
  @size -= count
}

// This is `at % n` without a division, which a small processor may have to do in software.
fn wrapped<n>(at: Size) -> Size {
  require at < 2 * n

  if at < n { at } else { at - n }
}
