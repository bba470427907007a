// Says which slots of a stack are filled. Those above the highest that has been emptied aren't
// listed, so a stack with no gaps grows and shrinks at almost no cost.
import ./places { Places }

internal type Filled { listed: Places = Places(), internal readonly listed_end: Size = 0 }
  claim every slot: u32 { not @listed.has(slot) or slot < @listed_end }

internal fn Filled.new() -> Filled { Filled {} }

internal fn Filled.reserve(edit self, more: Size) { @listed.reserve(more) }

// Call this as a slot is pushed, so that emptying it won't allocate.
internal inline fn Filled.make_room(edit self, slot: Size) { @listed.make_room(slot) }

// Notes that an emptied slot has been filled again.
internal inline fn Filled.add(edit self, slot: u32) {
  proved require not @has(slot)

  @listed.add(slot)
}

// Notes that a slot has been emptied.
internal inline fn Filled.remove(edit self, slot: u32) {
  proved require @has(slot)

  claim every each: u32 { @has(each) == (each != slot and (old self).has(each)) }
  claim @listed_end == max(old @listed_end, slot + 1)

  while @listed_end <= slot {
    invariant every each: u32 { @has(each) == (old self).has(each) }

    @listed.add(u32(@listed_end))
    @listed_end += 1
  }

  @listed.remove(slot)
}

// Forgets the slots from `size` up. Whatever is pushed there later is filled.
internal inline fn Filled.truncate(edit self, size: Size) {
  if @listed_end > size { @unlist_from(size) }
}

fn Filled.unlist_from(edit self, size: Size) {
  claim every each: u32 { @has(each) == (each >= size or (old self).has(each)) }
  claim @listed_end == min(old @listed_end, size)

  while @listed_end > size {
    @listed_end -= 1
    if @listed.has(u32(@listed_end)) { @listed.remove(u32(@listed_end)) }
  }
}

// Counts the filled slots of a stack that has `size` in all.
internal inline fn Filled.count(self, size: Size) -> Int { @listed.count + size - @listed_end }

// Returns one of the filled slots, whose ranks run from 0 up to that count.
internal inline fn Filled.at(self, rank: Size) -> Int {
  if rank < @listed.count { @listed.at(rank) } else { @listed_end + rank - @listed.count }
}

internal spec fn Filled.has(self, slot: u32) -> Bool { slot >= @listed_end or @listed.has(slot) }

internal spec fn Filled.rank_of(self, slot: u32) -> Int {
  if slot < @listed_end { @listed.rank_of(slot) } else { @listed.count + slot - @listed_end }
}
