// Says which places of a table are in use. Those can be visited without the vacant ones, however
// large the table once was.

internal type Places {
  // Every place that the table has, with those in use first.
  order: List<u32> = [],

  // Where each place is in that order.
  ranks: List<u32> = [],
  internal readonly count: Size = 0,
}
  claim @count <= @order.size and @order.size == @ranks.size
  claim every rank, place in @order { place < @ranks.size and @ranks[place] == rank }
  claim every place, rank in @ranks { rank < @order.size and @order[rank] == place }

internal fn Places.new() -> Places { Places {} }

internal fn Places.reserve(edit self, more: Size) {
  @order.reserve(more)
  @ranks.reserve(more)
}

internal inline fn Places.has(self, place: u32) -> Bool {
  place < @ranks.size and @ranks[place] < @count
}

// Returns one of the places in use, whose ranks run from 0 up to `count`.
internal inline fn Places.at(self, rank: Size) -> u32 {
  require rank < @count

  claim @has(result) and @rank_of(result) == rank

  @order[rank]
}

// Gives the table one more place, a vacant one, if this is just past its end.
internal inline fn Places.make_room(edit self, place: Size) {
  claim every each: u32 { @has(each) == (old self).has(each) }
  claim @size() == (old self).size() + if place == (old self).size() { 1 } else { 0 }

  if place == @order.size { @grow() }
}

fn Places.grow(edit self) {
  place = u32(@order.size)
  @order.push(place)
  @ranks.push(place)
}

// Puts a vacant place in use, and returns it. If there's none, the table grows by one.
internal inline fn Places.add_any(edit self) -> u32 {
  claim not (old self).has(result) and result <= (old self).size()
  claim every each: u32 { @has(each) == (each == result or (old self).has(each)) }
  claim @size() == max((old self).size(), result + 1)

  @make_room(@count)
  @count += 1
  @order[@count - 1]
}

internal inline fn Places.add(edit self, place: u32) {
  proved require not @has(place)

  claim every each: u32 { @has(each) == (each == place or (old self).has(each)) }
  claim @size() == (old self).size()

  move_to(edit @order, edit @ranks, place, @count)
  @count += 1
}

// Makes a place vacant. The last one in use takes its rank.
internal inline fn Places.remove(edit self, place: u32) {
  proved require @has(place)

  claim every each: u32 { @has(each) == (each != place and (old self).has(each)) }
  claim @size() == (old self).size() and @count == old @count - 1
  claim every each: u32 {
    if @has(each) {
      (old self).rank_of(each) == @count and @rank_of(each) == (old self).rank_of(place)
        or @rank_of(each) == (old self).rank_of(each)
    }
  }

  @count -= 1
  move_to(edit @order, edit @ranks, place, @count)
}

// Gives a place in use another rank, and the one that had that rank gets its old one.
internal inline fn Places.move(edit self, place: u32, rank: Size) {
  proved require @has(place) and rank < @count

  claim @size() == (old self).size() and @count == old @count
  claim every each: u32 {
    @rank_of(each)
      == if each == place {
        rank
      } else if (old self).rank_of(each) == rank {
        (old self).rank_of(place)
      } else {
        (old self).rank_of(each)
      }
  }

  move_to(edit @order, edit @ranks, place, rank)
}

// Makes the places vacant from a rank on.
internal fn Places.truncate(edit self, count: Size) {
  proved require count <= @count

  @count = count
}

inline fn move_to(edit order: [u32], edit ranks: [u32], place: u32, rank: Size) {
  other = order[rank]
  if other == place { return }
  order.swap(rank, ranks[place])
  ranks.swap(place, other)
}

internal spec fn Places.size(self) -> Int { @order.size }

internal spec fn Places.rank_of(self, place: u32) -> Int { @ranks.get(place) else @order.size }
