// The script values that the host holds, and the nested scopes that own them.
//
// Every handle and every scope gets a generation that the table has never given out before. So a
// closed scope's slots can be used again: whatever fills them later has another generation.
import ./filled { Filled }
import ./places { Places }
import ./value { Value, Word }

// Refers to a script's value until its scope closes or it's released, and to nothing after that.
pub type Handle { generation: Int, index: u32, is_kept: Bool }
Handle is Equal

pub Handle is Shown {
  fn text(self) -> Text { "a handle" }
}

// Owns the handles that are made while it's the innermost open scope.
pub type Scope { generation: Int, internal readonly depth: Size }
Scope is Equal

// A slot whose handle was released has no word. A converted list or record has parts, which are in
// the same scope as its slot.
type Slot { generation: Int, word: Word?, parts: Span? = none, next_spare: u32? = none }
type OpenScope { generation: Int, first_slot: Size, first_cell: Size, outer_spare: u32? }

// A row of cells.
internal data Span { start: u32, end: u32 }

internal type Handles {
  scoped: List<Slot> = [],
  scopes: List<OpenScope> = [],

  // Each scope's released slots are linked by `next_spare`, to be used again. This is the first of
  // the innermost scope's. While a scope is open, its `outer_spare` is that of the one around it.
  spare: u32? = none,

  kept: List<Slot> = [],
  next_generation: Int,

  // The slots that have a word, so that the collector needn't visit the rest.
  scoped_in_use: Filled = Filled(),
  kept_in_use: Places = Places(),

  // Converted values, which last as long as the scope that they were added in.
  cells: List<Value> = [],
}
  claim every slot in @scoped { slot.generation < @next_generation }
  claim every slot in @kept { slot.generation < @next_generation }
  claim every scope in @scopes {
    scope.generation < @next_generation and scope.first_slot <= @scoped.size
  }

  claim every i in 0..@scopes.size {
    every j in 0..i { @scopes[j].first_slot <= @scopes[i].first_slot }
  }

  // A slot's parts last at least as long as it does.
  claim every scope in @scopes { scope.first_cell <= @cells.size }
  claim every i in 0..@scopes.size {
    every j in 0..i { @scopes[j].first_cell <= @scopes[i].first_cell }
  }

  claim every i, slot in @scoped {
    if slot.parts is some(span) {
      @has_cells(span)
        and every scope in @scopes { i >= scope.first_slot or span.end <= scope.first_cell }
    }
  }

  // Just the slots that have a word are in use.
  claim @scoped_in_use.listed_end <= @scoped.size and @kept_in_use.size() == @kept.size
  claim every index: u32 {
    if index < @scoped.size {
      @scoped_in_use.has(index) == (@scoped[index].word is not none)
    }
  }

  claim every index: u32 {
    if index < @kept.size { @kept_in_use.has(index) == (@kept[index].word is not none) }
  }

  // A handle that has expired stays expired, and one that hasn't never changes its value.
  claim every method {
    every handle: Handle {
      if (old self).gave_out(handle) {
        @gave_out(handle) and (@get(handle) is none or @preserves_value(old self, handle))
      }
    }
  }

internal fn Handles.new(first_generation: Int) -> Handles {
  Handles { next_generation: first_generation }
}

internal fn Handles.reserve(edit self, scopes: Size, values: Size) {
  @scopes.reserve(scopes)
  @scoped.reserve(values)
  @scoped_in_use.reserve(values)
  @cells.reserve(values)
}

// Returns none if the handle has expired.
internal inline fn Handles.get(self, handle: Handle) -> Word? {
  claim never allocates

  slot = try if handle.is_kept { @kept.get(handle.index) } else { @scoped.get(handle.index) }
  if slot.generation == handle.generation { slot.word } else { none }
}

// Holds a value until the innermost scope closes.
internal fn Handles.hold(edit self, word: Word, parts: Span? = none) -> Handle {
  proved require if parts is some(span) { @has_cells(span) }

  claim identical(@get(result), some(word)) and @gave_out(result)
  claim @span_of(result) == parts
  claim every other: Handle { other == result or @preserves_value(old self, other) }
  claim every scope: Scope {
    if @is_open(scope) { @is_within(result, scope) }
  }

  slot = Slot { generation: @next_generation, word, parts }
  @next_generation += 1
  index = @spare else u32(@scoped.size)
  if @spare is none {
    @scoped.push(slot)
    @scoped_in_use.make_room(index)
  } else {
    if not @can_reuse(index) { panic("a spare slot is an empty one in the innermost scope") }
    @spare = replace(edit @scoped[index], slot).next_spare
    @scoped_in_use.add(index)
  }

  Handle { generation: slot.generation, index, is_kept: false }
}

inline fn Handles.can_reuse(self, index: Int) -> Bool {
  index >= (@scopes.last()?.first_slot else 0) and @scoped[index].word is none
}

// Holds a value until it's released, whatever scopes close.
internal fn Handles.keep(edit self, word: Word) -> Handle {
  claim identical(@get(result), some(word)) and @gave_out(result)
  claim every other: Handle { other == result or @preserves_value(old self, other) }
  claim every scope: Scope { not @is_within(result, scope) }
  claim @parts(result) is none

  slot = Slot { generation: @next_generation, word }
  @next_generation += 1
  index = @kept_in_use.add_any()
  if index < @kept.size { @kept[index] = slot } else { @kept.push(slot) }
  Handle { generation: slot.generation, index, is_kept: true }
}

// Returns false if the handle had already expired.
internal fn Handles.release(edit self, handle: Handle) -> Bool {
  claim result == ((old self).get(handle) is not none) and @get(handle) is none
  claim every other: Handle { other == handle or @preserves_value(old self, other) }

  if @get(handle) is none { return false }
  if handle.is_kept {
    @kept[handle.index].word = none
    @kept_in_use.remove(handle.index)
  } else {
    depth = @scopes.partition_point(scope => scope.first_slot <= handle.index)
    edit spare = if depth < @scopes.size { @scopes[depth].outer_spare } else { @spare }
    @scoped[handle.index].word = none
    @scoped[handle.index].next_spare = replace(edit spare, handle.index)
    @scoped_in_use.remove(handle.index)
  }

  true
}

internal inline fn Handles.open(edit self) -> Scope {
  claim @is_open(result) and not (old self).is_open(result)
  claim every handle: Handle { @preserves_value(old self, handle) }
  claim every handle: Handle {
    if @get(handle) is not none { not @is_within(handle, result) }
  }

  scope = Scope { generation: @next_generation, depth: @scopes.size }
  @scopes.push(OpenScope {
    generation: scope.generation,
    first_slot: @scoped.size,
    first_cell: @cells.size,
    outer_spare: @spare.take(),
  })

  @next_generation += 1
  scope
}

internal inline fn Handles.is_open(self, scope: Scope) -> Bool {
  scope.depth < @scopes.size and @scopes[scope.depth].generation == scope.generation
}

// Closes a scope, and any that are open inside it.
internal inline fn Handles.close(edit self, scope: Scope) {
  require @is_open(scope)

  claim every other: Scope {
    @is_open(other) == ((old self).is_open(other) and other.depth < scope.depth)
  }

  claim every handle: Handle {
    if (old self).is_within(handle, scope) {
      @get(handle) is none
    } else {
      @preserves_value_and_parts(old self, handle)
    }
  }

  first_slot = @scopes[scope.depth].first_slot
  @scoped_in_use.truncate(first_slot)
  @scoped.truncate(first_slot)
  @cells.truncate(@scopes[scope.depth].first_cell)
  @spare = @scopes[scope.depth].outer_spare
  @scopes.truncate(scope.depth)
}

// Counts the handles that haven't expired.
internal fn Handles.live_count(self) -> Int { @scoped_count() + @kept_in_use.count }

inline fn Handles.scoped_count(self) -> Int { @scoped_in_use.count(@scoped.size) }

// Returns the value of one of those. The scoped ones are ranked first.
internal inline fn Handles.live_word(self, rank: Size) -> Word {
  claim every handle: Handle {
    if @get(handle) is some(word) and @rank_of(handle) == rank { identical(result, word) }
  }

  slot = if rank < @scoped_count() {
    @scoped[@scoped_in_use.at(rank)]
  } else {
    @kept[@kept_in_use.at(rank - @scoped_count())]
  }

  slot.word else panic("a slot that's in use has a word")
}

// Tests use this, to see that no room is left taken.
internal fn Handles.slot_count(self) -> Int { @scoped.size + @kept.size }

// Adds cells to the innermost scope, for the caller to fill in.
internal inline fn Handles.add_cells(edit self, count: Size) -> Span {
  start = u32(@cells.size)

  // For a few cells, this is faster than `grow_by`, which calls the runtime.
  for _ in 0..count { @cells.push(:nil) }
  Span { start, end: u32(@cells.size) }
}

internal inline fn Handles.set_cell(edit self, at: Size, value: Value) { @cells[at] = value }

internal inline fn Handles.cells_in(self, span: Span) -> [Value] { @cells[span.start..span.end] }

// Returns none if the handle has expired, or wasn't held with parts.
internal inline fn Handles.parts(self, handle: Handle) -> [Value]? {
  claim if @span_of(handle) is some(span) {
    result is some(values) and @has_at(span, values)
  } else {
    result is none
  }

  if handle.is_kept or @get(handle) is none { return none }
  @cells_in(try @scoped[handle.index].parts)
}

// True of every handle that this table has returned.
internal spec fn Handles.gave_out(self, handle: Handle) -> Bool {
  handle.generation < @next_generation
}

// Where a handle's parts are. Only the slot that was made for it can say.
internal spec fn Handles.span_of(self, handle: Handle) -> Span? {
  slot = try @scoped.get(handle.index)
  is_its_own = not handle.is_kept and slot.generation == handle.generation
  if is_its_own and slot.word is not none { slot.parts } else { none }
}

internal spec fn Handles.rank_of(self, handle: Handle) -> Int {
  if handle.is_kept {
    @scoped_count() + @kept_in_use.rank_of(handle.index)
  } else {
    @scoped_in_use.rank_of(handle.index)
  }
}

internal spec fn Handles.cell(self, at: Int) -> Value? {
  if 0 <= at < @cells.size { @cells[at] } else { none }
}

internal spec fn Handles.has_at(self, span: Span, values: [Value]) -> Bool {
  @has_cells(span) and identical(values, @cells[span.start..span.end])
}

internal spec fn Handles.has_cells(self, span: Span) -> Bool {
  span.start <= span.end <= @cells.size
}

internal spec fn Handles.cell_count(self) -> Int { @cells.size }

// Whether a handle belongs to an open scope, or to one inside it.
internal spec fn Handles.is_within(self, handle: Handle, scope: Scope) -> Bool {
  not handle.is_kept
    and scope.depth < @scopes.size
    and handle.index >= @scopes[scope.depth].first_slot
}

// Whether a scope was opened in this table, and has since been closed.
internal spec fn Handles.has_closed(self, scope: Scope) -> Bool {
  scope.generation < @next_generation and not @is_open(scope)
}

// Whether a handle has the value that it had. Any parts are in the same cells, but this says
// nothing of what's in those.
internal spec fn Handles.preserves_value(self, earlier: Handles, handle: Handle) -> Bool {
  identical(@get(handle), earlier.get(handle)) and @span_of(handle) == earlier.span_of(handle)
}

// Whether a handle has the value that it had, and the same parts too.
internal spec fn Handles.preserves_value_and_parts(self, earlier: Handles, handle: Handle) -> Bool {
  @preserves_value(earlier, handle)
    and if @span_of(handle) is some(span) {
      every at in Int(span.start)..Int(span.end) { identical(@cell(at), earlier.cell(at)) }
    }
}

// Whether what had expired or closed still has, and every other handle that was given out either
// reads as it did or has expired since.
internal spec fn Handles.preserves_or_expires_handles(self, earlier: Handles) -> Bool {
  (every scope: Scope { not earlier.has_closed(scope) or @has_closed(scope) })
    and every handle: Handle {
      if earlier.gave_out(handle) {
        @gave_out(handle) and (@get(handle) is none or @preserves_value_and_parts(earlier, handle))
      }
    }
}

// Whether a scope has closed, and taken just its own handles with it.
internal spec fn Handles.is_after_closing(self, earlier: Handles, scope: Scope) -> Bool {
  @has_closed(scope) and every handle: Handle {
    if earlier.get(handle) is not none {
      if earlier.is_within(handle, scope) {
        @get(handle) is none
      } else {
        @preserves_value_and_parts(earlier, handle)
      }
    }
  }
}

// Whether no handle has expired or changed. It says nothing of those that had expired already.
internal spec fn Handles.preserves_all_handles(self, earlier: Handles) -> Bool {
  every handle: Handle {
    earlier.get(handle) is none or @preserves_value_and_parts(earlier, handle)
  }
}

// Whether the table is as it was, but for new handles and cells in its innermost scope.
internal spec fn Handles.only_adds_to(self, earlier: Handles) -> Bool {
  @scopes == earlier.scopes
    and identical(@kept, earlier.kept)
    and @next_generation >= earlier.next_generation
    and @scoped.size >= earlier.scoped.size
    and @cells.size >= earlier.cells.size
    and (every i, slot in @scoped {
      (i < earlier.scoped.size and identical(slot, earlier.scoped[i]))
        or ((i >= earlier.scoped.size or earlier.can_reuse(i))
          and slot.generation >= earlier.next_generation)
    })
    and every i, cell in earlier.cells { identical(@cells[i], cell) }
}

// Whether the table has just the scopes, handles and cells that it had.
internal spec fn Handles.is_as(self, earlier: Handles) -> Bool {
  @only_adds_to(earlier)
    and identical(@scoped, earlier.scoped)
    and @cells.size == earlier.cells.size
}
