// Checks and converts the values that cross between a script and its host.
part proofs/boundary

import ./errors { Misfit, Misuse, Reason }
import ./fitting { field_of, fits, has_declared_kinds, has_layout }
import ./handles { Handle, Handles, Span }
import ./heap { Heap }
import ./host { Form, Layout, Part, are_ordered }
import ./number
import ./registry { Entry }
import ./value { Kind, Type, Value, Word }

internal data Boundary { handles: Handles, heap: Heap, classes: List<Text> }

// What a value is checked for. One that's shared with a script stays as it is, so its numbers have
// to be of their declared kinds already.
internal type Purpose = convert | share

// Converts a request's arguments, and keeps them in the innermost scope.
internal inline fn Boundary.convert_arguments(
  edit self,
  words: [Word],
  parameters: [Part],
  layouts: [Layout],
) -> Span fails Misfit {
  proved require are_ordered(layouts)

  claim @only_adds_to(old self)
  claim succeeds == every i, word in words {
    i < parameters.size and fits(word, parameters[i].form, layouts, @heap)
  }

  claim if succeeds { @delivers_arguments(result, words, parameters, layouts) }

  span = @handles.add_cells(words.size)
  for i, word in words {
    invariant @only_adds_to(old self) and @handles.has_cells(span)

    invariant every j in 0..i {
      @delivers_at(span.start + j, words[j], parameters[j].form, layouts, span.end)
    }

    converted = @convert(word, parameters[i].form, layouts) catch misfit {
      fail misfit.inside(parameters[i].name)
    }

    @handles.set_cell(span.start + i, converted)
  }

  span
}

// A misfit's path is filled in as it passes up through the callers, so a value that fits never
// pays for one.
internal inline fn Boundary.convert(edit self, word: Word, wanted: Form, layouts: [Layout]) -> Value
    fails Misfit {
  proved require are_ordered(layouts)
  decreases (wanted.reach(), wanted.nesting(), 2)

  claim terminates
  claim @only_adds_to(old self)
  claim succeeds == fits(word, wanted, layouts, @heap)
  claim if succeeds {
    @delivers(result, word, wanted, layouts, (old @handles).cell_count())
  }

  // allow(deep-input): it goes no deeper than the type that the host declared.
  scalar(word, wanted) else @convert_other(word, wanted, layouts)
}

// Converts a value that needs no handle.
internal inline fn scalar(word: Word, wanted: Form) -> Value? {
  claim never allocates
  claim (result is not none) == (wanted is :plain(type) and takes_scalar(type, word))
  claim if result is some(converted) {
    wanted is :plain(type) and converted.has_type(type) and is_same_scalar(converted, word)
  }

  // Nothing is refused that the type has room for. For an f32, that's only tested.
  claim every value: Value {
    if wanted is :plain(type) and type is not :f32 and value.has_type(type) {
      if is_same_scalar(value, word) { result is not none }
    }
  }

  :plain(type) = wanted else return none
  match word {
    :int(n) => number.from_int(n, type)
    :float(x) => number.from_float(x, type)
    :bool(truth) if type is :bool => :bool(truth)
    :nil if type is :nil => some(:nil)
    else => none
  }
}

fn Boundary.convert_other(edit self, word: Word, wanted: Form, layouts: [Layout]) -> Value
    fails Misfit {
  proved require are_ordered(layouts) and not (wanted is :plain(type) and takes_scalar(type, word))
  decreases (wanted.reach(), wanted.nesting(), 1)

  claim @only_adds_to(old self)
  claim succeeds == fits(word, wanted, layouts, @heap)
  claim if succeeds {
    @delivers(result, word, wanted, layouts, (old @handles).cell_count())
  }

  match (word, wanted) {
    (_, :plain(:any)) | (:function(_), :plain(:function)) | (:text(_), :plain(:text)) =>
      @to_value(word)
    (:list(place), :list(item)) =>
      :list(@handles.hold(word, @convert_items(place, item.form(), layouts)))
    (:record(place), :record(layout)) => {
      :record(@handles.hold(word, @convert_fields(place, layout, layouts)))
    }
    (:object(place), :object(class)) if @heap.registry.fits(place, class) =>
      :object(@handles.hold(word))
    else => fail Misfit { path: "", reason: @reason_against(word, wanted, layouts) }
  }
}

fn Boundary.convert_items(edit self, list: u32, wanted: Form, layouts: [Layout]) -> Span
    fails Misfit {
  proved require are_ordered(layouts)
  decreases (wanted.reach(), wanted.nesting(), 3)

  claim @only_adds_to(old self)
  claim succeeds == every each in @heap.items(list) { fits(each, wanted, layouts, @heap) }
  claim if succeeds {
    @handles.has_cells(result)
      and result.start == (old @handles).cell_count()
      and result.end - result.start == @heap.items(list).size
      and every i, each in @heap.items(list) {
        @delivers_at(result.start + i, each, wanted, layouts, result.end)
      }
  }

  count = @heap.words(list).size
  span = @handles.add_cells(count)
  for i in 0..count {
    invariant @only_adds_to(old self) and @handles.has_cells(span)
    invariant every j in 0..i { fits(@heap.items(list)[j], wanted, layouts, @heap) }
    invariant every j in 0..i {
      @delivers_at(span.start + j, @heap.items(list)[j], wanted, layouts, span.end)
    }

    converted = @convert(@heap.words(list)[i], wanted, layouts) catch misfit {
      fail misfit.inside("[{i}]")
    }

    @handles.set_cell(span.start + i, converted)
  }

  span
}

fn Boundary.convert_fields(edit self, record: u32, number: u32, layouts: [Layout]) -> Span
    fails Misfit {
  proved require are_ordered(layouts)
  decreases (Int(number) + 1, 0, 0)

  claim @only_adds_to(old self)
  claim succeeds == fits(:record(record), :record(number), layouts, @heap)
  claim if succeeds {
    @handles.has_cells(result)
      and result.start == (old @handles).cell_count()
      and result.end - result.start == layouts[number].fields.size
      and every i, field in layouts[number].fields {
        @delivers_at(
          result.start + i,
          field_of(record, layouts[number], i, @heap),
          field.form,
          layouts,
          result.end,
        )
      }
  }

  layout = layouts[number]
  if @heap.shape(record) != layout.placement.shape { fail @wrong_shape(record, layout) }
  span = @handles.add_cells(layout.fields.size)
  for i, field in layout.fields {
    invariant @only_adds_to(old self) and @handles.has_cells(span)
    invariant every j in 0..i {
      fits(field_of(record, layout, j, @heap), layout.fields[j].form, layouts, @heap)
    }

    invariant every j in 0..i {
      @delivers_at(
        span.start + j,
        field_of(record, layout, j, @heap),
        layout.fields[j].form,
        layouts,
        span.end,
      )
    }

    word = @heap.field(record, layout.placement, i)
    converted = @convert(word, field.form, layouts) catch misfit {
      fail misfit.inside(".{field.name}")
    }

    @handles.set_cell(span.start + i, converted)
  }

  span
}

fn Boundary.reason_against(self, word: Word, wanted: Form, layouts: [Layout]) -> Reason {
  name = wanted.describe(layouts, @classes)
  wants_number = wanted is :plain(type) and type.is_number()
  match word {
    :int(n) if wants_number => :inexact(:i64(n), name)
    :float(x) if wants_number => :inexact(:f64(x), name)
    :object(place) if wanted is :object(class) => {
      found = @entry(place).class
      if found == class { :revoked(name) } else { :wrong_kind(:object_of(@classes[found]), name) }
    }
    else => :wrong_kind(word.kind(), name)
  }
}

// An extra field is refused too, or a misspelled or newer field would be dropped in silence.
fn Boundary.wrong_shape(self, record: u32, layout: Layout) -> Misfit {
  shapes = @heap.shapes
  shape = @heap.shape(record)
  for field in layout.fields {
    if shapes.position_of_text(shape, field.name) is none {
      return Misfit { path: ".{field.name}", reason: :missing_field }
    }
  }

  extra = shapes.fields_of(shape)
      .first_where(name => shapes.position(layout.placement.shape, name) is none)
    else panic("two shapes differ in some field")

  Misfit { path: ".{shapes.name(extra)}", reason: :extra_field }
}

// Says why the arguments don't fit, or returns none if they do.
internal fn Boundary.first_misfit(
  self,
  words: [Word],
  parameters: [Part],
  layouts: [Layout],
) -> Misfit? {
  proved require are_ordered(layouts)

  for i, word in words {
    @check(word, parameters[i].form, layouts, :convert) catch misfit {
      return misfit.inside(parameters[i].name)
    }
  }

  none
}

// Fails at the first part that's wrong for the purpose. It only reads, so a value that fits takes
// no memory.
internal inline fn Boundary.check(
  self,
  word: Word,
  wanted: Form,
  layouts: [Layout],
  purpose: Purpose,
) fails Misfit {
  proved require are_ordered(layouts)
  decreases (wanted.reach(), wanted.nesting(), 1)

  claim terminates
  claim succeeds == @suits(word, wanted, layouts, purpose)

  // allow(deep-input): it goes no deeper than the type that the host declared.
  if scalar(word, wanted) is none { return @check_other(word, wanted, layouts, purpose) }
  if purpose is :share and (word is :float(_)) != (wanted is :plain(:f32 | :f64)) {
    fail Misfit { path: "", reason: :wrong_kind(word.kind(), wanted.describe(layouts, @classes)) }
  }
}

// `takes_other` in overloads.stet walks a value in the same way, and says why it's separate.
fn Boundary.check_other(self, word: Word, wanted: Form, layouts: [Layout], purpose: Purpose)
    fails Misfit {
  proved require are_ordered(layouts) and not (wanted is :plain(type) and takes_scalar(type, word))
  decreases (wanted.reach(), wanted.nesting(), 0)

  claim succeeds == @suits(word, wanted, layouts, purpose)

  match (word, wanted) {
    (_, :plain(:any)) | (:function(_), :plain(:function)) | (:text(_), :plain(:text)) => {}
    (:list(place), :list(item)) => {
      form = item.form()
      for i, each in @heap.words(place) {
        @check(each, form, layouts, purpose) catch misfit { fail misfit.inside("[{i}]") }
      }
    }
    (:record(place), :record(number)) => {
      layout = layouts[number]
      if @heap.shape(place) != layout.placement.shape { fail @wrong_shape(place, layout) }
      for i, field in layout.fields {
        each = @heap.field(place, layout.placement, i)
        @check(each, field.form, layouts, purpose) catch misfit {
          fail misfit.inside(".{field.name}")
        }
      }
    }
    (:object(place), :object(class)) if @heap.registry.fits(place, class) => {}
    else => fail Misfit { path: "", reason: @reason_against(word, wanted, layouts) }
  }
}

// Gives the host a value as it is. A handle belongs to the innermost scope.
internal inline fn Boundary.to_value(edit self, word: Word) -> Value {
  claim stands_for(result, word, @handles) and result.arrives_as(:any, word)

  match word {
    :nil => :nil
    :bool(truth) => :bool(truth)
    :int(n) => :i64(n)
    :float(x) => :f64(x)
    :function(_) => :function(@handles.hold(word))
    :text(_) => :text(@handles.hold(word))
    :list(_) => :list(@handles.hold(word))
    :record(_) => :record(@handles.hold(word))
    :object(_) => :object(@handles.hold(word))
  }
}

// Takes a value from the host as it is.
internal inline fn Boundary.to_word(self, given: Value) -> Word fails Misfit | Misuse {
  claim if succeeds { stands_for(given, result, @handles) }

  // Of the values that need no handle, only a u64 that's too large is refused.
  claim if given is not :function(_) | :text(_) | :list(_) | :record(_) | :object(_) {
    fails == (given is :u64(n) and n >= 1 << 63)
  }

  match given {
    :nil => :nil
    :bool(truth) => :bool(truth)
    :function(handle) => @held_as(handle, :function)
    :text(handle) => @held_as(handle, :text)
    :list(handle) => @held_as(handle, :list)
    :record(handle) => @held_as(handle, :record)
    :object(handle) => @held_as(handle, :object)
    else => number_to_word(given)
  }
}

internal inline fn number_to_word(given: Value) -> Word fails Misfit {
  number.to_word(given) else fail Misfit { path: "", reason: :inexact(given, "i64") }
}

// Takes a value from the host as a declared type, so that 2 becomes 2.0 where an f64 was promised.
// A list or a record is shared with the script, so it's checked but not changed.
internal inline fn Boundary.to_declared_word(
  self,
  given: Value,
  declared: Form,
  layouts: [Layout],
) -> Word fails Misfit | Misuse {
  proved require are_ordered(layouts)

  claim if succeeds { stands_for(given, result, @handles) }

  // A u64 may fit its type and still be too large for a script.
  claim if @to_word(given) returns word {
    is_too_large =
      declared is :plain(:u64) and word is :float(x) and x >= 9_223_372_036_854_775_808.0
    purpose: Purpose = if declared is :plain(_) { :convert } else { :share }
    succeeds == (@suits(word, declared, layouts, purpose) and not is_too_large)
  }

  // A script gets a float where it was promised one, and an integer for any other type of number.
  claim if succeeds { has_declared_kinds(result, declared, layouts, @heap) }

  word = @to_word(given)
  if scalar(word, declared) is some(converted) { return @to_word(converted) }
  @check(word, declared, layouts, :share)
  word
}

internal inline fn Boundary.held(self, handle: Handle) -> Word fails Misuse {
  @handles.get(handle) else fail :expired_handle
}

internal fn Boundary.held_as(self, handle: Handle, wanted: Kind) -> Word fails Misuse {
  word = @held(handle)
  if word.kind() != wanted { fail :wrong_handle(word.kind(), wanted) }
  word
}

// Returns the place in the heap of a held text, list, record or object.
internal fn Boundary.place(self, handle: Handle, wanted: Kind) -> u32 fails Misuse {
  @held_as(handle, wanted).place() else panic("only the kinds in the heap are asked for")
}

internal fn Boundary.entry(self, place: u32) -> Entry {
  @heap.registry.get(place) else panic("an object that can be reached hasn't been freed")
}

internal spec fn Boundary.suits(
  self,
  word: Word,
  wanted: Form,
  layouts: [Layout],
  purpose: Purpose,
) -> Bool {
  fits(word, wanted, layouts, @heap)
    and (purpose is :convert or has_declared_kinds(word, wanted, layouts, @heap))
}

// Whether a type has a value that needs no handle and is the same as a script's.
internal spec fn takes_scalar(type: Type, word: Word) -> Bool {
  (word, type) is (:nil, :nil) | (:bool(_), :bool) or number.has_equal(type, word)
}

internal spec fn is_same_scalar(value: Value, word: Word) -> Bool {
  match word {
    :nil => value is :nil
    :bool(truth) => value is :bool(given) and given == truth
    else => number.is_equal(value, word)
  }
}

// Whether a host's value is a script's, either as it is or through a handle that hasn't expired.
internal spec fn stands_for(value: Value, word: Word, handles: Handles) -> Bool {
  match (value, word) {
    (:function(handle), :function(_))
      | (:text(handle), :text(_))
      | (:list(handle), :list(_))
      | (:record(handle), :record(_))
      | (:object(handle), :object(_)) => identical(handles.get(handle), some(word))
    else => is_same_scalar(value, word)
  }
}

// Whether nothing has changed, but for new handles and cells in the innermost scope.
internal spec fn Boundary.only_adds_to(self, earlier: Boundary) -> Bool {
  @handles.only_adds_to(earlier.handles) and identical(@heap, earlier.heap)
}

// Whether a host's value is a script's as a declared type, all the way down, with each number
// unchanged. Its parts are in the cells from `first` on.
internal spec fn Boundary.delivers(
  self,
  value: Value,
  word: Word,
  wanted: Form,
  layouts: [Layout],
  first: Int,
) -> Bool {
  decreases (wanted.reach(), wanted.nesting(), 0)

  stands_for(value, word, @handles) and match (value, word, wanted) {
    (_, _, :plain(type)) => value.arrives_as(type, word)
    (:object(_), _, :object(_)) => true
    (:list(handle), :list(place), :list(item)) => @handles.span_of(handle) is some(span)
      and span.start >= first
      and span.end - span.start == @heap.items(place).size
      and every i, each in @heap.items(place) {
        @delivers_at(span.start + i, each, item.form(), layouts, first)
      }
    (:record(handle), :record(place), :record(number))
      if has_layout(place, number, layouts, @heap) => @handles.span_of(handle) is some(span)
        and span.start >= first
        and span.end - span.start == layouts[number].fields.size
        and every i, field in layouts[number].fields {
          @delivers_at(
            span.start + i,
            field_of(place, layouts[number], i, @heap),
            field.form,
            layouts,
            first,
          )
        }
    else => false
  }
}

spec fn Boundary.delivers_at(
  self,
  cell: Int,
  word: Word,
  wanted: Form,
  layouts: [Layout],
  first: Int,
) -> Bool {
  decreases (wanted.reach(), wanted.nesting(), 1)

  @handles.cell(cell) is some(value) and @delivers(value, word, wanted, layouts, first)
}

internal spec fn Boundary.delivers_arguments(
  self,
  span: Span,
  words: [Word],
  parameters: [Part],
  layouts: [Layout],
) -> Bool {
  span.end - span.start == words.size and every i, word in words {
    i < parameters.size
      and @delivers_at(span.start + i, word, parameters[i].form, layouts, span.end)
  }
}
