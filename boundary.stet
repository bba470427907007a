// Checks and converts the values that cross between a script and its host.
import ./errors { Misfit, Misuse, Reason }
import ./handles { Handle, Handles, Span }
import ./heap { Heap }
import ./host { Signature }
import ./number
import ./value { Kind, Type, Value, Word }

internal data Boundary { handles: Handles, heap: Heap }

// Converts a request's arguments, and keeps them in the innermost scope.
internal inline fn Boundary.convert_arguments(
  edit self,
  words: [Word],
  signature: Signature,
) -> Span fails Misfit {
  span = @handles.add_cells(words.size)
  for i, word in words {
    converted = @convert(word, signature.parameters[i].1) catch misfit {
      fail misfit.inside(signature.parameters[i].0)
    }

    @handles.set_cell(span.start + i, converted)
  }

  span
}

// A misfit's path is filled in as it passes up through the callers, so a value that fits never
// pays for one.
internal inline fn Boundary.convert(edit self, word: Word, wanted: Type) -> Value fails Misfit {
  scalar(word, wanted) else @convert_other(word, wanted)
}

fn Boundary.convert_other(edit self, word: Word, wanted: Type) -> Value fails Misfit {
  match (word, wanted) {
    (_, :any) | (:function(_), :function) | (:text(_), :text) => @to_value(word)
    else => fail @misfit(word, wanted)
  }
}

// Converts a value that needs no handle.
inline fn scalar(word: Word, wanted: Type) -> Value? {
  claim never allocates

  match word {
    :int(n) => number.from_int(n, wanted)
    :float(x) => number.from_float(x, wanted)
    :bool(truth) if wanted is :bool => :bool(truth)
    :nil if wanted is :nil => some(:nil)
    else => none
  }
}

fn Boundary.misfit(self, word: Word, wanted: Type) -> Misfit {
  reason: Reason = match word {
    :int(n) if wanted.is_number() => :inexact(:i64(n), wanted.name)
    :float(x) if wanted.is_number() => :inexact(:f64(x), wanted.name)
    else => :wrong_kind(word.kind(), wanted.name)
  }

  Misfit { path: "", reason }
}

// Gives the host a value as it is. A handle belongs to the innermost scope.
internal inline fn Boundary.to_value(edit self, word: Word) -> Value {
  match word {
    :nil => :nil
    :bool(truth) => :bool(truth)
    :int(n) => :i64(n)
    :float(x) => :f64(x)
    :function(_) => :function(@handles.hold(word))
    :text(_) => :text(@handles.hold(word))
    :list(_) => :list(@handles.hold(word))
    :record(_) => :record(@handles.hold(word))
  }
}

// Takes a value from the host as it is.
internal inline fn Boundary.to_word(self, given: Value) -> Word fails Misfit | Misuse {
  match given {
    :nil => :nil
    :bool(truth) => :bool(truth)
    :function(handle) => @held_as(handle, :function)
    :text(handle) => @held_as(handle, :text)
    :list(handle) => @held_as(handle, :list)
    :record(handle) => @held_as(handle, :record)
    else => number.to_word(given) else fail Misfit { path: "", reason: :inexact(given, "i64") }
  }
}

// Takes a value from the host as a declared type, so that 2 becomes 2.0 where an f64 was promised.
internal inline fn Boundary.to_declared_word(self, given: Value, declared: Type) -> Word
    fails Misfit | Misuse {
  word = @to_word(given)
  if scalar(word, declared) is some(converted) { return @to_word(converted) }
  if not (declared is :any or (word, declared) is (:function(_), :function) | (:text(_), :text)) {
    fail @misfit(word, declared)
  }

  word
}

internal inline fn Boundary.held(self, handle: Handle) -> Word fails Misuse {
  @handles.get(handle) else fail :expired_handle
}

internal fn Boundary.held_as(self, handle: Handle, wanted: Kind) -> Word fails Misuse {
  word = @held(handle)
  if word.kind() != wanted { fail :wrong_handle(word.kind(), wanted) }
  word
}

// Returns the position in the heap of a held text, list or record.
internal fn Boundary.object(self, handle: Handle, wanted: Kind) -> u32 fails Misuse {
  @held_as(handle, wanted).object() else panic("only the kinds in the heap are asked for")
}
