// The values on each side of the boundary, and the types that a host can ask for.
import ./handles { Handle }

// A value as a script has it. A function is a position in the bytecode's list, and a text, a list,
// a record or an object is the place of its node in the heap.
internal type Word =
  | nil
  | bool(Bool)
  | int(Int)
  | float(F64)
  | function(u32)
  | text(u32)
  | list(u32)
  | record(u32)
  | object(u32)

// A value as the host has it.
pub type Value =
  | nil
  | bool(Bool)
  | i8(i8)
  | i16(i16)
  | i32(i32)
  | i64(Int)
  | u8(u8)
  | u16(u16)
  | u32(u32)
  | u64(u64)
  | f32(F32)
  | f64(F64)
  | function(Handle)
  | text(Handle)
  | list(Handle)
  | record(Handle)
  | object(Handle)

// The type of a parameter, a field or a result. A value of each type arrives as the case of Value
// that has the same name. `any` takes every value as it is, so an integer is an i64 and a float is
// an f64.
pub type Type =
  | nil
  | bool
  | i8
  | i16
  | i32
  | i64
  | u8
  | u16
  | u32
  | u64
  | f32
  | f64
  | function
  | text
  | any
  | list(Type)
  | record(layout: Text)
  | object(class: Text)

internal fn Type.is_number(self) -> Bool {
  self is :i8 | :i16 | :i32 | :i64 | :u8 | :u16 | :u32 | :u64 | :f32 | :f64
}

// Whether a value is the case that a type names, among those that need no handle.
internal spec fn Value.has_type(self, type: Type) -> Bool {
  (self, type) is (:nil, :nil) | (:bool(_), :bool) | (:f32(_), :f32) | (:f64(_), :f64)
    or (self, type) is (:i8(_), :i8) | (:i16(_), :i16) | (:i32(_), :i32) | (:i64(_), :i64)
    or (self, type) is (:u8(_), :u8) | (:u16(_), :u16) | (:u32(_), :u32) | (:u64(_), :u64)
}

// Whether a value is the case that a type without parts names. `any` leaves a number as it is.
internal spec fn Value.arrives_as(self, type: Type, word: Word) -> Bool {
  match (type, word) {
    (:any, :int(_)) => self is :i64(_)
    (:any, :float(_)) => self is :f64(_)
    (:any, _) => true
    (:text, _) => self is :text(_)
    (:function, _) => self is :function(_)
    else => @has_type(type)
  }
}

// What sort of value a script has. A misfit says `object_of` where another class was wanted.
pub type Kind =
  | nil
  | bool
  | int
  | float
  | function
  | text
  | list
  | record
  | object
  | object_of(class: Text)

internal fn Word.kind(self) -> Kind {
  match self {
    :nil => :nil
    :bool(_) => :bool
    :int(_) => :int
    :float(_) => :float
    :function(_) => :function
    :text(_) => :text
    :list(_) => :list
    :record(_) => :record
    :object(_) => :object
  }
}

// Returns the place of the node that a word refers to.
internal inline fn Word.place(self) -> u32? {
  if self is :text(place) | :list(place) | :record(place) | :object(place) { place } else { none }
}
