// The values on each side of the boundary, and the types that a host can ask for.

// A value as a script has it.
pub type Word = nil | bool(Bool) | int(Int) | float(F64)

// A value as the host has it.
pub type Value =
  | nil
  | bool(Bool)
  | i8(i8)
  | i16(i16)
  | i32(i32)
  | i64(Int)
  | u8(u8)
  | u16(u16)
  | u32(u32)
  | u64(u64)
  | f32(F32)
  | f64(F64)

// The type of a parameter or a result. A value of each type arrives as the case of Value that has
// the same name.
pub type Type = nil | bool | i8 | i16 | i32 | i64 | u8 | u16 | u32 | u64 | f32 | f64

internal fn Type.is_number(self) -> Bool {
  self is :i8 | :i16 | :i32 | :i64 | :u8 | :u16 | :u32 | :u64 | :f32 | :f64
}

// What sort of value a script has.
pub type Kind = nil | bool | int | float

internal fn Word.kind(self) -> Kind {
  match self {
    :nil => :nil
    :bool(_) => :bool
    :int(_) => :int
    :float(_) => :float
  }
}
