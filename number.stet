// Converts numbers exactly, or not at all.
import ./value { Type, Value, Word }

const two_to_63 = 9_223_372_036_854_775_808.0
const two_to_64 = 18_446_744_073_709_551_616.0

// Returns the float that equals an integer, if there is one.
internal inline fn exact_float(n: Int) -> F64? {
  nearest = F64(n)

  // The largest integers round up to 2^63, which isn't an Int.
  if nearest < two_to_63 and Int(nearest) == n { nearest } else { none }
}

// Returns the integer that equals a float, if there is one.
internal inline fn exact_int(x: F64) -> Int? {
  truncated = try x.to_int()
  if F64(truncated) == x { truncated } else { none }
}

// Converts a script's integer. Returns none if the type has no equal number.
internal inline fn from_int(n: Int, wanted: Type) -> Value? {
  claim never allocates

  // An integer type takes exactly the integers in its range, and takes them unchanged.
  claim if range_of(wanted) is some((low, high)) {
    if low <= n <= high {
      result is some(converted) and is_integer(converted, wanted, n)
    } else {
      result is none
    }
  }

  match wanted {
    :i64 => :i64(n)
    :i32 => :i32(try i32.of(n))
    :i16 => :i16(try i16.of(n))
    :i8 => :i8(try i8.of(n))
    :u64 => :u64(try u64.of(n))
    :u32 => :u32(try u32.of(n))
    :u16 => :u16(try u16.of(n))
    :u8 => :u8(try u8.of(n))
    :f64 => :f64(try exact_float(n))
    :f32 => :f32(try exact_f32(try exact_float(n)))
    else => none
  }
}

// Converts a script's float. Returns none if the type has no equal number.
internal inline fn from_float(x: F64, wanted: Type) -> Value? {
  claim never allocates

  match wanted {
    :f64 => :f64(x)
    :f32 => :f32(try exact_f32(x))

    // Every float that's this large is a whole number.
    :u64 if two_to_63 <= x < two_to_64 => :u64(u64(x))
    else => from_int(try exact_int(x), wanted)
  }
}

inline fn exact_f32(x: F64) -> F32? {
  nearest = F32(x)
  if F64(nearest) == x or x.is_nan() { nearest } else { none }
}

// Returns a host's number as a script has it. Returns none for what isn't a number, and for a u64
// that's too large for a script's integers.
internal inline fn to_word(value: Value) -> Word? {
  claim every wanted: Type, n: Int {
    if is_integer(value, wanted, n) { result is some(:int(given)) and given == n }
  }

  claim if value is :u64(n) and n >= 1 << 63 { result is none }

  match value {
    :i8(n) => :int(n)
    :i16(n) => :int(n)
    :i32(n) => :int(n)
    :i64(n) => :int(n)
    :u8(n) => :int(n)
    :u16(n) => :int(n)
    :u32(n) => :int(n)
    :u64(n) => :int(try Int.of(n))
    :f32(x) => :float(x)
    :f64(x) => :float(x)
    else => none
  }
}

// The least and the greatest value of an integer type.
spec fn range_of(wanted: Type) -> (Int, Int)? {
  match wanted {
    :i8 => (-128, 127)
    :i16 => (-32_768, 32_767)
    :i32 => (-(1 << 31), (1 << 31) - 1)
    :i64 => (-(1 << 63), (1 << 63) - 1)
    :u8 => (0, 255)
    :u16 => (0, 65_535)
    :u32 => (0, (1 << 32) - 1)
    :u64 => (0, (1 << 64) - 1)
    else => none
  }
}

// Whether a value is the integer n, in the wanted type.
spec fn is_integer(value: Value, wanted: Type, n: Int) -> Bool {
  match value {
    :i8(held) => wanted is :i8 and held == n
    :i16(held) => wanted is :i16 and held == n
    :i32(held) => wanted is :i32 and held == n
    :i64(held) => wanted is :i64 and held == n
    :u8(held) => wanted is :u8 and held == n
    :u16(held) => wanted is :u16 and held == n
    :u32(held) => wanted is :u32 and held == n
    :u64(held) => wanted is :u64 and held == n
    else => false
  }
}
