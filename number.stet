// Converts numbers exactly, or not at all.
import ./value { Type, Value, Word }

const two_to_63 = 9_223_372_036_854_775_808.0
const two_to_64 = 18_446_744_073_709_551_616.0

// Returns the float that equals an integer, if there is one.
internal inline fn exact_float(n: Int) -> F64? {
  nearest = F64(n)

  // The largest integers round up to 2^63, which isn't an Int.
  if nearest < two_to_63 and Int(nearest) == n { nearest } else { none }
}

// Returns the integer that equals a float, if there is one.
internal inline fn exact_int(x: F64) -> Int? {
  truncated = try x.to_int()
  if F64(truncated) == x { truncated } else { none }
}

// Converts a script's integer. Returns none if the type has no equal number.
internal inline fn from_int(n: Int, wanted: Type) -> Value? {
  claim never allocates

  // An integer type takes exactly the integers in its range, and takes them unchanged.
  claim if range_of(wanted) is some((low, high)) {
    if low <= n <= high {
      result is some(converted) and is_integer(converted, wanted, n)
    } else {
      result is none
    }
  }

  claim (result is not none) == has_equal(wanted, :int(n))
  claim if result is some(converted) { is_equal(converted, :int(n)) and converted.has_type(wanted) }

  match wanted {
    :i64 => :i64(n)
    :i32 => :i32(try i32.of(n))
    :i16 => :i16(try i16.of(n))
    :i8 => :i8(try i8.of(n))
    :u64 => :u64(try u64.of(n))
    :u32 => :u32(try u32.of(n))
    :u16 => :u16(try u16.of(n))
    :u8 => :u8(try u8.of(n))
    :f64 => :f64(try exact_float(n))
    :f32 => :f32(try exact_f32(try exact_float(n)))
    else => none
  }
}

// Converts a script's float. Returns none if the type has no equal number.
internal inline fn from_float(x: F64, wanted: Type) -> Value? {
  claim never allocates
  claim (result is not none) == has_equal(wanted, :float(x))
  claim if result is some(converted) {
    is_equal(converted, :float(x)) and converted.has_type(wanted)
  }

  claim if wanted is :f64 { result is some(:f64(y)) and identical(x, y) }

  match wanted {
    :f64 => :f64(x)
    :f32 => :f32(try exact_f32(x))

    // Every float that's this large is a whole number.
    :u64 if two_to_63 <= x < two_to_64 => :u64(u64(x))
    else => from_int(try exact_int(x), wanted)
  }
}

inline fn exact_f32(x: F64) -> F32? {
  nearest = F32(x)
  if F64(nearest) == x or x.is_nan() { nearest } else { none }
}

// Returns a host's number as a script has it. Returns none for what isn't a number, and for a u64
// that's too large for a script's integers.
internal inline fn to_word(value: Value) -> Word? {
  claim every wanted: Type, n: Int {
    if is_integer(value, wanted, n) { result is some(:int(given)) and given == n }
  }

  claim if value is :u64(n) and n >= 1 << 63 { result is none }
  claim if result is some(word) { is_equal(value, word) }
  claim if value is :f32(_) | :f64(_) { result is some(:float(_)) }
  claim if value is :f64(y) { result is some(:float(x)) and identical(x, y) }

  match value {
    :i8(n) => :int(n)
    :i16(n) => :int(n)
    :i32(n) => :int(n)
    :i64(n) => :int(n)
    :u8(n) => :int(n)
    :u16(n) => :int(n)
    :u32(n) => :int(n)
    :u64(n) => :int(try Int.of(n))
    :f32(x) => :float(x)
    :f64(x) => :float(x)
    else => none
  }
}

// Whether a host's value and a script's are the same number. One NaN is as good as another.
internal spec fn is_equal(value: Value, word: Word) -> Bool {
  match (word, value) {
    (:int(n), :f32(y)) => whole_number(F64(y)) == n
    (:int(n), :f64(y)) => whole_number(y) == n
    (:int(n), _) => integer_in(value) == n
    (:float(x), :f32(y)) => F64(y) == x or (F64(y).is_nan() and x.is_nan())
    (:float(x), :f64(y)) => y == x or (y.is_nan() and x.is_nan())
    (:float(x), _) => whole_number(x) is some(n) and integer_in(value) == n
    else => false
  }
}

// Whether a type has a number that equals a script's. For a float type, that's its nearest one.
internal spec fn has_equal(wanted: Type, word: Word) -> Bool {
  match (word, wanted) {
    (:int(n), :f64) => whole_number(F64(n)) == n
    (:int(n), :f32) => whole_number(F64(n)) == n and F64(F32(F64(n))) == F64(n)
    (:int(n), _) => is_in_range(n, wanted)
    (:float(_), :f64) => true
    (:float(x), :f32) => x.is_nan() or F64(F32(x)) == x
    (:float(x), _) => whole_number(x) is some(n) and is_in_range(n, wanted)
    else => false
  }
}

// The integer that a float equals, if some integer type has it. Dropping the float's fraction has
// to give an integer that gives the float back. From 2^63 up, no float has a fraction.
spec fn whole_number(x: F64) -> Int? {
  if -9_223_372_036_854_775_808.0 <= x < 9_223_372_036_854_775_808.0 {
    if F64(Int(x)) == x { Int(x) } else { none }
  } else if 9_223_372_036_854_775_808.0 <= x < 18_446_744_073_709_551_616.0 {
    u64(x)
  } else {
    none
  }
}

spec fn integer_in(value: Value) -> Int? {
  match value {
    :i8(n) => n
    :i16(n) => n
    :i32(n) => n
    :i64(n) => n
    :u8(n) => n
    :u16(n) => n
    :u32(n) => n
    :u64(n) => n
    else => none
  }
}

spec fn is_in_range(n: Int, wanted: Type) -> Bool {
  range_of(wanted) is some((low, high)) and low <= n <= high
}

// The least and the greatest value of an integer type.
spec fn range_of(wanted: Type) -> (Int, Int)? {
  match wanted {
    :i8 => (-128, 127)
    :i16 => (-32_768, 32_767)
    :i32 => (-(1 << 31), (1 << 31) - 1)
    :i64 => (-(1 << 63), (1 << 63) - 1)
    :u8 => (0, 255)
    :u16 => (0, 65_535)
    :u32 => (0, (1 << 32) - 1)
    :u64 => (0, (1 << 64) - 1)
    else => none
  }
}

// Whether a value is the integer n, in the wanted type.
spec fn is_integer(value: Value, wanted: Type, n: Int) -> Bool {
  match value {
    :i8(held) => wanted is :i8 and held == n
    :i16(held) => wanted is :i16 and held == n
    :i32(held) => wanted is :i32 and held == n
    :i64(held) => wanted is :i64 and held == n
    :u8(held) => wanted is :u8 and held == n
    :u16(held) => wanted is :u16 and held == n
    :u32(held) => wanted is :u32 and held == n
    :u64(held) => wanted is :u64 and held == n
    else => false
  }
}
