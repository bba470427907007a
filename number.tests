// The model uses no conversion between integers and floats. It writes each finite number as an odd
// integer times a power of two, and asks whether a type has room for those.
data Exact { odd: i128, power: Int }

fn exact(whole: i128, scale: Int = 0) -> Exact {
  if whole == 0 { return Exact { odd: 0, power: 0 } }
  var odd = whole, power = scale
  while odd % 2 == 0 {
    odd /= 2
    power += 1
  }

  Exact { odd, power }
}

fn exact_of_float(x: F64) -> Exact {
  exponent = Int((x.bits() >> 52) & 0x7ff)
  fraction = i128(x.bits() & 0xf_ffff_ffff_ffff)
  size = if exponent == 0 { fraction } else { fraction + (1 << 52) }
  exact(if x.bits() >> 63 == 1 { -size } else { size }, max(exponent, 1) - 1075)
}

fn Exact.width(self) -> Int { u64(@odd.abs()).bit_width() }

fn Exact.is_float(self, digits: Int, least_power: Int, greatest_power: Int) -> Bool {
  @width() <= digits and @power >= least_power and @power + @width() <= greatest_power
}

fn Exact.is_between(self, low: i128, high: i128) -> Bool {
  if @power < 0 or @power + @width() > 65 { return false }
  var whole = @odd
  for _ in 0..@power { whole *= 2 }
  low <= whole <= high
}

fn Exact.is_in(self, wanted: Type) -> Bool {
  match wanted {
    :i8 => @is_between(-128, 127)
    :i16 => @is_between(-32_768, 32_767)
    :i32 => @is_between(-2_147_483_648, 2_147_483_647)
    :i64 => @is_between(Int.min_value(), Int.max_value())
    :u8 => @is_between(0, 255)
    :u16 => @is_between(0, 65_535)
    :u32 => @is_between(0, 4_294_967_295)
    :u64 => @is_between(0, u64.max_value())
    :f32 => @is_float(24, -149, 128)
    :f64 => @is_float(53, -1074, 1024)
    else => false
  }
}

fn exact_of_value(value: Value) -> Exact {
  match value {
    :i8(n) => exact(n)
    :i16(n) => exact(n)
    :i32(n) => exact(n)
    :i64(n) => exact(n)
    :u8(n) => exact(n)
    :u16(n) => exact(n)
    :u32(n) => exact(n)
    :u64(n) => exact(n)
    :f32(x) => exact_of_float(x)
    :f64(x) => exact_of_float(x)
    else => panic("only numbers are compared")
  }
}

const types: List<Type> = [:nil, :bool, :i8, :i16, :i32, :i64, :u8, :u16, :u32, :u64, :f32, :f64]

fn expect_exact(number: Exact, wanted: Type, converted: Value?) {
  expect (converted is not none) == number.is_in(wanted)
  value = converted else return
  expect value.name == wanted.name and exact_of_value(value) == number
}

fn check_int(n: Int) {
  for wanted in types { expect_exact(exact(n), wanted, from_int(n, wanted)) }
}

fn check_float(x: F64) {
  for wanted in types {
    expect_exact(exact_of_float(x), wanted, from_float(x, wanted))
  }
}

test "an integer converts just when the type has its equal" (n: Int) { check_int(n) }

test "a float converts just when the type has its equal" (x: F64) {
  if x.is_finite() { check_float(x) } else { expect from_float(x, :i64) is none }
}

test "integers near each power of two" {
  for power in 0..=63 {
    for offset in -3..=3 {
      for sign in [1, -1] {
        if Int.of(i128(u64(1) << power) * sign + offset) is some(n) { check_int(n) }
      }
    }
  }
}

test "floats near each power of two" {
  for power in -1074..=1023 {
    x = 1.0.ldexp(power)
    below = x.nextafter(0.0)
    for near in [x, below, x.nextafter(F64.infinity()), x - 1.0, x + x / 8_388_608.0] {
      check_float(near)
      check_float(-near)
    }
  }
}

test "infinities and NaN convert only to floats" {
  for x in [F64.infinity(), -F64.infinity(), F64.nan()] {
    for wanted in types {
      expect (from_float(x, wanted) is not none) == (wanted is :f32 | :f64)
    }
  }

  expect from_float(-F64.infinity(), :f32) == :f32(-F32.infinity())
  expect from_float(F64.nan(), :f32) is some(:f32(x)) and x.is_nan()
}

test "negative zero is the integer 0, and keeps its sign as a float" {
  expect from_float(-0.0, :u8) == :u8(0)
  expect from_float(-0.0, :f32) is some(:f32(x)) and x.bits() == 0x8000_0000
}

expect to_word(:u64(0x7fff_ffff_ffff_ffff)) == :int(Int.max_value())
expect to_word(:u64(0x8000_0000_0000_0000)) is none
expect to_word(:f32(0.1)) == :float(0.100_000_001_490_116_12)
