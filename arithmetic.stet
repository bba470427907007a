// A script's operators. Integers never wrap, and are never rounded to meet a float.
import ./bytecode { Comparison }
import ./errors { Problem }
import ./heap { Heap }
import ./number { exact_float, exact_int }
import ./value { Word }

internal inline fn add(a: Word, b: Word) -> Word {
  if a is :int(m) and b is :int(n) { return :int(m.checked_add(n) else fail Problem.overflow) }
  (x, y) = floats(a, b)
  :float(x + y)
}

internal inline fn subtract(a: Word, b: Word) -> Word {
  if a is :int(m) and b is :int(n) { return :int(m.checked_sub(n) else fail Problem.overflow) }
  (x, y) = floats(a, b)
  :float(x - y)
}

internal inline fn multiply(a: Word, b: Word) -> Word {
  if a is :int(m) and b is :int(n) { return :int(m.checked_mul(n) else fail Problem.overflow) }
  (x, y) = floats(a, b)
  :float(x * y)
}

// A quotient of integers is rounded toward zero.
internal inline fn divide(a: Word, b: Word) -> Word {
  if a is :int(m) and b is :int(n) {
    if n == 0 { fail Problem.division_by_zero }
    return :int(m.checked_div(n) else fail Problem.overflow)
  }

  (x, y) = floats(a, b)
  :float(x / y)
}

// Takes only integers. The result has the sign of `a`.
internal inline fn remainder(a: Word, b: Word) -> Word {
  m = integer(a)
  n = integer(b)
  if n == 0 { fail Problem.division_by_zero }

  // The least integer has no quotient by -1, but it has a remainder.
  :int(if n == -1 { 0 } else { m % n })
}

internal inline fn compare(comparison: Comparison, a: Word, b: Word, heap: Heap) -> Bool {
  if a is :int(m) and b is :int(n) {
    return match comparison {
      :less => m < n
      :at_most => m <= n
      :equal => m == n
    }
  }

  if comparison is :equal { return are_equal(a, b, heap) }
  (x, y) = floats(a, b)
  if comparison is :less { x < y } else { x <= y }
}

fn are_equal(a: Word, b: Word, heap: Heap) -> Bool {
  match (a, b) {
    (:int(n), :float(x)) | (:float(x), :int(n)) => exact_int(x) == n
    (:text(one), :text(other)) => heap.text(one) == heap.text(other)
    else => a == b
  }
}

internal inline fn integer(word: Word) -> Int {
  :int(n) = word else fail Problem.wrong_kind(word.kind(), :int)
  n
}

// An operand of the wrong kind is reported ahead of an inexact one.
inline fn floats(a: Word, b: Word) -> (F64, F64) {
  match (a, b) {
    (:float(x), :float(y)) => (x, y)
    (:float(x), :int(n)) => (x, exact_float(n) else fail Problem.inexact_operand(n))
    (:int(n), :float(y)) => (exact_float(n) else fail Problem.inexact_operand(n), y)
    (:int(_) | :float(_), _) => fail Problem.wrong_kind(b.kind(), :number)
    else => fail Problem.wrong_kind(a.kind(), :number)
  }
}
