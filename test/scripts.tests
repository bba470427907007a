// Scripts that run without their host's help.
import hostcall { Block, Expr, Fault, Host, Machine, Misfit, Problem, Script, Step }
import ./support/helpers { count_down, fault_text }

fn evaluate(expr: Expr) -> Step<Int> {
  var script = Script()
  script.define("main", [], (edit body) => body.return(expr))
  var machine = Machine(Host<Int>(), script)
  machine.call("main", [])
}

fn stopped(problem: Problem) -> Step<Int> { :failed(Fault { problem, function: "main" }) }

const least: Expr = :int(Int.min_value())
const greatest: Expr = :int(Int.max_value())
const trap: Expr = :divide(:int(1), :int(0))

expect evaluate(:subtract(:multiply(:int(6), :int(7)), :int(2))) == :done(:i64(40))
expect evaluate(:add(:int(1), :float(0.5))) == :done(:f64(1.5))
expect evaluate(:divide(:int(-7), :int(2))) == :done(:i64(-3))
expect evaluate(:remainder(:int(-7), :int(2))) == :done(:i64(-1))
expect evaluate(:remainder(least, :int(-1))) == :done(:i64(0))
expect evaluate(:equal(:int(2), :float(2.0))) == :done(:bool(true))
expect evaluate(:equal(greatest, :float(9_223_372_036_854_775_808.0))) == :done(:bool(false))
expect evaluate(:and(:bool(false), trap)) == :done(:bool(false))
expect evaluate(:or(:at_most(:int(1), :int(1)), trap)) == :done(:bool(true))
expect evaluate(:equal(:join(:text("a"), :text("b")), :text("ab"))) == :done(:bool(true))
expect evaluate(:equal(:text("1"), :int(1))) == :done(:bool(false))

expect evaluate(:join(:text("a"), :int(1))) == stopped(:wrong_kind(:int, :text))
expect evaluate(:call_value(:nil, [])) == stopped(:wrong_kind(:nil, :function))
expect evaluate(:call_value(:function("main"), [:nil])) == stopped(:wrong_argument_count(0, 1))
expect evaluate(trap) == stopped(:division_by_zero)
expect evaluate(:add(greatest, :int(1))) == stopped(:overflow)
expect evaluate(:subtract(least, :int(1))) == stopped(:overflow)
expect evaluate(:multiply(greatest, :int(2))) == stopped(:overflow)
expect evaluate(:add(:float(1.0), greatest)) == stopped(:inexact_operand(Int.max_value()))
expect evaluate(:divide(least, :int(-1))) == stopped(:overflow)
expect evaluate(:add(greatest, :float(1.0))) == stopped(:inexact_operand(Int.max_value()))
expect evaluate(:not(:int(0))) == stopped(:wrong_kind(:int, :bool))
expect evaluate(:less(:int(0), :nil)) == stopped(:wrong_kind(:nil, :number))

test "a fault's text says what went wrong" {
  (expr, text) = each<(Expr, Text)>(
    (:add(greatest, :int(1)), "in main: an integer overflowed"),
    (
      :less(:float(0.5), :int(9_007_199_254_740_993)),
      "in main: 9007199254740993 met a float, and no float equals it",
    ),
    (:item(:list([:nil]), :int(-1)), "in main: a list of 1 has no item -1"),
    (:field(:record([("x", :nil)]), "y"), "in main: the record has no field named y"),
  )

  expect fault_text(evaluate(expr)) == text
}

// count(n) returns n, by a recursion that's n + 1 calls deep.
fn counter() -> Script {
  var script = Script()
  script.define("count", ["n"], (edit body) => {
    body.if(:equal(:local("n"), :int(0)), (edit then) => then.return(:int(0)))
    body.return(:add(:call("count", [:add(:local("n"), :int(-1))]), :int(1)))
  })

  script
}

test "a loop adds up the odd numbers" {
  var script = Script()
  script.define("main", ["n"], (edit body) => {
    body.let("sum", :int(0))
    count_down(edit body, (edit pass) => {
      pass.if_else(
        :equal(:remainder(:local("n"), :int(2)), :int(0)),
        (edit even) => even.run(:nil),
        (edit odd) => odd.set("sum", :add(:local("sum"), :local("n"))),
      )
    })

    body.return(:local("sum"))
  })

  var machine = Machine(Host<Int>(), script)
  expect machine.call("main", [:u8(10)]) == :done(:i64(25))
}

test "recursion doesn't use the native stack" {
  var machine = Machine(Host<Int>(), counter())
  expect machine.call("count", [:i64(200_000)]) == :done(:i64(200_000))
}

test "a call that's too deep fails, and the machine carries on" {
  var machine = Machine(Host<Int>(), counter(), max_call_depth: 10)
  expect machine.call("count", [:i64(10)])
    == :failed(Fault { problem: :too_deep, function: "count" })
  expect machine.call("count", [:i64(9)]) == :done(:i64(9))
}

test "the limit is a million calls by default" {
  var machine = Machine(Host<Int>(), counter())
  expect machine.call("count", [:i64(999_999)]) == :done(:i64(999_999))
  expect machine.call("count", [:i64(1_000_000)]) is :failed(Fault { problem: :too_deep, .. })
}

fn call_with_limits(max_call_depth: Size = 1_000_000, max_host_depth: Size = 1000) -> Step<Int> {
  var script = Script()
  script.define("main", [], (edit body) => body.return(:int(7)))
  var machine = Machine(Host<Int>(), script, max_call_depth, max_host_depth)
  machine.call("main", [])
}

test "a depth limit of 0 allows no call, and the host's is checked first" {
  host_too_deep = "in main: the host's calls are nested deeper than max_host_depth"
  expect fault_text(call_with_limits(max_call_depth: 0))
    == "in main: calls are nested deeper than max_call_depth"

  expect fault_text(call_with_limits(max_host_depth: 0)) == host_too_deep
  expect fault_text(call_with_limits(max_call_depth: 0, max_host_depth: 0)) == host_too_deep
  expect call_with_limits(max_call_depth: 1, max_host_depth: 1) == :done(:i64(7))
}

// This isn't in nesting.tests, because only a native stack has room for it.
test "with a higher limit on nesting, a sum of 200,000 terms runs" {
  var script = Script(), sum = Expr.int(1)
  for _ in 1..200_000 { sum = :add(sum, :local("x")) }
  script.define("main", ["x"], (edit body) => body.return(sum))
  var machine = Machine(Host<Int>(), script, max_nesting: 300_000)
  expect machine.call("main", [:i64(1)]) == :done(:i64(200_000))
}

test "a call from the host is checked before it starts" {
  var machine = Machine(Host<Int>(), counter())
  expect machine.call("other", []) fails :unknown_function("other")
  expect machine.call("count", []) fails :wrong_argument_count(1, 0)
  expect machine.call("count", [:i64(1), :i64(2)]) fails :wrong_argument_count(1, 2)
  expect machine.call("count", [:u64(1 << 63)]) fails Misfit { path: "n", .. }
}
