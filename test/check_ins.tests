// Check-ins, which let the host stop a script that has run too long.
import hostcall {
  Block, BuildError, CheckIns, Expr, Host, Machine, Misfit, Request, Script, Step, Type, Value,
}
import sim
import ./support/helpers { fault_text, handle_of, host_with_classes, request_of, value_of }

const check_in_tag = 9
const log_tag = 1
const each_tag = 2
const next_tag = 3

// Adds a loop with a pass for each i from 1 to `last`.
fn count_to(edit block: Block, last: Expr, body: fn(edit Block)) {
  block.let("i", :int(1))
  block.while(:at_most(:local("i"), last), (edit pass) => {
    body(edit pass)
    pass.set("i", :add(:local("i"), :int(1)))
  })
}

fn define_fib(edit script: Script, name: Str, recurse: fn(Expr) -> Expr) {
  script.define(name, ["n"], (edit body) => {
    body.if(:less(:local("n"), :int(2)), (edit then) => then.return(:local("n")))
    body.return(:add(recurse(:add(:local("n"), :int(-1))), recurse(:add(:local("n"), :int(-2)))))
  })
}

// A machine that has `main` and some other functions. With no interval, it has no check-ins.
fn machine_with(interval: Int?, main: fn(edit Block), max_call_depth: Size = 1000) -> Machine<Int> {
  var host = Host<Int>(), script = Script()
  host.declare(log_tag, "log", [("i", :i64)])
  host.declare(each_tag, "each", [])
  host.declare(next_tag, "next", [], :i64)
  script.define("main", [], main)
  script.define("double", ["n"], (edit body) => body.return(:multiply(:local("n"), :int(2))))
  script.define("call_sum", ["n"], (edit body) => body.return(:call("sum", [:local("n")])))
  define_fib(edit script, "fib", n => :call("fib", [n]))
  define_fib(edit script, "fib_by_value", n => :call_value(:function("fib_by_value"), [n]))
  script.define("sum", ["n"], (edit body) => {
    body.let("total", :int(0))
    count_to(edit body, :local("n"), (edit pass) => {
      pass.set("total", :add(:local("total"), :local("i")))
    })

    body.return(:local("total"))
  })

  check_ins = interval.map(n => CheckIns { tag: check_in_tag, interval: n })
  Machine(host, script, max_call_depth, max_host_depth: 2, check_ins: check_ins)
}

fn loop_forever(edit body: Block) {
  body.while(:bool(true), (edit _) => {})
}

fn check_in_of(step: Step<Int>) -> Request<Int> {
  request = request_of(step)
  expect request.tag == check_in_tag
  request
}

// Answers a call's check-ins. Returns its result, and how many there were.
fn finish(edit machine: Machine<Int>, name: Str, n: Int) -> (Value, Int) {
  var step = machine.call(name, [:i64(n)]), count = 0
  while step is :request(_) {
    count += 1
    step = machine.answer(check_in_of(step), :nil)
  }

  (value_of(step), count)
}

test "a loop that never ends can be stopped, and the machine carries on" {
  var machine = machine_with(1000, loop_forever)
  first = check_in_of(machine.call("main", []))
  expect machine.args(first).is_empty()
  second = check_in_of(machine.answer(first, :nil))
  third = check_in_of(machine.answer(second, :nil))
  expect fault_text(machine.reject(third, "too slow")) == "in main: check-in failed: too slow"
  expect machine.innermost_request() is none
  expect finish(edit machine, "sum", 3) == (:i64(6), 1)
}

test "after a rejected check-in the next step gets one, even in a later call" {
  var machine = machine_with(4, loop_forever)
  _ = machine.reject(check_in_of(machine.call("main", [])), "stop")
  expect finish(edit machine, "sum", 0) == (:i64(0), 0)
  expect finish(edit machine, "sum", 3) == (:i64(6), 1)
  expect finish(edit machine, "sum", 1) == (:i64(1), 1)
  expect finish(edit machine, "sum", 3) == (:i64(6), 0)
}

test "rejecting any other request brings no check-in" {
  var machine = machine_with(100, (edit body) => body.run(:host("log", [:int(1)])))
  _ = machine.reject(request_of(machine.call("main", [])), "no")
  expect finish(edit machine, "sum", 3) == (:i64(6), 0)
}

test "the count runs on from one call to the next" {
  var machine = machine_with(4, loop_forever)
  expect finish(edit machine, "sum", 10) == (:i64(55), 2)
  expect finish(edit machine, "sum", 10) == (:i64(55), 3)
  expect finish(edit machine, "sum", 0) == (:i64(0), 0)
  expect finish(edit machine, "sum", 3) == (:i64(6), 0)
  expect finish(edit machine, "sum", 1) == (:i64(1), 1)
}

test "a check-in comes before its pass, or before its request" {
  var machine = machine_with(3, (edit body) => {
    count_to(edit body, :int(3), (edit pass) => pass.run(:host("log", [:local("i")])))
  })

  var step = machine.call("main", []), seen = List<Text>()
  while step is :request(request) {
    seen.push(match machine.args(request) {
      [:i64(i)] if request.tag == log_tag => "log {i}"
      [] if request.tag == check_in_tag => "check-in"
      else => "something else"
    })

    step = machine.answer(request, :nil)
  }

  expect seen == ["log 1", "check-in", "log 2", "check-in", "log 3"]
  expect step == :done(:nil)
}

// A machine that checks in at every step, whose shut(f) calls the host's close(f).
fn shutter(parameter: Type) -> Machine<Int> {
  var host = host_with_classes(), script = Script()
  host.declare(0, "close", [("file", parameter)])
  script.define("shut", ["f"], (edit body) => body.run(:host("close", [:local("f")])))
  script.define("add", ["list"], (edit body) => body.push(:local("list"), :int(7)))
  Machine(host, script, check_ins: CheckIns { tag: check_in_tag, interval: 1 })
}

test "a request's arguments are checked after its check-in, so a refused call is a step" {
  var machine = shutter(:object("File"))
  file = machine.wrap("File", 1)
  check_in = check_in_of(machine.call("shut", [:object(file)]))
  machine.revoke("File", 1)
  expect fault_text(machine.answer(check_in, :nil))
    == "in shut: close refused file: the File has been revoked"
}

test "a request's arguments are converted after its check-in, and outlast a collection" {
  var machine = shutter(:list(:u8))
  list = machine.new_list([])
  check_in = check_in_of(machine.call("shut", [:list(list)]))
  expect machine.call("add", [:list(list)]) == :done(:nil)
  machine.release(list)
  machine.collect()
  close = request_of(machine.answer(check_in, :nil))
  expect machine.parts(handle_of(machine.args(close)[0])) == [:u8(7)]
}

test "nested calls share the count, and a rejected step stays in it" {
  var machine = machine_with(4, (edit body) => {
    count_to(edit body, :int(2), (edit pass) => pass.run(:host("each", [])))
  })

  first = request_of(machine.call("main", []))
  check_in = check_in_of(machine.call("sum", [:i64(2)]))
  expect fault_text(machine.reject(check_in, "stop")) == "in sum: check-in failed: stop"
  fifth_step = check_in_of(machine.answer(first, :nil))
  second = request_of(machine.answer(fifth_step, :nil))
  expect first.tag == each_tag and second.tag == each_tag
  expect finish(edit machine, "sum", 2) == (:i64(3), 1)
  expect machine.answer(second, :nil) == :done(:nil)
}

test "a waiting check-in's step has already been counted" {
  var machine = machine_with(3, loop_forever)
  third_step = check_in_of(machine.call("sum", [:i64(3)]))
  expect finish(edit machine, "sum", 2) == (:i64(3), 0)
  sixth_step = check_in_of(machine.call("sum", [:i64(3)]))
  expect machine.innermost_request() == sixth_step
  expect machine.answer(third_step, :nil) fails :not_innermost
  expect machine.answer(sixth_step, :nil) == :done(:i64(6))
  expect machine.answer(third_step, :nil) == :done(:i64(6))
  expect machine.answer(third_step, :nil) fails :already_answered
  expect finish(edit machine, "sum", 1) == (:i64(1), 1)
}

test "an outer check-in's step goes ahead after a rejection, and the next one checks in" {
  var machine = machine_with(3, loop_forever)
  third_step = check_in_of(machine.call("sum", [:i64(3)]))
  _ = machine.reject(check_in_of(machine.call("main", [])), "stop")
  expect machine.answer(third_step, :nil) == :done(:i64(6))
  expect finish(edit machine, "sum", 1) == (:i64(1), 1)
  expect finish(edit machine, "sum", 1) == (:i64(1), 0)
}

test "a pass that faults stays in the count" {
  var machine = machine_with(2, (edit body) => {
    body.while(:bool(true), (edit pass) => pass.run(:divide(:int(1), :int(0))))
  })

  expect fault_text(machine.call("main", [])) == "in main: an integer was divided by zero"
  expect finish(edit machine, "sum", 1) == (:i64(1), 1)
}

test "a check-in takes only nil, and has a scope of its own" {
  var machine = machine_with(1, loop_forever)
  check_in = check_in_of(machine.call("sum", [:i64(1)]))
  text = machine.new_text("held")
  var refusal = ""
  _ = machine.answer(check_in, :i64(1)) catch Misfit(misfit) { refusal = "{misfit}" }
  expect refusal == "result: wanted nil, but found int" and machine.text(text) == "held"
  expect machine.answer(check_in, :nil) == :done(:i64(1))
  expect machine.text(text) fails :expired_handle
}

test "an interval below 1 is refused" {
  var refusal = ""
  _ = machine_with(each(0, -1, Int.min_value()), loop_forever) catch error { refusal = "{error}" }
  expect refusal == "in the check-ins: interval has to be at least 1"
}

test "no interval is too long" {
  var machine = machine_with(Int.max_value(), loop_forever)
  expect finish(edit machine, "sum", 10) == (:i64(55), 0)
}

test "a script can't ask for a check-in, and the host can use that name" {
  var host = Host<Int>(), script = Script()
  script.define("main", [], (edit body) => {
    body.while(:bool(true), (edit pass) => pass.return(:host("check-in", [])))
  })

  check_ins = CheckIns { tag: check_in_tag, interval: 1 }
  expect Machine(host, script, check_ins: check_ins) fails BuildError {
    mistake: :unknown_host_function,
    name: "check-in",
    within: "main",
  }

  host.declare(5, "check-in", [], :i64)
  var machine = Machine(host, script, check_ins: check_ins)
  pass = check_in_of(machine.call("main", []))
  call = check_in_of(machine.answer(pass, :nil))
  own = request_of(machine.answer(call, :nil))
  expect own.tag == 5 and machine.answer(own, :i64(7)) == :done(:i64(7))
}

test "a script's call is a step, by name or by value, and the host's isn't" {
  name = each("fib", "fib_by_value")
  cases: List<(Int?, Int)> = [(1, 176), (59, 2), (none, 0)]
  for (interval, check_ins) in cases {
    var machine = machine_with(interval, loop_forever)
    expect finish(edit machine, name, 10) == (:i64(55), check_ins)
  }
}

test "a call's check-in comes after its arguments" {
  var machine = machine_with(1, (edit body) => body.return(:call("double", [:host("next", [])])))
  before_next = check_in_of(machine.call("main", []))
  next = request_of(machine.answer(before_next, :nil))
  expect next.tag == next_tag
  check_in = check_in_of(machine.answer(next, :i64(21)))
  if each(true, false) {
    expect fault_text(machine.reject(check_in, "stop")) == "in main: check-in failed: stop"
  } else {
    expect machine.answer(check_in, :nil) == :done(:i64(42))
  }
}

test "a function that only returns takes no step" {
  var machine = machine_with(1, (edit body) => body.return(:int(7)))
  main = machine.function("main")
  expect machine.call("main", []) == :done(:i64(7))
  expect machine.call_held(main, []) == :done(:i64(7))
}

test "a call that faults is still a step" {
  (call, fault) = each<(Expr, Text)>(
    (:call_value(:int(7), []), "wanted a function, but found int"),
    (:call_value(:function("sum"), []), "the function takes 1 argument, but was given 0"),
    (:call("main", []), "calls are nested deeper than max_call_depth"),
  )

  var machine = machine_with(1, (edit body) => body.run(call), max_call_depth: 1)
  check_in = check_in_of(machine.call("main", []))
  expect fault_text(machine.answer(check_in, :nil)) == "in main: {fault}"
}

test "a call is counted once, even if the stacks have to grow for it" {
  var machine = machine_with(1, (edit body) => body.run(:call("main", [])), max_call_depth: 300)
  var step = machine.call("main", [])
  for _ in 0..300 { step = machine.answer(check_in_of(step), :nil) }
  expect fault_text(step) == "in main: calls are nested deeper than max_call_depth"
}

test "a rejection names the function that has the loop, and ends its callers too" {
  var machine = machine_with(2, loop_forever, max_call_depth: 2)
  first_pass = check_in_of(machine.call("call_sum", [:i64(5)]))
  expect fault_text(machine.reject(first_pass, "stop")) == "in sum: check-in failed: stop"

  // A caller that had been left would put this past max_call_depth.
  call = check_in_of(machine.call("call_sum", [:i64(5)]))
  pass = check_in_of(machine.answer(call, :nil))
  expect fault_text(machine.reject(pass, "stop")) == "in sum: check-in failed: stop"
}

test "waiting check-ins count toward max_host_depth" {
  var machine = machine_with(1, loop_forever)
  for _ in 0..2 { _ = check_in_of(machine.call("main", [])) }
  expect fault_text(machine.call("main", []))
    == "in main: the host's calls are nested deeper than max_host_depth"
}

test "a collection at a check-in keeps the call's arguments, and nothing left over above them" {
  (call, live) = each<(Expr, Int)>((:call("main", []), 0), (:call("sum", [:list([])]), 1))
  var machine = machine_with(1, (edit body) => {
    body.run(:list([:list([]), :list([])]))
    body.run(call)
  })

  _ = check_in_of(machine.call("main", []))
  machine.collect()
  expect machine.object_count() == live
}

test "there's room for a check-in's answer at the very top of the stack" {
  var script = Script()
  script.define("dive", ["n"], (edit body) => body.run(:call("dive", [:local("n")])))
  check_ins = CheckIns { tag: check_in_tag, interval: 1 }
  var machine = Machine(Host<Int>(), script, check_ins: check_ins)
  var step = machine.call("dive", [:nil])
  for _ in 0..3000 { step = machine.answer(check_in_of(step), :nil) }
}

test "a check-in and its answer allocate nothing" {
  var machine = machine_with(3, loop_forever)
  expect sim.bytes_allocated(() => {
    var step = machine.call("main", [])
    for _ in 0..2000 { step = machine.answer(request_of(step), :nil) }
  }) == 0
}
