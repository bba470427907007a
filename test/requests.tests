// Requests, their answers, and calls back into the script.
import hostcall { BuildError, Fault, Host, Machine, Misfit, Request, Script, Step, Type }
import ./support/helpers {
  fault_text, handle_of, machine_for, problem_of, request_of, taker, try_answer, value_of,
}

test "a request has its tag, and arguments of the declared types" {
  var host = Host<Int>()
  host.declare(7, "plot", [("x", :u8), ("y", :f32), ("is_lit", :bool)], :f64)
  var machine = machine_for(host, :host("plot", [:float(3.0), :local("x"), :bool(true)]))
  request = request_of(machine.call("main", [:i64(2)]))
  expect request.tag == 7 and machine.args(request) == [:u8(3), :f32(2.0), :bool(true)]
  expect machine.answer(request, :i8(5)) == :done(:f64(5.0))
}

test "an argument that doesn't fit never reaches the host" {
  var machine = taker(:u8)
  :failed(fault) = machine.call("main", [:i64(256)]) else panic("256 isn't a u8")
  expect "{fault}" == "in main: take refused arg: no u8 equals 256"
  expect problem_of(machine.call("main", [:bool(true)]))
    == :refused("take", Misfit { path: "arg", reason: :wrong_kind(:bool, "u8") })
}

test "a refused answer leaves its request waiting" {
  var machine = taker(:i64, result: :f32)
  request = request_of(machine.call("main", [:i64(1)]))
  expect machine.answer(request, :f64(0.1)) fails Misfit {
    path: "result",
    reason: :inexact(_, "f32"),
  }

  expect machine.answer(request, :nil) fails Misfit { reason: :wrong_kind(:nil, "f32"), .. }
  expect machine.args(request) == [:i64(1)]
  expect machine.answer(request, :f64(0.5)) == :done(:f64(0.5))
}

test "a u64 that's too large for a script is refused" {
  var machine = taker(:nil, result: :u64)
  request = request_of(machine.call("main", [:nil]))
  expect machine.answer(request, :u64(1 << 63)) fails Misfit { path: "result", .. }
}

test "a u64 that's too large is refused even where a float was declared" {
  var machine = taker(:nil, result: :f64)
  request = request_of(machine.call("main", [:nil]))
  expect machine.answer(request, :u64(1 << 63)) fails Misfit { path: "result", .. }
}

// A machine whose main(x) returns the host's echo(v) of x.
fn echoer(type: Type) -> Machine<Int> {
  var host = Host<Int>()
  host.declare(0, "echo", [("v", type)], type)
  machine_for(host, :host("echo", [:local("x")]))
}

test "a script's 2^63 reaches the host as a u64 that it can't hand back" {
  var machine = echoer(:u64)
  request = request_of(machine.call("main", [:f64(9_223_372_036_854_775_808.0)]))
  arg = machine.args(request)[0]
  expect arg == :u64(9_223_372_036_854_775_808)
  expect try_answer(edit machine, request, arg) == "result: no i64 equals 9223372036854775808"
  expect machine.answer(request, :u64(1)) == :done(:i64(1))
}

test "NaN and the infinities cross as f32s, and come back as f64s" {
  x = each(F64.nan(), F64.infinity(), -F64.infinity())
  var machine = echoer(:f32)
  request = request_of(machine.call("main", [:f64(x)]))
  arg = machine.args(request)[0]

  // These are compared as texts, since NaN doesn't equal itself.
  expect arg is :f32(received) and "{received}" == "{x}"
  expect machine.answer(request, arg) is :done(:f64(returned)) and "{returned}" == "{x}"
}

test "infinity is refused as an integer" {
  var machine = echoer(:i64)
  expect fault_text(machine.call("main", [:f64(F64.infinity())]))
    == "in main: echo refused v: no i64 equals Infinity"
}

test "negative zero keeps its sign, from the host to the script and back, twice" {
  var machine = taker(each(Type.f32, :f64, :any), result: each(Type.f32, :f64, :any))
  request = request_of(machine.call("main", [:f64(-0.0)]))
  step = machine.answer(request, machine.args(request)[0])
  expect step is :done(:f64(x)) and x.bits() == 1 << 63
}

test "a list that's given as an answer is shared, and its numbers stay as they are" {
  var machine = taker(:nil, result: :list(:f64))
  (ints, floats) = (machine.new_list([:i64(2)]), machine.new_list([:f64(2.0)]))
  request = request_of(machine.call("main", [:nil]))
  expect machine.answer(request, :list(ints)) fails Misfit { path: "result[0]", .. }
  returned = handle_of(value_of(machine.answer(request, :list(floats))))
  expect machine.item(ints, 0) == :i64(2) and machine.item(returned, 0) == :f64(2.0)
}

test "a refusal names the function and the argument that it's about" {
  var host = Host<Int>(), script = Script()
  host.declare(0, "other", [])
  host.declare(1, "plot", [("x", :u8), ("y", :u8), ("z", :u8)])
  script.define("main", ["a", "b", "c"], (edit body) => {
    body.run(:host("plot", [:local("a"), :local("b"), :local("c")]))
  })

  var machine = Machine(host, script)
  expect machine.call("main", [:u8(1), :u64(1 << 63), :u8(1)]) fails Misfit { path: "b", .. }
  expect problem_of(machine.call("main", [:u8(1), :i8(-1), :i8(-1)]))
    == :refused("plot", Misfit { path: "y", reason: :inexact(:i64(-1), "u8") })

  request = request_of(machine.call("main", [:u8(1), :u8(2), :u8(3)]))
  expect problem_of(machine.reject(request, "full")) == :rejected("plot", "full")
}

test "a refused declaration doesn't take a later one's tag" {
  var host = Host<Int>()
  host.declare(0, "beep", [])
  expect host.declare(1, "beep", []) fails BuildError { mistake: :duplicate, .. }
  expect host.declare(2, "draw", [], :record("Dot")) fails BuildError { name: "Dot", .. }
  host.declare(3, "boop", [])
  var machine = machine_for(host, :host("boop", []))
  expect request_of(machine.call("main", [:nil])).tag == 3
}

test "an answered request isn't mistaken for the next one" {
  var machine = taker(:i64)
  first = request_of(machine.call("main", [:i64(1)]))
  _ = machine.answer(first, :nil)
  second = request_of(machine.call("main", [:i64(2)]))
  expect machine.answer(first, :nil) fails :already_answered
  expect machine.reject(first, "late") fails :already_answered
  expect machine.args(first) fails :already_answered
  expect machine.answer(second, :nil) == :done(:nil)
}

test "one machine refuses another's request" {
  var one = taker(:i64), other = taker(:i64)
  request = request_of(one.call("main", [:i64(1)]))
  _ = other.call("main", [:i64(2)])
  expect other.answer(request, :nil) fails :already_answered
}

// main(x) returns x * 1000 + ask(x), and asks from two calls down.
fn asker(max_call_depth: Size = 1_000_000, max_host_depth: Size = 1000) -> Machine<Int> {
  var host = Host<Int>(), script = Script()
  host.declare(0, "ask", [("n", :u32)], :i64)
  script.define("inner", ["x"], (edit body) => body.return(:host("ask", [:local("x")])))
  script.define("main", ["x"], (edit body) => {
    body.return(:add(:multiply(:local("x"), :int(1000)), :call("inner", [:local("x")])))
  })

  Machine(host, script, max_call_depth, max_host_depth)
}

test "a rejection ends only the innermost call" {
  var machine = asker()
  outer = request_of(machine.call("main", [:i64(1)]))
  inner = request_of(machine.call("main", [:i64(2)]))
  expect machine.reject(inner, "busy")
    == :failed(Fault { problem: :rejected("ask", "busy"), function: "inner" })

  expect machine.answer(outer, :i64(5)) == :done(:i64(1005))
}

test "calls from the host count toward the depth" {
  var machine = asker(max_call_depth: 2)
  outer = request_of(machine.call("main", [:i64(1)]))
  expect problem_of(machine.call("main", [:i64(2)])) == :too_deep
  expect machine.answer(outer, :i64(5)) == :done(:i64(1005))
}

test "requests nest 20,000 deep, if the host allows it" {
  var machine = asker(max_host_depth: 20_000), requests = List<Request<Int>>()
  for n in 0..20_000 { requests.push(request_of(machine.call("main", [:i64(n)]))) }
  for n, request in reverse requests {
    expect machine.answer(request, :i64(7)) == :done(:i64(n * 1000 + 7))
  }
}

// A step's number picks one of the requests so far, whether or not it's still waiting.
type Move = call | call_that_fails | answer(u8) | answer_badly(u8) | reject(u8)

test "only the innermost request can be answered, and each resumes its own call" (
  moves: List<Move>,
) {
  var machine = asker(), requests = List<Request<Int>>(), waiting = List<Int>()
  for move in moves {
    match move {
      :call => {
        waiting.push(requests.size)
        requests.push(request_of(machine.call("main", [:i64(requests.size)])))
      }
      :call_that_fails => expect problem_of(machine.call("main", [:i64(-1)])) is :refused(_, _)
      :answer(pick) | :answer_badly(pick) | :reject(pick) => if not requests.is_empty() {
        n = Int(pick) % requests.size
        if not waiting.has(n) {
          expect machine.answer(requests[n], :i64(7)) fails :already_answered
        } else if waiting.last() != n {
          expect machine.answer(requests[n], :i64(7)) fails :not_innermost
          expect machine.reject(requests[n], "no") fails :not_innermost
        } else if move is :answer_badly(_) {
          expect machine.answer(requests[n], :f64(0.5)) fails Misfit { .. }
        } else if move is :reject(_) {
          expect problem_of(machine.reject(requests[n], "no")) == :rejected("ask", "no")
          _ = waiting.pop()
        } else {
          expect machine.answer(requests[n], :i64(7)) == :done(:i64(n * 1000 + 7))
          _ = waiting.pop()
        }
      }
    }

    for n in waiting { expect machine.args(requests[n]) == [:u32(u32(n))] }
  }
}

test "a script can only call what the host has declared" {
  var host = Host<Int>()
  host.declare(0, "beep", [])
  expect machine_for(host, :host("boop", [])) fails BuildError {
    mistake: :unknown_host_function,
    ..,
  }

  expect machine_for(host, :host("beep", [:nil])) fails BuildError {
    mistake: :wrong_argument_count,
    ..,
  }

  expect host.declare(1, "beep", []) fails BuildError { mistake: :duplicate, .. }
  expect host.declare(1, "f", [("x", :u8), ("x", :u8)]) fails BuildError { name: "x", .. }
}

// Serves each request by calling main again, as a host with callbacks does. A fault is passed up.
fn call_back(edit machine: Machine<Int>) -> Step<Int> {
  step = machine.call("main", [:nil])
  :request(request) = step else return step

  // allow(may-not-terminate): whether the machine ends it is what's being tested.
  _ = call_back(edit machine)
  machine.reject(request, "the call inside it failed")
}

test "a runaway recursion through the host is a fault, and not the end of the host" {
  var machine = taker(:nil)
  expect problem_of(call_back(edit machine)) is :rejected("take", _)
}

test "1,000 requests may wait by default, and the machine carries on after one call too many" {
  var machine = taker(:nil), requests = List<Request<Int>>()
  for _ in 0..1000 { requests.push(request_of(machine.call("main", [:nil]))) }
  :failed(fault) = machine.call("main", [:nil]) else panic("1,000 are waiting")
  expect "{fault}" == "in main: the host's calls are nested deeper than max_host_depth"
  expect machine.answer(try requests.pop(), :nil) == :done(:nil)
  requests.push(request_of(machine.call("main", [:nil])))
  for request in reverse requests { expect machine.answer(request, :nil) == :done(:nil) }
}

test "a host that loses two requests inside its own can end them and carry on, 2,000 times" {
  var host = Host<Int>(), script = Script()
  for tag, name in ["a", "b", "c"] {
    host.declare(tag, name, [("n", :i32)], :i64)
    script.define(name, ["x"], (edit body) => {
      body.return(:add(:local("x"), :host(name, [:local("x")])))
    })
  }

  var machine = Machine(host, script)
  expect machine.innermost_request() is none
  for n in 0..2000 {
    scope = machine.open_scope()
    own = request_of(machine.call("a", [:i64(n)]))
    _ = machine.call("b", [:i64(-1)])
    _ = machine.call("c", [:i64(-2)])
    expect machine.reject(own, "stuck") fails :not_innermost
    for (tag, name) in [(2, "c"), (1, "b")] {
      lost = try machine.innermost_request()
      expect lost.tag == tag and machine.args(lost) == [:i32(i32(-tag))]
      expect problem_of(machine.reject(lost, "lost")) == :rejected(name, "lost")
    }

    found = try machine.innermost_request()
    expect found == own
    expect machine.answer(found, :i64(7)) == :done(:i64(n + 7))
    expect machine.innermost_request() is none
    machine.close_scope(scope)
  }
}

// This is the example in README.md.
fn reject_inside(edit machine: Machine<Int>, own: Request<Int>) {
  while machine.innermost_request() is some(inner) and inner != own {
    _ = machine.reject(inner, "its handler failed")
  }
}

test "a host that has lost as many requests as may wait can reject all that are inside its own" {
  var machine = asker()
  outer = request_of(machine.call("main", [:i64(1)]))
  own = request_of(machine.call("main", [:i64(2)]))
  while machine.call("main", [:i64(3)]) is :request(_) { _ = machine.open_scope() }
  reject_inside(edit machine, own)
  later = request_of(machine.call("main", [:i64(4)]))
  expect machine.answer(later, :i64(7)) == :done(:i64(4007))
  expect machine.answer(own, :i64(7)) == :done(:i64(2007))
  expect machine.answer(outer, :i64(7)) == :done(:i64(1007))
}
