// The numbers inside a list or a record that the host gives have to be of their declared kinds.
import hostcall { Expr, Host, Machine, Misfit, Script, Type, Value }
import random
import ./support/helpers { halver, handle_of, machine_for, request_of, taker, try_answer, value_of }
import ./support/samples { Pattern, Refusal, draw_pattern, make_value }

test "an integer in a list of f64 is refused, and the request still waits for its copy" {
  var machine = halver()
  request = request_of(machine.call("main", [:nil]))
  ints = machine.new_list([:i64(1)])
  expect try_answer(edit machine, request, :list(ints)) == "result[0]: wanted f64, but found int"
  floats = machine.copy_as(:list(ints), :list(:f64))
  kept = machine.keep(ints)
  expect machine.answer(request, floats) == :done(:f64(0.5))
  expect machine.item(kept, 0) == :i64(1)
}

fn refusal_of_list(item: Type, items: [Value]) -> Text {
  var machine = taker(:nil, result: :list(item))
  request = request_of(machine.call("main", [:nil]))
  list = machine.new_list(items)
  try_answer(edit machine, request, :list(list))
}

test "the first wrong item is named, as inexact if the type has no equal" {
  expect refusal_of_list(:i32, [:i64(1), :f64(2.0), :f64(0.5)])
    == "result[1]: wanted i32, but found float"

  expect refusal_of_list(:i32, [:i64(1), :f64(0.5), :f64(2.0)]) == "result[1]: no i32 equals 0.5"
  expect refusal_of_list(:any, [:i64(1), :f64(2.0)]) == "accepted"
}

test "a list that's accepted is shared with the script" {
  var host = Host<Int>(), script = Script()
  host.declare(0, "ids", [], :list(:i32))
  script.define("main", [], (edit body) => body.push(:host("ids", []), :int(3)))
  var machine = Machine(host, script)
  request = request_of(machine.call("main", []))
  made = machine.new_list([:i64(1), :i64(2)])
  kept = machine.keep(made)
  expect machine.answer(request, :list(made)) == :done(:nil)
  expect machine.size(kept) == 3
}

const points: Expr = :list([
  :record([("x", :float(1.0)), ("y", :float(2.0))]),
  :record([("y", :int(4)), ("x", :int(3))]),
])

fn point_in(path: Str, index: Int) -> Expr { :item(:field(:local(path), "points"), :int(index)) }

// A machine whose main() passes a Path to the host's echo, and compares it with the answer.
fn echoer() -> Machine<Int> {
  var host = Host<Int>(), script = Script()
  host.layout("Point", [("x", :f32), ("y", :f32)])
  host.layout("Path", [("points", :list(:record("Point"))), ("note", :any)])
  host.declare(0, "echo", [("p", :record("Path"))], :record("Path"))
  script.define("main", [], (edit body) => {
    body.let("given", :record([("points", points), ("note", :list([:int(1)]))]))
    body.let("echoed", :host("echo", [:local("given")]))
    body.return(:list([
      :divide(:field(point_in("echoed", 1), "x"), :int(2)),
      :divide(:field(point_in("given", 1), "x"), :int(2)),
      :equal(:field(:local("echoed"), "note"), :field(:local("given"), "note")),
      :equal(point_in("echoed", 0), point_in("given", 0)),
    ]))
  })

  Machine(host, script)
}

test "a script's own argument has to be copied to be the answer, if it had to be converted" {
  var machine = echoer()
  request = request_of(machine.call("main", []))
  path = machine.args(request)[0]
  expect try_answer(edit machine, request, path) == "result.points[1].x: wanted f32, but found int"

  copied = machine.copy_as(path, :record("Path"))
  returned = value_of(machine.answer(request, copied))
  found = handle_of(machine.convert(returned, :list(:any)))
  expect machine.parts(found) == [:f64(1.5), :i64(1), :bool(true), :bool(false)]
}

test "a new record's fields are checked as an answer is, and its plain numbers convert" {
  var machine = echoer()
  request = request_of(machine.call("main", []))
  given = machine.parts(handle_of(machine.args(request)[0]))[0]
  expect machine.new_record("Path", [given, :nil]) fails Misfit {
    path: "Path.points[1].x",
    reason: :wrong_kind(:int, "f32"),
  }

  point = machine.new_record("Point", [:i64(3), :i64(4)])
  expect machine.field(point, "x") == :f64(3.0) and machine.field(point, "y") == :f64(4.0)
}

test "one list can't be both a list of i64 and a list of f64, but its copies can" {
  var host = Host<Int>()
  host.layout("Pair", [("a", :list(:i64)), ("b", :list(:f64))])
  host.declare(0, "echo", [("p", :any)], :record("Pair"))
  var machine =
    machine_for(host, :host("echo", [:record([("a", :local("x")), ("b", :local("x"))])]))
  list = machine.new_list([:i64(1)])
  request = request_of(machine.call("main", [:list(list)]))
  both = machine.args(request)[0]
  expect try_answer(edit machine, request, both) == "result.b[0]: wanted f64, but found int"

  copied = machine.copy_as(both, :record("Pair"))
  returned = handle_of(value_of(machine.answer(request, copied)))
  a = handle_of(try machine.field(returned, "a"))
  b = handle_of(try machine.field(returned, "b"))
  expect machine.item(a, 0) == :i64(1) and machine.item(b, 0) == :f64(1.0)
}

// Gives a drawn list as a field and as an answer. Returns the model's refusal, if it has one.
fn check_against_model(seed: u32) -> Refusal? {
  var rng = random.new(seed)
  pattern = Pattern.list(draw_pattern(edit rng, 3))
  value = pattern.draw_value(edit rng, slips: 0.1)
  var machine = pattern.machine_with(value).1
  given = make_value(edit machine)
  var as_field: Refusal? = none, as_answer: Refusal? = none
  _ = machine.new_record("Box", [given]) catch Misfit(misfit) {
    as_field = (misfit.path, misfit.reason.name)
  }

  request = request_of(machine.call("ask", []))
  _ = machine.answer(request, given) catch Misfit(misfit) {
    as_answer = (misfit.path, misfit.reason.name)
  }

  expect as_field == pattern.refusal_to_share(value, "Box.inside")
  expect as_answer == pattern.refusal_to_share(value, "result")
  as_answer
}

test "a value is refused just if some part is wrong, and the first is named" (seed: u32) {
  _ = check_against_model(seed)
}

test "the drawn values are accepted, inexact and of the wrong kind, each many times" {
  var endings = Map<Text, Int>()
  for seed in 0..2000 {
    endings.increment(check_against_model(u32(seed))?.1 else "accepted")
  }

  expect endings.size == 3 and endings.all((_, count) => count >= 20)
}
