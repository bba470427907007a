// Lists and records that cross as declared types.
import hostcall { BuildError, Expr, Host, Machine, Misfit, Script, Type }
import ./support/helpers { handle_of, machine_for, problem_of, request_of, value_of }

fn painter() -> Host<Int> {
  var host = Host<Int>()
  host.layout("Point", [("x", :i16), ("y", :f32)])
  host.layout("Shape", [("name", :text), ("points", :list(:record("Point")))])
  host.declare(0, "draw", [("shape", :record("Shape"))], :record("Point"))
  host
}

fn point(x: Expr, y: Expr) -> Expr { :record([("y", y), ("x", x)]) }

fn shape_ending(last: Expr) -> Expr {
  :record([("points", :list([point(:int(1), :int(2)), last])), ("name", :text("line"))])
}

fn drawing(last: Expr) -> Machine<Int> {
  machine_for(painter(), :host("draw", [shape_ending(last)]))
}

fn refusal(last: Expr) -> Text {
  var machine = drawing(last)
  :refused(_, misfit) = problem_of(machine.call("main", [:nil])) else panic("expected a refusal")
  "{misfit}"
}

const origin: Expr = :record([("x", :int(0)), ("y", :int(0))])

expect refusal(point(:int(32_768), :int(0))) == "shape.points[1].x: no i16 equals 32768"
expect refusal(point(:float(1.5), :int(0))) == "shape.points[1].x: no i16 equals 1.5"
expect refusal(point(:int(0), :float(0.1))) == "shape.points[1].y: no f32 equals 0.1"
expect refusal(point(:int(0), :int(16_777_217))) == "shape.points[1].y: no f32 equals 16777217"
expect refusal(point(:text("0"), :int(0))) == "shape.points[1].x: wanted i16, but found text"
expect refusal(:list([])) == "shape.points[1]: wanted Point, but found list"
expect refusal(:record([("x", :int(0))])) == "shape.points[1].y: the field is missing"

expect refusal(:record([("x", :int(0)), ("y", :int(0)), ("z", :int(0))]))
  == "shape.points[1].z: the layout has no such field"

test "fields arrive converted, in the layout's order" {
  var machine = drawing(point(:float(-3.0), :float(0.25)))
  request = request_of(machine.call("main", [:nil]))
  [:record(shape)] = machine.args(request) else panic("as declared")
  [:text(name), :list(points)] = machine.parts(shape) else panic("as declared")
  [:record(first), :record(last)] = machine.parts(points) else panic("as declared")
  expect machine.text(name) == "line"
  expect machine.parts(first) == [:i16(1), :f32(2.0)]
  expect machine.parts(last) == [:i16(-3), :f32(0.25)]

  kept = machine.keep(last)
  expect machine.parts(kept) fails :not_converted
  reply = machine.new_record("Point", [:i16(1), :f32(2.0)])
  _ = machine.answer(request, :record(reply))
  expect machine.parts(first) fails :expired_handle
}

test "the host answers with a record of its own" {
  var machine = drawing(origin)
  request = request_of(machine.call("main", [:nil]))
  expect machine.new_record("Point", [:i64(1), :f64(0.1)]) fails Misfit { path: "Point.y", .. }
  expect machine.new_record("Point", [:i64(1)]) fails :wrong_field_count(2, 1)
  expect machine.new_record("Point", [:i64(1), :i64(2), :i64(3)]) fails :wrong_field_count(2, 3)
  expect machine.new_record("Dot", []) fails BuildError { mistake: :unknown_layout, .. }

  made = machine.new_record("Point", [:f64(7.0), :u8(8)])
  returned = handle_of(value_of(machine.answer(request, :record(made))))
  expect machine.field(returned, "x") == :i64(7) and machine.field(returned, "y") == :f64(8.0)
}

test "a script's later change doesn't reach converted fields, but an answer is checked afresh" {
  var script = Script()
  script.define("main", [], (edit body) => body.return(:host("draw", [shape_ending(origin)])))
  script.define("spoil", ["p"], (edit body) => body.set_field(:local("p"), "x", :float(0.5)))
  var machine = Machine(painter(), script)
  request = request_of(machine.call("main", []))
  points = handle_of(machine.parts(handle_of(machine.args(request)[0]))[1])
  first = handle_of(machine.parts(points)[0])
  _ = machine.call("spoil", [:record(first)])
  expect machine.parts(first) == [:i16(1), :f32(2.0)]
  expect machine.answer(request, :record(first)) fails Misfit { path: "result.x", .. }
}

test "the host converts a call's result" {
  var machine = machine_for(painter(), :list([:list([:int(1)]), :list([:int(2), :int(-3)])]))
  rows = value_of(machine.call("main", [:nil]))
  expect machine.parts(handle_of(rows)) fails :not_converted
  expect machine.convert(rows, :list(:list(:u8))) fails Misfit { path: "value[1][1]", .. }

  converted = handle_of(machine.convert(rows, :list(:list(:i8))))
  expect machine.parts(handle_of(machine.parts(converted)[1])) == [:i8(2), :i8(-3)]
}

test "a list that contains itself is converted only as deep as its type" {
  var host = Host<Int>(), script = Script()
  host.declare(0, "take", [("rows", :list(:list(:u8)))])
  script.define("main", [], (edit body) => {
    body.let("cycle", :list([]))
    body.push(:local("cycle"), :local("cycle"))
    body.run(:host("take", [:local("cycle")]))
  })

  var machine = Machine(host, script)
  expect problem_of(machine.call("main", [])) is :refused(_, Misfit { path: "rows[0][0]", .. })
}

test "a layout has a new name, and uses only earlier layouts" {
  var host = painter()
  expect host.layout("Point", []) fails BuildError { mistake: :duplicate, .. }
  expect host.layout("Tree", [("children", :list(:record("Tree")))]) fails BuildError {
    mistake: :unknown_layout,
    name: "Tree",
    within: "Tree",
  }
}
