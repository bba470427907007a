// Times each kind of crossing, and the interpreter by itself. Its argument is how many of each to
// make, which is ten million by default.
import hostcall { Expr, Host, Machine, Script, Value }

type Tag = add | scale_int | scale_float | length | apply

fn declarations() -> Host<Tag> {
  var host = Host<Tag>()
  host.layout("Point", [("x", :f32), ("y", :f32)])
  host.declare(:add, "add", [("a", :i64), ("b", :i32)], :i64)
  host.declare(:scale_float, "scale", [("x", :f64)], :f64)
  host.declare(:scale_int, "scale", [("n", :i64)], :i64)
  host.declare(:length, "length", [("point", :record("Point"))], :f32)
  host.declare(:apply, "apply", [("action", :function), ("n", :i64)], :i64)
  host
}

// Defines a function that sets `total` to an expression, n times over.
fn define_loop(edit script: Script, name: Str, step: Expr) {
  script.define(name, ["n"], (edit body) => {
    body.let("total", :int(0))
    body.let("i", :int(0))
    body.let("point", :record([("x", :int(3)), ("y", :float(4.0))]))
    body.while(:less(:local("i"), :local("n")), (edit pass) => {
      pass.set("total", step)
      pass.set("i", :add(:local("i"), :int(1)))
    })

    body.return(:local("total"))
  })
}

const loops: List<(Text, Expr)> = [
  ("no crossing", :add(:local("total"), :local("i"))),
  ("script call", :call("next", [:local("total")])),
  ("two numbers", :host("add", [:local("total"), :int(1)])),
  ("overloaded", :host("scale", [:local("i")])),
  ("a record", :host("length", [:local("point")])),
  ("a new record", :host("length", [:record([("x", :int(3)), ("y", :int(4))])])),
  ("with a call back", :host("apply", [:function("next"), :local("total")])),
]

fn finish(edit machine: Machine<Tag>, name: Str, count: Int) -> Value {
  var step = machine.call(name, [:i64(count)])
  while step is :request(request) {
    reply: Value = match (request.tag, machine.args(request)) {
      (:add, [:i64(a), :i32(b)]) => :i64(a + b)
      (:scale_int, [:i64(n)]) => :i64(n * 2)
      (:length, [:record(point)]) => {
        [:f32(x), :f32(y)] = machine.parts(point) else panic("as declared")
        :f32((x * x + y * y).sqrt())
      }
      (:apply, [:function(action), :i64(n)]) => {
        :done(applied) = machine.call_held(action, [:i64(n)]) else panic("next never asks")
        applied
      }
      else => panic("the script makes no other request")
    }

    step = machine.answer(request, reply)
  }

  :done(total) = step else panic("the script doesn't fail")
  total
}

fn main() {
  count = match Env.args() {
    [] => 10_000_000
    [arg] if arg.to_int() is some(n) and n > 0 => n
    else => panic("the only argument is a positive count")
  }

  var script = Script()
  script.define("next", ["n"], (edit body) => body.return(:add(:local("n"), :int(1))))
  for (name, step) in loops { define_loop(edit script, name, step) }
  var machine = Machine(declarations(), script)
  for (name, _) in loops {
    start = Clock.monotonic()
    total = finish(edit machine, name, count)
    each = (Clock.monotonic() - start).float_seconds() * 1e9 / F64(count)
    Console.print("{name.pad_end(18)}{each.to_fixed(1).pad_start(6)} ns   {total}")
  }
}
