// A simple crossing allocates nothing, even on a machine that has never run.
import hostcall { Expr, Host, Machine, Request, Script, Step, Type, Value }
import random
import sim
import ./support/helpers {
  count_down, halver, handle_of, host_with_classes, machine_for, request_of, taker, value_of,
}
import ./support/samples { Pattern, draw_pattern, make_value }

// Makes a call, reads the request that it leads to, and answers with its first argument.
fn echo(edit machine: Machine<Int>, arg: Value) {
  request = request_of(machine.call("main", [arg]))
  first = machine.args(request)[0]
  _ = value_of(machine.answer(request, first))
}

test "the measure notices an allocation" {
  var machine = taker(:any, :any, arg: :list([:nil]))
  expect sim.bytes_allocated(() => echo(edit machine, :nil)) > 0
}

test "numbers of every type cross without allocating" {
  numbers: List<Type> = [:i8, :i16, :i32, :i64, :u8, :u16, :u32, :u64, :f32, :f64, :any]
  for type in numbers {
    var machine = taker(type, type)
    expect sim.bytes_allocated(() => echo(edit machine, :i64(5))) == 0
    expect sim.bytes_allocated(() => echo(edit machine, :f64(5.0))) == 0
  }
}

test "nil, bools, texts and functions cross without allocating" {
  samples: List<(Type, Expr)> = [
    (:nil, :nil),
    (:bool, :bool(true)),
    (:text, :text("some text that's too long to be stored inline")),
    (:function, :function("main")),
  ]

  for (type, arg) in samples {
    var machine = taker(type, type, arg)
    expect sim.bytes_allocated(() => {
      for _ in 0..2000 {
        scope = machine.open_scope()
        echo(edit machine, :nil)
        machine.close_scope(scope)
      }
    }) == 0
  }
}

test "an existing record crosses through an overload without allocating" {
  var host = Host<Int>()
  host.layout("Pixel", [("x", :u8), ("y", :u8)])
  host.layout("Point", [("x", :f32), ("y", :f32)])
  host.declare(0, "plot", [("at", :text)])
  host.declare(1, "plot", [("at", :record("Pixel"))])
  host.declare(2, "plot", [("at", :record("Point"))], :record("Point"))
  var machine = machine_for(host, :host("plot", [:local("x")]))
  point = machine.new_record("Point", [:f32(0.5), :f32(1.5)])
  expect sim.bytes_allocated(() => echo(edit machine, :record(point))) == 0
}

test "a record that two overloads could take crosses without allocating" {
  var host = Host<Int>()
  host.layout("Pixel", [("x", :u8), ("y", :u8)])
  host.layout("Point", [("y", :f32), ("x", :f32)])
  host.declare(0, "plot", [("at", :record("Pixel"))], :any)
  host.declare(1, "plot", [("at", :record("Point"))], :any)
  var machine = machine_for(host, :host("plot", [:local("x")]))
  point = machine.new_record("Point", [:f32(1.0), :f32(2.0)])
  expect sim.bytes_allocated(() => echo(edit machine, :record(point))) == 0
}

test "an existing list crosses and is read without allocating" {
  var machine = taker(:list(:list(:text)), :list(:any))
  text = machine.new_text("some text that's too long to be stored inline")
  row = machine.new_list([:text(text)])
  rows = machine.new_list([:list(row), :list(row)])

  // An `expect` allocates, so what's read is checked afterward.
  var sizes = (0, 0)
  expect sim.bytes_allocated(() => {
    request = request_of(machine.call("main", [:list(rows)]))
    last = handle_of(machine.parts(handle_of(machine.args(request)[0]))[1])
    sizes = (machine.size(last), machine.text(handle_of(machine.parts(last)[0])).size)
    _ = machine.item(last, 0)
    _ = value_of(machine.answer(request, :list(last)))
  }) == 0

  expect sizes == (1, 45)
}

test "a call back into the script allocates nothing, by name or through a handle" {
  var host = Host<Int>(), script = Script()
  host.declare(0, "apply", [("action", :function), ("n", :i32)], :i64)
  script.define("add", ["a", "b"], (edit body) => body.return(:add(:local("a"), :local("b"))))
  script.define("main", ["n"], (edit body) => {
    body.return(:host("apply", [:function("add"), :local("n")]))
  })

  var machine = Machine(host, script), total = Value.nil
  expect sim.bytes_allocated(() => {
    request = request_of(machine.call("main", [:i64(5)]))
    [:function(action), :i32(n)] = machine.args(request) else panic("as declared")
    doubled = value_of(machine.call_held(action, [:i32(n), :i32(n)]))
    tripled = value_of(machine.call("add", [doubled, :i32(n)]))
    total = value_of(machine.answer(request, tripled))
  }) == 0

  expect total == :i64(15)
}

test "calling a kept function that asks the host in its turn allocates nothing" {
  var machine = taker(:f32, :f32)
  main = machine.function("main")
  listener = machine.keep(main)
  expect sim.bytes_allocated(() => {
    for n in 0..2000 {
      request = request_of(machine.call_held(listener, [:i64(n)]))
      _ = value_of(machine.answer(request, :i64(n)))
    }
  }) == 0
}

fn nest(edit machine: Machine<Int>, edit requests: List<Request<Int>>, depth: Int) {
  for n in 0..depth { requests.push(request_of(machine.call("main", [:i64(n)]))) }
  while requests.pop() is some(request) { _ = machine.answer(request, :nil) }
}

test "64 nested requests allocate nothing, and deeper ones only the first time" {
  var machine = taker(:i32, :any), requests = List<Request<Int>>()
  requests.reserve(1000)
  expect sim.bytes_allocated(() => nest(edit machine, edit requests, 64)) == 0
  nest(edit machine, edit requests, 1000)
  expect sim.bytes_allocated(() => nest(edit machine, edit requests, 1000)) == 0
}

test "the room that the README promises is there, for 64 crossings of 16 values each" {
  names = List.filled_by(16, i => "p{i}")
  var host = Host<Int>()
  host.declare(0, "wide", List.filled_by(16, i => (names[i][..], Type.function)), :any)
  var machine = machine_for(host, :host("wide", List.filled(16, Expr.function("main"))))
  var requests = List<Request<Int>>()
  requests.reserve(64)
  expect sim.bytes_allocated(() => nest(edit machine, edit requests, 64)) == 0
}

test "choosing among overloads of many arguments doesn't allocate" {
  names = List.filled_by(100, i => "p{i}")
  var host = Host<Int>()
  for tag, type in [Type.u8, :f32, :i64] {
    host.declare(tag, "wide", List.filled_by(100, i => (names[i][..], type)), :i64)
  }

  var machine = machine_for(host, :host("wide", List.filled(100, Expr.int(1))))
  expect sim.bytes_allocated(() => echo(edit machine, :nil)) == 0
}

test "a thousand arguments cross without allocating" {
  names = List.filled_by(1000, i => "p{i}")
  var host = Host<Int>()
  host.declare(0, "wide", List.filled_by(1000, i => (names[i][..], Type.text)), :text)
  var machine = machine_for(host, :host("wide", List.filled(1000, Expr.text("a"))))
  expect sim.bytes_allocated(() => echo(edit machine, :nil)) == 0
}

test "a host that releases each result can go on calling without allocating" {
  var machine = machine_for(Host<Int>(), :text("a literal"))
  expect sim.bytes_allocated(() => {
    for _ in 0..2000 {
      returned = handle_of(value_of(machine.call("main", [:nil])))
      machine.release(returned)
    }
  }) == 0
}

test "releasing a scoped handle allocates nothing, however many there are" {
  var machine = machine_for(Host<Int>(), :nil)
  handles = List.filled_by(5000, _ => machine.function("main"))
  expect sim.bytes_allocated(() => {
    for handle in handles { machine.release(handle) }
  }) == 0
}

// The ways to get a handle without making a script value.
type Source = result | function | item | field | convert | leave_scope

test "a host that releases its handles allocates nothing, however and whenever it gets them" {
  var host = Host<Int>(), script = Script()
  host.layout("Named", [("name", :text)])
  host.declare(0, "wait", [])
  script.define("wait", [], (edit body) => body.run(:host("wait", [])))
  script.define("name", [], (edit body) => body.return(:text("a literal")))
  var machine = Machine(host, script)
  text = machine.new_text("a")
  (list, record) = (machine.new_list([:text(text)]), machine.new_record("Named", [:text(text)]))
  if each(false, true) { _ = request_of(machine.call("wait", [])) }
  source = each(Source.all)

  // Each handle is released after the next is made, so it's never the latest one.
  var previous = machine.function("name")
  expect sim.bytes_allocated(() => {
    for _ in 0..2000 {
      made = match source {
        :result => handle_of(value_of(machine.call("name", [])))
        :function => machine.function("name")
        :item => handle_of(machine.item(list, 0) else panic("it has one"))
        :field => handle_of(machine.field(record, "name") else panic("it has one"))
        :convert => handle_of(machine.convert(:text(text), :text))
        :leave_scope => {
          scope = machine.open_scope()
          machine.close_scope_except(scope, text)
        }
      }

      machine.release(replace(edit previous, made))
    }
  }) == 0
}

test "answering with a list of a million floats allocates nothing" {
  var machine = halver(), step = Step<Int>.done(:nil)
  floats = machine.new_list(List.filled(1_000_000, Value.f64(1.0)))
  request = request_of(machine.call("main", [:nil]))
  expect sim.bytes_allocated(() => { step = machine.answer(request, :list(floats)) }) == 0
  expect step == :done(:f64(0.5))
}

test "converting to a list type that was built beforehand allocates nothing" {
  var machine = machine_for(Host<Int>(), :nil)
  floats = machine.new_list([:f64(1.0)])
  wanted = Type.list(:f64)
  expect sim.bytes_allocated(() => {
    for _ in 0..1000 {
      scope = machine.open_scope()
      _ = machine.convert(:list(floats), wanted)
      machine.close_scope(scope)
    }
  }) == 0
}

test "an answer of any type is checked without allocating, though it's wider than the machine" (
  seed: u32,
) {
  var rng = random.new(seed)
  item = draw_pattern(edit rng, 3)
  var machine = Pattern.list(item).machine_with(item.draw_value(edit rng)).1
  made = make_value(edit machine)
  long = machine.new_list(List.filled(5000, made))
  request = request_of(machine.call("ask", []))
  expect sim.bytes_allocated(() => { _ = value_of(machine.answer(request, :list(long))) }) == 0
}

test "a small value converts to any type without allocating, even the first time" (seed: u32) {
  var rng = random.new(seed)
  pattern = draw_pattern(edit rng, 5)
  var (type, machine) = pattern.machine_with(pattern.draw_value(edit rng))
  made = make_value(edit machine)
  expect sim.bytes_allocated(() => { _ = machine.convert(made, type) }) == 0
}

test "passing an existing object, reading it and wrapping it again allocate nothing" {
  class = each("Entity", "a class whose name is too long to be stored inline")
  var host = Host<Int>(), script = Script()
  host.class(class)
  host.declare(0, "echo", [("e", :object(class))], :object(class))
  if each(false, true) { host.declare(1, "echo", [("e", :any)]) }
  script.define("main", ["e", "n"], (edit body) => {
    count_down(edit body, (edit pass) => pass.set("e", :host("echo", [:local("e")])))
  })

  var machine = Machine(host, script), count = 0
  entity = machine.wrap(class, 1)
  kept = machine.keep(entity)
  expect sim.bytes_allocated(() => {
    var step = machine.call("main", [:object(kept), :i64(1000)])
    while step is :request(request) {
      arg = handle_of(machine.args(request)[0])
      if machine.class_of(arg) == class and not machine.is_revoked(arg) { count += 1 }
      again = machine.wrap(class, machine.id_of(arg))
      step = machine.answer(request, :object(again))
    }
  }) == 0

  expect count == 1000
}

test "wrapping an object again never sets off a collection, or makes a table grow" {
  var machine = machine_for(host_with_classes(), :nil)
  for id in 0..10_000 {
    scope = machine.open_scope()
    file = machine.wrap("File", u64(id))
    _ = machine.keep(file)
    expect sim.bytes_allocated(() => { _ = machine.wrap("File", 0) }) == 0
    machine.close_scope(scope)
  }
}
