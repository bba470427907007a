// A class as the type of a parameter, a result, a field, an item, a conversion or a copy, and
// what a revoked object still fits.
import hostcall { BuildError, Expr, Host, Machine, Misfit, Script, Type, Value }
import ./support/helpers {
  fault_text, handle_of, host_with_classes, machine_for, problem_of, request_of, try_answer,
}

const entities: Type = :list(:object("Entity"))

fn game() -> Host<Int> {
  var host = host_with_classes()
  host.layout("Squad", [("members", entities)])
  host.declare(0, "open", [], :object("File"))
  host.declare(1, "read", [("f", :object("File"))], :i64)
  host.declare(2, "rally", [("s", :record("Squad"))])
  host.declare(3, "nearby", [], entities)
  host
}

fn fault_of(expr: Expr) -> Text {
  var machine = machine_for(game(), expr)
  file = machine.wrap("File", 7)
  var step = machine.call("main", [:nil])
  if step is :request(request) { step = machine.answer(request, :object(file)) }
  fault_text(step)
}

test "only a File is taken as a File, and it isn't taken as a number" {
  var machine = machine_for(game(), :host("read", [:host("open", [])]))
  opening = request_of(machine.call("main", [:nil]))
  (entity, file) = (machine.wrap("Entity", 7), machine.wrap("File", 18_446_744_073_709_551_615))
  expect try_answer(edit machine, opening, :i64(7)) == "result: wanted File, but found int"
  expect try_answer(edit machine, opening, :object(entity))
    == "result: wanted File, but found Entity"

  reading = request_of(machine.answer(opening, :object(file)))
  [:object(arg)] = machine.args(reading) else panic("as declared")
  expect machine.class_of(arg) == "File" and machine.id_of(arg) == 18_446_744_073_709_551_615
  expect try_answer(edit machine, reading, :object(arg)) == "result: wanted i64, but found object"
}

expect fault_of(:host("read", [:int(7)])) == "in main: read refused f: wanted File, but found int"
expect fault_of(:add(:host("open", []), :int(1))) == "in main: wanted a number, but found object"

test "a misfit names an object's class just where another class was wanted" {
  var machine = machine_for(game(), :nil)
  file = machine.wrap("File", 1)
  files = machine.new_list([:object(file)])
  expect machine.new_record("Squad", [:list(files)]) fails Misfit {
    path: "Squad.members[0]",
    reason: :wrong_kind(:object_of("File"), "Entity"),
  }

  expect machine.convert(:object(file), entities) fails Misfit {
    path: "value",
    reason: :wrong_kind(:object, "list of Entity"),
  }

  expect machine.convert(:object(file), :record("Squad")) fails Misfit {
    path: "value",
    reason: :wrong_kind(:object, "Squad"),
  }
}

// A machine whose main(x) passes x to overloads that have their positions as their tags.
fn chooser(types: [Type]) -> Machine<Int> {
  var host = game()
  host.layout("Crowd", [("members", :list(:any))])
  for tag, type in types { host.declare(tag, "show", [("x", type)]) }
  machine_for(host, :host("show", [:local("x")]))
}

fn choice(edit machine: Machine<Int>, arg: Value) -> Int {
  request_of(machine.call("main", [arg])).tag
}

test "among overloads, an object's own class is an exact fit" {
  var machine = chooser([:any, :object("File"), :object("Entity")])
  (file, entity) = (machine.wrap("File", 1), machine.wrap("Entity", 1))
  expect choice(edit machine, :object(file)) == 1
  expect choice(edit machine, :object(entity)) == 2
  expect choice(edit machine, :i64(7)) == 0

  machine.revoke("Entity", 1)
  expect choice(edit machine, :object(entity)) == 0
}

test "an object's own class is an exact fit inside a list or a record" {
  var machine = chooser([:list(:any), entities, :record("Crowd"), :record("Squad")])
  (one, two, file) = (machine.wrap("Entity", 1), machine.wrap("Entity", 2), machine.wrap("File", 1))
  alike = machine.new_list([:object(one), :object(two)])
  mixed = machine.new_list([:object(one), :object(file)])
  expect choice(edit machine, :list(alike)) == 1
  expect choice(edit machine, :list(mixed)) == 0

  squad = machine.new_record("Crowd", [:list(alike)])
  crowd = machine.new_record("Crowd", [:list(mixed)])
  expect choice(edit machine, :record(squad)) == 3
  expect choice(edit machine, :record(crowd)) == 2

  machine.revoke("Entity", 2)
  expect choice(edit machine, :list(alike)) == 0
  expect choice(edit machine, :record(squad)) == 2
}

test "if a revoked object's class is wrong as well, that's named instead" {
  var machine = chooser([:object("Entity"), :object("File"), :u64])
  entity = machine.wrap("Entity", 1)
  machine.revoke("Entity", 1)
  :no_overload(_, misfits) =
    problem_of(machine.call("main", [:object(entity)])) else panic("none fits")
  expect misfits.map(misfit => misfit.reason)
    == [:revoked("Entity"), :wrong_kind(:object_of("Entity"), "File"), :wrong_kind(:object, "u64")]
}

test "a copy of a list is new, and shares the objects in it" {
  var script = Script()
  script.define("main", [], (edit body) => body.return(:host("nearby", [])))
  script.define("equal", ["a", "b"], (edit body) => body.return(:equal(:local("a"), :local("b"))))
  var machine = Machine(game(), script)
  entity = machine.wrap("Entity", 1)
  original = machine.new_list([:object(entity)])
  copied = machine.copy_as(:list(original), entities)
  item = try machine.item(handle_of(copied), 0)
  expect machine.call("equal", [copied, :list(original)]) == :done(:bool(false))
  expect machine.call("equal", [item, :object(entity)]) == :done(:bool(true))

  request = request_of(machine.call("main", []))
  expect try_answer(edit machine, request, copied) == "accepted"

  machine.revoke("Entity", 1)
  later = request_of(machine.call("main", []))
  expect try_answer(edit machine, later, copied) == "result[0]: the Entity has been revoked"
  expect machine.copy_as(:list(original), entities) fails Misfit {
    path: "value[0]",
    reason: :revoked("Entity"),
  }
}

// A machine whose main(a, b) rallies a squad of those two.
fn rallier() -> Machine<Int> {
  var script = Script()
  script.define("main", ["a", "b"], (edit body) => {
    body.run(:host("rally", [:record([("members", :list([:local("a"), :local("b")]))])]))
  })

  Machine(game(), script)
}

test "a revoked object is refused with its path, and nothing is left held" {
  var machine = rallier()
  (a, b) = (machine.wrap("Entity", 1), machine.wrap("Entity", 2))
  machine.revoke("Entity", 2)
  expect fault_text(machine.call("main", [:object(a), :object(b)]))
    == "in main: rally refused s.members[1]: the Entity has been revoked"

  machine.release(a)
  machine.release(b)
  machine.collect()
  expect machine.object_count() == 0
}

test "an object that's revoked while a request waits is still among its parts, with no id" {
  var machine = rallier()
  (a, b) = (machine.wrap("Entity", 1), machine.wrap("Entity", 2))
  request = request_of(machine.call("main", [:object(a), :object(b)]))
  machine.revoke("Entity", 2)
  members = handle_of(machine.parts(handle_of(machine.args(request)[0]))[0])
  [:object(first), :object(second)] = machine.parts(members) else panic("it still has two")
  expect machine.id_of(first) == 1
  expect machine.id_of(second) fails :revoked_object
  expect machine.answer(request, :nil) == :done(:nil)
}

test "a class has to be declared before it's used, and a layout isn't one" {
  var host = game(), machine = machine_for(game(), :nil)
  unknown = Type.list(:object(each("Socket", "Squad")))
  expect host.layout("Link", [("to", unknown)]) fails BuildError { mistake: :unknown_class, .. }
  expect host.declare(4, "f", [("to", unknown)]) fails BuildError { mistake: :unknown_class, .. }
  expect host.declare(4, "f", [], unknown) fails BuildError { mistake: :unknown_class, .. }
  expect machine.convert(:nil, unknown) fails BuildError { mistake: :unknown_class, .. }
  expect machine.copy_as(:nil, unknown) fails BuildError { mistake: :unknown_class, .. }
}
