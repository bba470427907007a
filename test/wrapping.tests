// Wrapping the host's things as objects, and what a script can do with one.
import hostcall { BuildError, Expr, Machine, Misuse, Script }
import ./support/helpers {
  comparer, handle_of, host_with_classes, machine_for, problem_of, request_of, value_of,
}

test "an object equals only itself, however often it's wrapped" {
  var machine = comparer()
  (entity, again) = (machine.wrap("Entity", 7), machine.wrap("Entity", 7))
  (file, next) = (machine.wrap("File", 7), machine.wrap("Entity", 8))
  expect machine.call("main", [:object(entity), :object(again)]) == :done(:bool(true))
  expect machine.call("main", [:object(entity), :object(file)]) == :done(:bool(false))
  expect machine.call("main", [:object(entity), :object(next)]) == :done(:bool(false))
  expect machine.call("main", [:object(entity), :i64(7)]) == :done(:bool(false))
}

test "a script can store and return an object, which keeps its class and id" (id: u64) {
  var machine = machine_for(host_with_classes(), :record([("files", :list([:local("x")]))]))
  file = machine.wrap("File", id)
  record = handle_of(value_of(machine.call("main", [:object(file)])))
  machine.release(file)
  machine.collect()
  _ = machine.wrap("Entity", 0)
  files = handle_of(try machine.field(record, "files"))
  :object(found) = try machine.item(files, 0) else panic("it's still an object")
  expect machine.class_of(found) == "File" and machine.id_of(found) == id
}

const x: Expr = :local("x")

test "using an object as any other kind of value is a wrong-kind fault" {
  misuses: List<Expr> = [
    :add(x, :int(1)),
    :subtract(:float(1.0), x),
    :multiply(x, x),
    :divide(x, :int(0)),
    :remainder(:int(1), x),
    :less(x, x),
    :at_most(x, x),
    :not(x),
    :join(:text("a"), x),
    :item(x, :int(0)),
    :item(:list([:nil]), x),
    :size(x),
    :field(x, "id"),
    :call_value(x, []),
  ]

  for expr in misuses {
    var machine = machine_for(host_with_classes(), expr)
    file = machine.wrap("File", 0)
    expect problem_of(machine.call("main", [:object(file)])) is :wrong_kind(:object, _)
  }
}

test "writing to an object is a wrong-kind fault" {
  var script = Script()
  script.define("push", ["x"], (edit body) => body.push(x, :nil))
  script.define("set_item", ["x"], (edit body) => body.set_item(x, :int(0), :nil))
  script.define("set_field", ["x"], (edit body) => body.set_field(x, "id", :int(8)))
  var machine = Machine(host_with_classes(), script)
  file = machine.wrap("File", 7)
  step = machine.call(each("push", "set_item", "set_field"), [:object(file)])
  expect problem_of(step) is :wrong_kind(:object, _)
}

test "an object's handle ends with its scope, and its id never leads to what takes its place" {
  var machine = comparer()
  scope = machine.open_scope()
  first = machine.wrap("File", 1)
  machine.close_scope(scope)
  machine.collect()
  expect machine.object_count() == 0

  (second, again) = (machine.wrap("File", 2), machine.wrap("File", 1))
  expect machine.id_of(second) == 2 and machine.id_of(again) == 1
  expect machine.id_of(first) fails :expired_handle
  expect machine.class_of(first) fails :expired_handle
}

test "wrapping a revoked id makes a new object, and the old one stays dead" {
  var machine = comparer()
  (first, file) = (machine.wrap("Entity", 7), machine.wrap("File", 7))
  machine.revoke("Entity", 7)
  second = machine.wrap("Entity", 7)
  expect machine.call("main", [:object(first), :object(first)]) == :done(:bool(true))
  expect machine.call("main", [:object(first), :object(second)]) == :done(:bool(false))
  expect machine.id_of(first) fails :revoked_object
  expect machine.class_of(first) == "Entity" and machine.is_revoked(first)
  expect machine.id_of(second) == 7 and not machine.is_revoked(second)
  expect machine.id_of(file) == 7
}

test "freeing a revoked object leaves its successor alone" {
  var machine = comparer()
  first = machine.wrap("Entity", 7)
  machine.revoke("Entity", 7)
  second = machine.wrap("Entity", 7)
  machine.release(first)
  machine.collect()
  again = machine.wrap("Entity", 7)
  expect machine.call("main", [:object(second), :object(again)]) == :done(:bool(true))
}

test "revoking needs a class, but no object" {
  var machine = comparer()
  machine.revoke("File", 1)
  file = machine.wrap("File", 1)
  expect machine.id_of(file) == 1
  expect machine.revoke("Fiel", 1) fails BuildError { mistake: :unknown_class, name: "Fiel", .. }
}

test "a revoked object still fits any, and goes wherever a value needs no type" {
  var host = host_with_classes()
  host.layout("Note", [("about", :any)])
  host.declare(0, "echo", [("x", :any)], :any)
  var machine = machine_for(host, :host("echo", [x]))
  file = machine.wrap("File", 1)
  machine.revoke("File", 1)
  kept = machine.keep(file)
  request = request_of(machine.call("main", [:object(kept)]))
  arg = machine.args(request)[0]
  list = machine.new_list([arg])
  copied = handle_of(machine.copy_as(:list(list), :list(:any)))
  item = try machine.item(copied, 0)
  note = machine.new_record("Note", [item])
  about = try machine.field(note, "about")
  returned = handle_of(value_of(machine.answer(request, about)))
  expect machine.is_revoked(returned)
}

test "an object's handle and a list's aren't taken for each other" {
  var machine = machine_for(host_with_classes(), x)
  (list, file) = (machine.new_list([]), machine.wrap("File", 1))
  expect machine.id_of(list) fails :wrong_handle(:list, :object)
  expect machine.call("main", [:object(list)]) fails :wrong_handle(:list, :object)
  expect machine.size(file) fails :wrong_handle(:object, :list)
}

expect "{Misuse.wrong_handle(:list, :object)}" == "wanted an object handle, but found a list"

test "classes and layouts share one set of names" {
  var host = host_with_classes()
  host.layout("Squad", [])
  expect host.class("Squad") fails BuildError { mistake: :duplicate, name: "Squad", .. }
  expect host.class("File") fails BuildError { mistake: :duplicate, name: "File", .. }
  expect host.layout("File", []) fails BuildError { mistake: :duplicate, name: "File", .. }

  var machine = machine_for(host, :nil)
  expect machine.wrap("Squad", 1) fails BuildError { mistake: :unknown_class, name: "Squad", .. }
  expect machine.new_record("File", []) fails BuildError { mistake: :unknown_layout, .. }
}
