// What a host can and can't do with its handles and scopes, a case at a time. random_hosts.tests
// mixes the same calls at random.
import hostcall { Host, Machine, Misfit, Misuse, Script }
import ./support/helpers { handle_of, machine_for, request_of, taker, value_of }

fn greeter() -> Machine<Int> { machine_for(Host(), :join(:text("hello, "), :local("x"))) }

test "text crosses both ways" {
  var machine = greeter()
  name = machine.new_text("Zoë")
  greeting = handle_of(value_of(machine.call("main", [:text(name)])))
  expect machine.text(greeting) == "hello, Zoë"
}

test "a handle from a closed scope is refused everywhere" {
  var machine = taker(:nil, result: :any)
  scope = machine.open_scope()
  stale = machine.new_text("old")
  machine.close_scope(scope)
  again = machine.open_scope()
  fresh = machine.new_text("new")
  expect machine.text(stale) fails :expired_handle
  expect machine.keep(stale) fails :expired_handle
  expect machine.release(stale) fails :expired_handle
  expect machine.call("main", [:text(stale)]) fails :expired_handle
  expect machine.call_held(stale, []) fails :expired_handle
  expect machine.close_scope_except(again, stale) fails :expired_handle
  expect machine.close_scope(scope) fails :closed_scope

  request = request_of(machine.call("main", [:nil]))
  expect machine.answer(request, :text(stale)) fails :expired_handle
  expect machine.text(fresh) == "new"
}

test "a request's handles expire with its answer, unless they're kept" {
  var machine = taker(:text, result: :text, arg: :text("hi"))
  request = request_of(machine.call("main", [:nil]))
  argument = handle_of(machine.args(request)[0])
  kept = machine.keep(argument)
  left_open = machine.open_scope()
  reply = machine.new_text("bye")
  returned = handle_of(value_of(machine.answer(request, :text(reply))))
  expect machine.text(returned) == "bye" and machine.text(kept) == "hi"
  expect machine.text(argument) fails :expired_handle
  expect machine.text(reply) fails :expired_handle
  expect machine.close_scope(left_open) fails :closed_scope

  machine.release(kept)
  expect machine.text(kept) fails :expired_handle
}

test "a scope can't close over a waiting request" {
  var machine = taker(:text, arg: :text("hi"))
  scope = machine.open_scope()
  request = request_of(machine.call("main", [:nil]))
  expect machine.close_scope(scope) fails :request_waiting
  expect machine.text(handle_of(machine.args(request)[0])) == "hi"
  _ = machine.answer(request, :nil)
  machine.close_scope(scope)
}

fn misuse_text(attempt: fn() fails Misfit | Misuse) -> Text {
  attempt() catch Misuse(misuse) { return "{misuse}" }
  "allowed"
}

test "ending a request or a scope too soon or twice is refused with a text that says why" {
  var machine = taker(:nil)
  scope = machine.open_scope()
  text = machine.new_text("mine")
  outer = request_of(machine.call("main", [:nil]))
  inner = request_of(machine.call("main", [:nil]))
  expect misuse_text(() => { _ = machine.answer(outer, :nil) })
    == "a request inside this one is still waiting"

  expect misuse_text(() => machine.close_scope(scope))
    == "a request inside the scope is still waiting"

  expect machine.answer(inner, :nil) == :done(:nil)
  expect misuse_text(() => { _ = machine.answer(inner, :nil) })
    == "the request has been answered, or is another machine's"

  expect machine.answer(outer, :nil) == :done(:nil)
  machine.close_scope(scope)
  expect misuse_text(() => machine.close_scope(scope))
    == "the scope has been closed, or is another machine's"

  expect misuse_text(() => { _ = machine.text(text) })
    == "the handle has expired, or is another machine's"
}

test "one value can leave its scope for the one around it" {
  var machine = greeter()
  outer = machine.open_scope()
  inner = machine.open_scope()
  first = machine.new_text("saved")
  saved = machine.close_scope_except(inner, first)
  expect machine.text(saved) == "saved"
  expect machine.text(first) fails :expired_handle
  machine.close_scope(outer)
  expect machine.text(saved) fails :expired_handle
}

test "a value can't leave a scope that's closed, even once another has taken its place" {
  var machine = greeter()
  text = machine.new_text("outside")
  closed = machine.open_scope()
  machine.close_scope(closed)
  expect machine.close_scope_except(closed, text) fails :closed_scope

  later = machine.open_scope()
  inside = machine.new_text("inside")
  expect machine.close_scope_except(closed, text) fails :closed_scope
  expect machine.text(inside) == "inside"
  machine.close_scope(later)
}

test "a value can't leave a scope that has a request waiting inside it" {
  var machine = taker(:text, arg: :text("hi"))
  scope = machine.open_scope()
  text = machine.new_text("mine")
  request = request_of(machine.call("main", [:nil]))
  expect machine.close_scope_except(scope, text) fails :request_waiting
  expect machine.text(text) == "mine"
  expect machine.text(handle_of(machine.args(request)[0])) == "hi"
  expect machine.answer(request, :nil) == :done(:nil)
}

// Kept and scoped handles are each numbered from 0, so here every kept one has a scoped twin.
test "a kept handle never reads another value's parts" {
  var machine = taker(:list(:list(:u8)), arg: :list([:list([:int(1)]), :list([:int(2)])]))
  request = request_of(machine.call("main", [:nil]))
  rows = handle_of(machine.args(request)[0])
  for _ in 0..4 {
    kept = machine.keep(rows)
    expect machine.parts(kept) fails :not_converted
  }
}

test "a handle only works as its own kind, in its own machine" {
  var machine = greeter(), other = greeter()
  text = machine.new_text("mine")
  _ = other.new_text("theirs")
  main = machine.function("main")
  expect other.text(text) fails :expired_handle
  expect machine.text(main) fails :wrong_handle(:function, :text)
  expect machine.call_held(text, []) fails :wrong_handle(:text, :function)
  expect machine.call("main", [:function(text)]) fails :wrong_handle(:text, :function)
}

test "a list isn't read as a record, or a record as a list, though both have words" {
  var machine = machine_for(Host(), :record([("x", :int(1))]))
  record = handle_of(value_of(machine.call("main", [:nil])))
  list = machine.new_list([:i64(2)])
  expect machine.size(record) fails :wrong_handle(:record, :list)
  expect machine.item(record, 0) fails :wrong_handle(:record, :list)
  expect machine.field(list, "x") fails :wrong_handle(:list, :record)
  expect machine.text(list) fails :wrong_handle(:list, :text)
  expect machine.call("main", [:list(record)]) fails :wrong_handle(:record, :list)
  expect machine.call("main", [:record(list)]) fails :wrong_handle(:list, :record)
}

test "one machine refuses another's scope" {
  var machine = greeter(), other = greeter()
  scope = machine.open_scope()
  _ = other.open_scope()
  expect other.close_scope(scope) fails :closed_scope
}

test "however a handle is made, it ends with the innermost scope" {
  var host = Host<Int>()
  host.layout("Named", [("name", :text)])
  var machine = machine_for(host, :local("x"))
  scope = machine.open_scope()
  text = machine.new_text("a")
  list = machine.new_list([:text(text)])
  record = machine.new_record("Named", [:text(text)])
  converted = handle_of(machine.convert(:record(record), :record("Named")))
  made = [
    text,
    list,
    record,
    converted,
    handle_of(machine.parts(converted)[0]),
    machine.function("main"),
    handle_of(try machine.item(list, 0)),
    handle_of(try machine.field(record, "name")),
    handle_of(value_of(machine.call("main", [:list(list)]))),
  ]

  machine.close_scope(scope)
  for handle in made { expect machine.release(handle) fails :expired_handle }
}

test "the host calls a function that the script gave it, before it answers" {
  var host = Host<Int>(), script = Script()
  host.declare(0, "twice", [("action", :function), ("start", :i32)], :i32)
  script.define("square", ["n"], (edit body) => body.return(:multiply(:local("n"), :local("n"))))
  script.define("apply", ["f"], (edit body) => {
    body.return(:call_value(:local("f"), [:host("twice", [:local("f"), :int(3)])]))
  })

  var machine = Machine(host, script)
  square = machine.function("square")
  request = request_of(machine.call("apply", [:function(square)]))
  [:function(action), :i32(start)] = machine.args(request) else panic("as declared")
  once = value_of(machine.call_held(action, [:i32(start)]))
  twice = value_of(machine.call_held(action, [once]))
  expect machine.answer(request, twice) == :done(:i64(81 * 81))
}
