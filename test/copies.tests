// Copying a value as a type.
import hostcall { BuildError, Expr, Host, Machine, Misfit, Script, Type, Value }
import random
import ./support/helpers { handle_of, machine_for, request_of, value_of }
import ./support/samples { Pattern, Refusal, draw_pattern, make_value, pair }

// Copies a script's value, which has to be refused, and checks that nothing is left held.
fn refusal(value: Expr, wanted: Type) -> Misfit {
  var machine = machine_for(Host(), value)
  given = value_of(machine.call("main", [:nil]))
  _ = machine.copy_as(given, wanted) catch Misfit(misfit) {
    machine.release(handle_of(given))
    machine.collect()
    expect machine.object_count() == 0
    return misfit
  }

  panic("expected a refusal")
}

const two_to_63: Expr = :float(9_223_372_036_854_775_808.0)

expect refusal(:list([:int(1), :int(16_777_217)]), :list(:f32)).text()
  == "value[1]: no f32 equals 16777217"

expect refusal(:list([two_to_63]), :list(:u64)).text()
  == "value[0]: no i64 equals 9223372036854775808"

expect refusal(:list([:list([]), :list([two_to_63])]), :list(:list(:u64))).path == "value[1][0]"

// This is the one that `convert` names.
expect refusal(:list([two_to_63, :int(-1)]), :list(:u64)).text() == "value[1]: no u64 equals -1"

test "a plain number comes back as the case that its type names" {
  var machine = machine_for(Host(), :nil)
  expect machine.copy_as(:i64(3), :f32) == :f32(3.0) and machine.copy_as(:f64(-0.0), :u8) == :u8(0)
  expect machine.copy_as(:u8(3), :any) == :i64(3)
  expect machine.copy_as(:u64(1 << 63), :f64) fails Misfit { path: "value", .. }
}

test "an expired handle or an unknown layout is refused" {
  var machine = machine_for(Host(), :nil)
  list = machine.new_list([])
  expect machine.copy_as(:list(list), :list(:record("Dot"))) fails BuildError { name: "Dot", .. }
  machine.release(list)
  expect machine.copy_as(:list(list), :list(:any)) fails :expired_handle
}

test "a copy has one handle, in the innermost scope, with no parts" {
  var machine = machine_for(Host(), :list([:list([:int(1)]), :list([:int(2)])]))
  rows = value_of(machine.call("main", [:nil]))
  scope = machine.open_scope()
  made = handle_of(machine.copy_as(rows, :list(:list(:f64))))
  expect machine.object_count() == 6
  expect machine.parts(made) fails :not_converted
  if each(true, false) { machine.close_scope(scope) } else { machine.release(made) }
  machine.collect()
  expect machine.object_count() == 3
}

test "a list is new for each place where it appears, as deep as its type, and then shared" {
  var script = Script()
  script.define("make", [], (edit body) => {
    body.let("cycle", :list([]))
    for _ in 0..2 { body.push(:local("cycle"), :local("cycle")) }
    body.return(:local("cycle"))
  })

  script.define("ends_in", ["rows", "cycle"], (edit body) => {
    body.return(:equal(:item(:item(:local("rows"), :int(1)), :int(0)), :local("cycle")))
  })

  var machine = Machine(Host<Int>(), script)
  cycle = value_of(machine.call("make", []))
  rows = machine.copy_as(cycle, :list(:list(:any)))
  machine.collect()
  expect machine.object_count() == 4
  expect machine.call("ends_in", [rows, cycle]) == :done(:bool(true))
}

test "copies don't pile up, and collecting them leaves the one that's being made" {
  var machine = machine_for(Host(), :list([:list([:int(1)]), :list([:int(2)])]))
  rows = value_of(machine.call("main", [:nil]))
  for _ in 0..5000 {
    scope = machine.open_scope()
    made = machine.copy_as(rows, :list(:list(:f64)))
    expect read_back(edit machine, made) == :list([:list([:float(1.0)]), :list([:float(2.0)])])
    machine.close_scope(scope)
  }

  expect machine.object_count() < 5000
}

fn read_back(edit machine: Machine<Int>, value: Value?) -> Expr {
  match value else panic("the part exists") {
    :nil => :nil
    :bool(truth) => :bool(truth)
    :i64(n) => :int(n)
    :f64(x) => :float(x)
    :function(_) => :function("make")
    :text(text) => :text(machine.text(text))
    :object(object) => :local(machine.class_of(object))
    :list(list) => :list(List.filled_by(machine.size(list), i => {
      item = machine.item(list, i)

      // allow(may-not-terminate): no value that's read back has a cycle.
      read_back(edit machine, item)
    }))
    :record(record) => {
      (left, right) = (machine.field(record, "left"), machine.field(record, "right"))
      pair(read_back(edit machine, left), read_back(edit machine, right))
    }
    else => panic("a script's numbers are i64 and f64")
  }
}

// Copies a drawn value, and answers with the copy. Returns how that ended.
fn check_against_model(seed: u32) -> Text {
  var rng = random.new(seed)
  pattern = draw_pattern(edit rng, 4)
  value = pattern.draw_value(edit rng, slips: 0.1)
  var (type, machine) = pattern.machine_with(value)
  given = make_value(edit machine)
  request = request_of(machine.call("ask", []))
  made = machine.copy_as(given, type) catch Misfit(misfit) {
    expect pattern.refusal_to_copy(value) == (misfit.path, misfit.reason.name)
    expect read_back(edit machine, given) == value
    _ = machine.convert(given, type) catch Misfit(same) {
      expect misfit == same
      return "refused"
    }

    return "too large"
  }

  expect pattern.refusal_to_copy(value) is none
  received = value_of(machine.answer(request, made))
  expect read_back(edit machine, received) == pattern.copy_of(value)
  expect read_back(edit machine, given) == value
  if pattern.copy_of(value) == value { "the same" } else { "converted" }
}

test "a copy is the model's, is accepted as an answer, and leaves the original alone" (seed: u32) {
  _ = check_against_model(seed)
}

test "the drawn copies end in every way that they can" {
  expect Set.of(List.filled_by(3000, seed => check_against_model(u32(seed)))).size == 4
}
