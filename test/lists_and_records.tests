// Lists and records, from a script and from its host.
import hostcall { BuildError, Expr, Host, Machine, Misfit, Problem, Script }
import ./support/helpers { handle_of, machine_for, problem_of, value_of }

const point: Expr = :record([("x", :int(1)), ("y", :int(2))])

fn problem_in(expr: Expr) -> Problem {
  var machine = machine_for(Host(), expr)
  problem_of(machine.call("main", [:nil]))
}

expect problem_in(:field(point, "z")) == :no_field("z")
expect problem_in(:field(:list([]), "x")) == :wrong_kind(:list, :record)
expect problem_in(:item(:list([:nil]), :int(1))) == :no_item(1, 1)
expect problem_in(:item(:list([:nil]), :int(-1))) == :no_item(-1, 1)
expect problem_in(:item(:list([:nil]), :float(0.0))) == :wrong_kind(:float, :int)
expect problem_in(:size(point)) == :wrong_kind(:record, :list)

expect machine_for(Host(), :record([("x", :nil), ("x", :nil)])) fails BuildError {
  mistake: :duplicate,
  name: "x",
  ..,
}

test "fields keep their names, whatever order they're written in" {
  var machine = machine_for(Host(), :list([point, :record([("y", :int(3)), ("x", :int(4))])]))
  list = handle_of(value_of(machine.call("main", [:nil])))
  first = handle_of(try machine.item(list, 0))
  second = handle_of(try machine.item(list, 1))
  expect machine.field(first, "x") == :i64(1) and machine.field(first, "y") == :i64(2)
  expect machine.field(second, "x") == :i64(4) and machine.field(second, "y") == :i64(3)
  expect machine.field(first, "z") is none and machine.item(list, 2) is none
}

test "the host sees a script's changes to a list that it holds" {
  var script = Script()
  script.define("change", ["list"], (edit body) => {
    body.let("point", point)
    body.push(:local("list"), :local("point"))
    body.set_field(:local("point"), "x", :size(:local("list")))
    body.set_item(:local("list"), :int(0), :field(:item(:local("list"), :int(2)), "x"))
  })

  var machine = Machine(Host<Int>(), script)
  list = machine.new_list([:nil, :f32(0.5)])
  expect machine.call("change", [:list(list)]) == :done(:nil)
  expect machine.size(list) == 3
  expect machine.item(list, 0) == :i64(3) and machine.item(list, 1) == :f64(0.5)
}

test "a host's list is refused with the path to its bad item" {
  var machine = machine_for(Host(), :nil)
  expect machine.new_list([:nil, :u64(1 << 63)]) fails Misfit { path: "list[1]", .. }
}
