// Compares the conversion of nested values with a model. A Sample is a value together with the type
// that it's declared as, so nearly all of each one fits.
import hostcall { Expr, Host, Machine, Type, Value }
import ./support/helpers { handle_of, machine_for, problem_of, request_of }

// A row is a list of u8s, and a grid is a list of rows. A pair is a record with a layout of its
// own.
type Sample = byte(Number) | row(List<Number>) | grid(List<List<Number>>) | pair(Sample, Sample)

table Number | expr: Expr  | as_u8: u8? {
  zero       | :int(0)     | 0
  top        | :int(255)   | 255
  whole      | :float(7.0) | 7
  one        | :int(1)     | 1
  two        | :float(2.0) | 2
  over       | :int(256)   | none
  half       | :float(0.5) | none
}

fn row_expr(row: [Number]) -> Expr { :list(row.map(number => number.expr)) }

fn Sample.expr(self) -> Expr {
  match self {
    :byte(number) => number.expr
    :row(row) => row_expr(row)
    :grid(rows) => :list(rows.map(row => row_expr(row)))
    :pair(left, right) => :record([("right", right.expr()), ("left", left.expr())])
  }
}

fn Sample.declare(self, edit host: Host<Int>, path: Str) -> Type {
  match self {
    :byte(_) => :u8
    :row(_) => :list(:u8)
    :grid(_) => :list(:list(:u8))
    :pair(left, right) => {
      left_type = left.declare(edit host, "{path}.left")
      right_type = right.declare(edit host, "{path}.right")
      host.layout(path, [("left", left_type), ("right", right_type)])
      :record(path)
    }
  }
}

// Each number and its path, in the order of the layouts.
fn Sample.leaves(self, path: Str) -> List<(Text, Number)> {
  match self {
    :byte(number) => [(path, number)]
    :row(row) => List.filled_by(row.size, i => ("{path}[{i}]", row[i]))
    :grid(rows) =>
      List.filled_by(rows.size, i => Sample.row(rows[i]).leaves("{path}[{i}]")).join([])
    :pair(left, right) => left.leaves("{path}.left") + right.leaves("{path}.right")
  }
}

fn received(machine: Machine<Int>, value: Value) -> List<u8?> {
  if value is :u8(n) { return [n] }
  machine.parts(handle_of(value)).flat_map(part => received(machine, part))
}

test "every number arrives unchanged, or the first that can't is named" (sample: Sample) {
  var host = Host<Int>()
  declared = sample.declare(edit host, "arg")
  host.declare(0, "take", [("arg", declared)])
  var machine = machine_for(host, :host("take", [sample.expr()]))
  step = machine.call("main", [:nil])
  leaves = sample.leaves("arg")
  if leaves.first_where(leaf => leaf.1.as_u8 is none) is some((path, _)) {
    expect problem_of(step) is :refused(_, misfit)
      and misfit.path == path
      and misfit.reason is :inexact(_, "u8")
  } else {
    expect received(machine, machine.args(request_of(step))[0]) == leaves.map(leaf => leaf.1.as_u8)
  }
}

test "an overload is passed over just when its conversion would fail" (sample: Sample) {
  var host = Host<Int>()
  declared = sample.declare(edit host, "arg")
  host.declare(0, "take", [("arg", :any)])
  host.declare(1, "take", [("arg", declared)])
  var machine = machine_for(host, :host("take", [sample.expr()]))
  fits = sample.leaves("arg").all(leaf => leaf.1.as_u8 is not none)
  expect request_of(machine.call("main", [:nil])).tag == Int(fits)
}
