// A refusal leaves no handles behind. One that was left would keep its value from being freed.
import hostcall { Expr, Host, Machine, Misfit, Type }
import ./support/helpers { machine_for, problem_of, request_of, taker }

// The first row has a handle by the time that the second is refused.
const bad_rows: Expr = :list([:list([:int(1)]), :list([:int(256)])])
const rows: Type = :list(:list(:u8))

fn held_count(edit machine: Machine<Int>) -> Int {
  machine.collect()
  machine.object_count()
}

test "a refused argument leaves nothing held" {
  var machine = taker(rows, arg: bad_rows)
  expect problem_of(machine.call("main", [:nil])) is :refused(_, _)
  expect held_count(edit machine) == 0
}

test "a call that no overload takes leaves nothing held" {
  var host = Host<Int>()
  host.declare(0, "take", [("rows", rows), ("count", :u8)])
  host.declare(1, "take", [("rows", :any), ("name", :text)])
  var machine = machine_for(host, :host("take", [bad_rows, :int(1)]))
  expect problem_of(machine.call("main", [:nil])) is :no_overload(_, _)
  expect held_count(edit machine) == 0
}

type Attempt = convert | answer | field

test "a refused conversion, answer or field leaves nothing held" {
  var host = Host<Int>()
  host.layout("Grid", [("rows", rows)])
  host.declare(0, "give", [], rows)
  var machine = machine_for(host, :host("give", []))
  request = request_of(machine.call("main", [:nil]))
  scope = machine.open_scope()
  good = machine.new_list([:i64(1)])
  bad = machine.new_list([:i64(256)])
  made = machine.new_list([:list(good), :list(bad)])
  kept = machine.keep(made)
  machine.close_scope(scope)

  match each(Attempt.all) {
    :convert => expect machine.convert(:list(kept), rows) fails Misfit { path: "value[1][0]", .. }
    :answer => expect machine.answer(request, :list(kept)) fails Misfit { path: "result[1][0]", .. }
    :field => expect machine.new_record("Grid", [:list(kept)]) fails Misfit {
      path: "Grid.rows[1][0]",
      ..,
    }
  }

  machine.release(kept)
  expect held_count(edit machine) == 0
}
