// Compares the machine with a plain model on random programs, while it collects before every
// allocation. A value that's freed too soon then shows up as a wrong report.
import random
import ./test/support/model { Action, Model, Variable, write }
import ./test/support/programs

type Tag = report | pair | check_in

fn machine_for(actions: [Action], interval: Int?) -> Machine<Tag> {
  var offered = Host<Tag>(), source = Script()
  offered.declare(:report, "report", [("value", :any)])
  offered.declare(:pair, "pair", [("first", :any), ("second", :any)], :list(:any))
  source.define("pair", ["first", "second"], (edit body) => {
    body.return(:list([:local("first"), :local("second")]))
  })

  source.define("main", ["a"], (edit body) => {
    body.let("b", :list([:int(2), :int(3)]))
    body.let("c", :record([("x", :int(4)), ("y", :int(5))]))
    write(edit body, actions)
  })

  check_ins = interval.map(n => CheckIns { tag: Tag.check_in, interval: n })
  var machine = Machine(offered, source, check_ins: check_ins)
  machine.boundary.heap.is_stressed = true
  machine
}

fn show(edit machine: Machine<Tag>, shown: Value?, depth: Int) -> Text {
  match shown else panic("the part exists") {
    :text(text) => "'{machine.text(text)}'"
    :list(_) | :record(_) if depth == 0 => "..."
    :list(list) => {
      var items = List<Text>()
      for i in 0..machine.size(list) {
        item = machine.item(list, i)
        items.push(show(edit machine, item, depth - 1))
      }

      "[{items.join(" ")}]"
    }
    :record(record) => {
      (x, y) = (machine.field(record, "x"), machine.field(record, "y"))
      "({show(edit machine, x, depth - 1)} {show(edit machine, y, depth - 1)})"
    }
    other => "{other}"
  }
}

// Returns what a program reported, with any check-ins among that, and how it ended.
fn run_on_machine(actions: [Action], interval: Int? = none) -> (List<Text>, Text) {
  var machine = machine_for(actions, interval), reports = List<Text>()
  var step = machine.call("main", [:i64(1)])
  while step is :request(request) {
    args = copy machine.args(request)
    _ = machine.new_text("litter")
    if request.tag is :report {
      reports.push(show(edit machine, args[0], 3))
      step = machine.answer(request, :nil)
    } else if request.tag is :check_in {
      reports.push("check-in")

      // This would overwrite any of the script's registers that the check-in had left exposed.
      _ = machine.call("pair", [:nil, :nil])
      step = machine.answer(request, :nil)
    } else {
      :done(pair) = machine.call("pair", args) else panic("pair never asks or fails")
      step = machine.answer(request, pair)
    }
  }

  expect machine.waiting.is_empty() and machine.boundary.handles.slot_count() == 0
  (reports, if step is :failed(fault) { fault.problem.name } else { "done" })
}

fn run_on_model(actions: [Action], interval: Int? = none) -> (List<Text>, Text) {
  var plain = Model(interval)
  plain.run(actions) catch stopped { return (plain.reports, stopped.problem) }
  (plain.reports, "done")
}

test "random programs do what the model does" (seed: u32) {
  var rng = random.new(seed)
  actions = programs.actions(edit rng, 3) + Variable.all.map(each => Action.report(:variable(each)))
  expect run_on_machine(actions) == run_on_model(actions)
}

test "programs that ignore kinds do what the model does" (actions: List<Action>) {
  expect run_on_machine(actions) == run_on_model(actions)
}

test "check-ins come when the model says, and change nothing else" (seed: u32) {
  var rng = random.new(seed)
  actions: List<Action> = [:twice(programs.actions(edit rng, 3))]
  for interval in [1, 2 + rng.below(6)] {
    expect run_on_machine(actions, interval) == run_on_model(actions, interval)
  }
}

test "most random programs run to their end, and the rest fail in several ways" {
  var endings = Map<Text, Int>()
  for seed in 0..300 {
    var rng = random.new(seed)
    actions = programs.actions(edit rng, 3)
    outcome = run_on_machine(actions)
    expect outcome == run_on_model(actions)
    endings.increment(outcome.1)
  }

  expect (endings.get("done") else 0) > 150 and endings.size >= 4
}

// This is here because a host can't count its scopes.
test "refusing a revoked object leaves no handle or scope behind" {
  var offered = Host<Tag>(), source = Script()
  offered.class("Entity")
  offered.layout("Squad", [("members", :list(:object("Entity")))])
  offered.declare(:report, "rally", [("s", :record("Squad"))])
  source.define("main", ["a", "b"], (edit body) => {
    body.run(:host("rally", [:record([("members", :list([:local("a"), :local("b")]))])]))
  })

  var machine = Machine(offered, source)
  (a, b) = (machine.wrap("Entity", 1), machine.wrap("Entity", 2))
  machine.revoke("Entity", 2)
  expect machine.call("main", [:object(a), :object(b)]) is :failed(_)
  expect machine.boundary.handles.slot_count() == 2 and machine.open_scope().depth == 0
}
