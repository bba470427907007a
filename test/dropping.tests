// The reports of objects that were freed without being revoked.
import hostcall { Block, Expr, Machine, Script, Step }
import ./support/helpers {
  comparer, handle_of, host_with_classes, problem_of, reports, request_of, value_of,
}

// A machine whose main() can call the host's open(id) and pause().
fn opener(main: fn(edit Block)) -> Machine<Int> {
  var host = host_with_classes(), script = Script()
  host.declare(0, "open", [("id", :u64)], :object("File"))
  host.declare(1, "pause", [])
  script.define("main", [], main)
  Machine(host, script)
}

fn open(id: Int) -> Expr { :host("open", [:int(id)]) }

// Runs main until it ends or pauses.
fn run(edit machine: Machine<Int>) -> Step<Int> {
  var step = machine.call("main", [])
  while step is :request(request) and machine.args(request) is [:u64(id)] {
    file = machine.wrap("File", id)
    step = machine.answer(request, :object(file))
  }

  step
}

test "each dropped object is reported once, even from a cycle" {
  var machine = opener((edit body) => {
    body.let("cycle", :list([open(1)]))
    body.push(:local("cycle"), :local("cycle"))
    body.let("second", open(2))
    body.return(:list([open(3)]))
  })

  scope = machine.open_scope()
  returned = handle_of(value_of(run(edit machine)))
  kept = machine.keep(returned)
  machine.close_scope(scope)
  machine.collect()
  expect reports(edit machine) == ["File 1", "File 2"]

  machine.release(kept)
  machine.collect()
  machine.collect()
  expect reports(edit machine) == ["File 3"]
}

test "an object is reported once if the call that had it failed or was rejected" {
  var machine = opener((edit body) => {
    body.let("file", open(4))
    body.run(:host("pause", []))
    body.return(:divide(:int(1), :int(0)))
  })

  request = request_of(run(edit machine))
  if each(true, false) {
    expect problem_of(machine.answer(request, :nil)) == :division_by_zero
  } else {
    _ = machine.reject(request, "no")
  }

  machine.collect()
  expect reports(edit machine) == ["File 4"]
}

test "a waiting script holds its object, and wrapping a dropped one withdraws its report" {
  var machine = opener((edit body) => {
    body.let("file", open(5))
    body.run(:host("pause", []))
  })

  request = request_of(run(edit machine))
  machine.collect()
  expect machine.take_dropped() is none

  expect machine.answer(request, :nil) == :done(:nil)
  machine.collect()
  file = machine.wrap("File", 5)
  expect machine.take_dropped() is none

  machine.revoke("File", 5)
  machine.release(file)
  machine.collect()
  expect machine.take_dropped() is none and machine.object_count() == 0
}

test "revoking withdraws a report too, and only its own" {
  var machine = comparer()
  scope = machine.open_scope()
  _ = (machine.wrap("File", 1), machine.wrap("File", 2), machine.wrap("Entity", 1))
  machine.close_scope(scope)
  machine.collect()
  machine.revoke("File", 1)
  expect reports(edit machine) == ["Entity 1", "File 2"]
}

test "a conversion's parts hold an object until their scope closes, whatever else is released" {
  var machine = comparer()
  scope = machine.open_scope()
  file = machine.wrap("File", 1)
  list = machine.new_list([:object(file)])
  converted = handle_of(machine.convert(:list(list), :list(:object("File"))))
  item = handle_of(machine.parts(converted)[0])
  for handle in [file, list, converted] { machine.release(handle) }
  machine.collect()
  expect machine.take_dropped() is none and machine.id_of(item) == 1

  machine.close_scope(scope)
  machine.collect()
  expect reports(edit machine) == ["File 1"]
}

test "a collection that a script causes reports what it has dropped, and not what it holds" {
  var machine = opener((edit body) => {
    body.let("held", open(1))
    body.run(open(2))
    body.let("lists", :list([]))
    body.while(:less(:size(:local("lists")), :int(10_000)), (edit pass) => {
      pass.push(:local("lists"), :list([]))
    })
  })

  expect run(edit machine) == :done(:nil)
  expect reports(edit machine) == ["File 2"]
}

test "objects don't pile up in a host that makes nothing else and never collects" {
  var machine = comparer()
  for id in 0..20_000 {
    file = machine.wrap("File", u64(id))
    machine.release(file)
  }

  expect machine.object_count() < 5000
  expect reports(edit machine).size + machine.object_count() == 20_000
}

test "of a million objects, just those that weren't revoked are reported, once each" {
  var machine = comparer(), counts = List.filled(1_000_000, 0)
  scope = machine.open_scope()
  for id in 0..counts.size { _ = machine.wrap("Entity", u64(id)) }
  for id in 0..counts.size by 2 { machine.revoke("Entity", u64(id)) }
  machine.close_scope(scope)
  machine.collect()
  while machine.take_dropped() is some(dropped) { counts[Int(dropped.id)] += 1 }
  expect counts == List.filled_by(counts.size, id => id % 2)
}
