// What the collector frees, and what it leaves.
import hostcall { Host, Machine, Script }
import ./support/helpers { count_down, handle_of, machine_for, request_of, value_of }

fn litterer() -> Machine<Int> {
  var host = Host<Int>(), script = Script()
  host.declare(0, "pause", [])
  host.layout("Empty", [])

  // Makes n lists that each contain themselves, and drops them.
  script.define("litter", ["n"], (edit body) => {
    count_down(edit body, (edit pass) => {
      pass.let("cycle", :list([]))
      pass.push(:local("cycle"), :local("cycle"))
    })
  })

  script.define("chain", ["n"], (edit body) => {
    body.let("head", :nil)
    count_down(edit body, (edit pass) => pass.set("head", :record([("next", :local("head"))])))

    body.return(:local("head"))
  })

  // Makes n lists of a thousand items each, and drops them.
  script.define("grow", ["n"], (edit body) => {
    count_down(edit body, (edit pass) => {
      pass.let("list", :list([]))
      pass.while(:less(:size(:local("list")), :int(1000)), (edit inner) => {
        inner.push(:local("list"), :nil)
      })
    })
  })

  // Makes n longer texts from one, and drops them.
  script.define("repeat", ["text", "n"], (edit body) => {
    count_down(edit body, (edit pass) => {
      pass.run(:join(:join(:local("text"), :local("text")), :local("text")))
    })
  })

  script.define("wait", [], (edit body) => {
    body.return(:item(:list([:list([:int(42)]), :host("pause", [])]), :int(0)))
  })

  Machine(host, script)
}

test "a value lasts as long as a handle to it, and no longer" {
  var machine = litterer()
  scope = machine.open_scope()
  inner = machine.open_scope()
  text = machine.new_text("inside")
  made = machine.new_list([:text(text)])
  list = machine.close_scope_except(inner, made)
  _ = machine.call("litter", [:i64(20_000)])
  kept = machine.keep(list)
  machine.close_scope(scope)
  _ = machine.call("litter", [:i64(20_000)])
  machine.collect()
  expect machine.object_count() == 2

  reading = machine.open_scope()
  item = handle_of(try machine.item(kept, 0))
  expect machine.text(item) == "inside"
  machine.close_scope(reading)
  machine.release(kept)
  machine.collect()
  expect machine.object_count() == 0
}

test "a waiting script's values survive what the host does meanwhile" {
  var machine = litterer()
  request = request_of(machine.call("wait", []))
  _ = machine.call("litter", [:i64(20_000)])
  machine.collect()
  _ = machine.new_list([:nil])
  list = handle_of(value_of(machine.answer(request, :nil)))
  expect machine.item(list, 0) == :i64(42)
}

test "garbage doesn't pile up, from a script or from the host" {
  var machine = litterer()
  _ = machine.call("litter", [:i64(50_000)])
  expect machine.object_count() < 5000
  for _ in 0..50_000 {
    scope = machine.open_scope()
    _ = machine.new_text("litter")
    machine.close_scope(scope)
  }

  expect machine.object_count() < 5000
}

test "the host's dropped lists and records don't pile up" {
  var machine = litterer()
  is_list = each(true, false)
  for _ in 0..20_000 {
    scope = machine.open_scope()
    _ = if is_list { machine.new_list([]) } else { machine.new_record("Empty", []) }
    machine.close_scope(scope)
  }

  expect machine.object_count() < 5000
}

test "large garbage is freed sooner, whether it was made large or grew" {
  var machine = litterer()
  _ = machine.call("grow", [:i64(200)])
  expect machine.object_count() < 50

  large = "x".repeat(8000)
  for _ in 0..200 {
    scope = machine.open_scope()
    _ = machine.new_text(large)
    machine.close_scope(scope)
  }

  expect machine.object_count() < 50
}

test "large texts that were joined are freed sooner than small garbage" {
  var machine = litterer()
  large = machine.new_text("x".repeat(8000))
  _ = machine.call("repeat", [:text(large), :i64(200)])
  expect machine.object_count() < 50
}

test "a large text that's added to the end of a shared one brings a collection sooner" {
  var script = Script()
  script.define("main", ["a", "b", "n"], (edit body) => {
    count_down(edit body, (edit pass) => {
      pass.run(:join(:join(:local("a"), :local("a")), :local("b")))
    })
  })

  var machine = Machine(Host<Int>(), script)
  (a, b) = (machine.new_text("a".repeat(200)), machine.new_text("b".repeat(8000)))
  expect machine.call("main", [:text(a), :text(b), :i64(200)]) == :done(:nil)
  expect machine.object_count() < 100
  machine.collect()
  expect machine.object_count() == 2
}

test "a long chain is marked without recursion" {
  var machine = litterer()
  _ = machine.call("chain", [:i64(200_000)])
  machine.collect()
  expect machine.object_count() == 200_000
}

test "a literal text is never freed" {
  var machine = machine_for(Host(), :text("literal"))
  machine.collect()
  _ = machine.new_text("other")
  text = handle_of(value_of(machine.call("main", [:nil])))
  expect machine.text(text) == "literal"
}
