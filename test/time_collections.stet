// Times collections on machines that once had a million of something, and now hold just [7].
import hostcall { Handle, Host, Machine, Script, Value }

const many = 1_000_000

// Whatever a machine can have a lot of.
type Past =
  | lists
  | texts
  | joined_texts
  | objects
  | untaken_reports
  | kept_handles
  | released_handles
  | outer_handles
  | converted_parts
  | scopes
  | calls

fn new_machine() -> Machine<Int> {
  var host = Host<Int>(), script = Script()
  host.class("File")

  // Holds n lists at once, and returns only the last.
  script.define("hoard", ["n"], (edit body) => {
    body.let("all", :list([]))
    body.let("last", :nil)
    body.while(:less(:size(:local("all")), :local("n")), (edit pass) => {
      pass.set("last", :list([:int(7)]))
      pass.push(:local("all"), :local("last"))
    })

    body.return(:local("last"))
  })

  script.define("double", ["t"], (edit body) => body.return(:join(:local("t"), :local("t"))))
  script.define("dive", [], (edit body) => body.run(:call("dive", [])))
  Machine(host, script, max_call_depth: many)
}

fn hoard(edit machine: Machine<Int>, count: Int) -> Handle {
  :done(:list(last)) = machine.call("hoard", [:i64(count)]) else panic("it returns a list")
  last
}

// Returns the list that's left. It's made last, so it isn't enough to cut off what's above it.
fn live_through(edit machine: Machine<Int>, past: Past) -> Handle {
  if past is :lists { return hoard(edit machine, many) }

  scope = machine.open_scope()
  var handles = List<Handle>()
  match past {
    :lists => {}
    :texts => for _ in 0..many { _ = machine.new_text("a text") }
    :joined_texts => {
      half = machine.new_text("x".repeat(130))
      for _ in 0..many { _ = machine.call("double", [:text(half)]) }
    }
    :objects | :untaken_reports => for id in 0..many { _ = machine.wrap("File", u64(id)) }
    :kept_handles | :released_handles | :outer_handles => for _ in 0..many {
      handle = machine.function("hoard")
      handles.push(if past is :kept_handles { machine.keep(handle) } else { handle })
    }
    :converted_parts => {
      item = machine.function("hoard")
      list = machine.new_list(List.filled(many, Value.function(item)))
      _ = machine.convert(:list(list), :list(:function))
    }
    :scopes => for _ in 0..many { _ = machine.open_scope() }
    :calls => _ = machine.call("dive", [])
  }

  if past is :outer_handles { _ = machine.open_scope() }
  last = hoard(edit machine, 1)
  kept = machine.keep(last)
  for handle in handles { machine.release(handle) }
  if past is not :released_handles | :outer_handles { machine.close_scope(scope) }
  kept
}

// Whether a thousand collections take under 50 ms, and leave just the list.
fn collects_quickly(past: Past) -> Bool {
  var machine = new_machine()
  list = live_through(edit machine, past)
  machine.collect()
  if past is not :untaken_reports {
    while machine.take_dropped() is not none {}
  }

  start = Clock.monotonic()
  var count = 0
  while count < 1000 and Clock.monotonic() - start < 50ms {
    machine.collect()
    count += 1
  }

  Console.print("{past.name}: {count} collections in {Clock.monotonic() - start}")
  count == 1000
    and machine.object_count() == 1
    and machine.size(list) == 1
    and machine.item(list, 0) == :i64(7)
}

fn main() -> u8 {
  failures = Past.all.count(past => not collects_quickly(past))
  if failures == 0 { 0 } else { 1 }
}
