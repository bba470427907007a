// Times collections on a machine that once held a great deal, and now holds just the list [7].
import hostcall { Handle, Host, Machine, Script }

const many = 1_000_000

fn new_machine() -> Machine<Int> {
  var script = Script()

  // Holds n lists at once, and returns only the last.
  script.define("hoard", ["n"], (edit body) => {
    body.let("all", :list([]))
    body.let("last", :nil)
    body.while(:less(:size(:local("all")), :local("n")), (edit pass) => {
      pass.set("last", :list([:int(7)]))
      pass.push(:local("all"), :local("last"))
    })

    body.return(:local("last"))
  })

  Machine(Host<Int>(), script)
}

fn hoard(edit machine: Machine<Int>, count: Int) -> Handle {
  :done(:list(last)) = machine.call("hoard", [:i64(count)]) else panic("it returns a list")
  last
}

fn main() -> u8 {
  var machine = new_machine()
  list = hoard(edit machine, many)
  machine.collect()

  start = Clock.monotonic()
  for _ in 0..1000 { machine.collect() }
  time = Clock.monotonic() - start
  Console.print("a thousand collections took {time}")
  is_intact = machine.size(list) == 1 and machine.item(list, 0) == :i64(7)
  if time < 50ms and is_intact { 0 } else { 1 }
}
