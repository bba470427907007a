// Joining texts. The bytes that are allocated stand for the time, which test/texts.stet measures.
import hostcall { Host, Machine, Script }
import sim
import ./helpers { handle_of, value_of }

const line = "a line of forty bytes, with its newline\n"

test "adding a line again and again doesn't copy all that came before" {
  var script = Script()
  script.define("main", ["n"], (edit body) => {
    body.let("t", :text(""))
    body.while(:less(:int(0), :local("n")), (edit pass) => {
      pass.set("t", :join(:local("t"), :text(line)))
      pass.set("n", :add(:local("n"), :int(-1)))
    })

    body.return(:local("t"))
  })

  var machine = Machine(Host<Int>(), script), built = machine.new_text("")
  bytes = sim.bytes_allocated(() => {
    built = handle_of(value_of(machine.call("main", [:i64(5000)])))
  })

  expect machine.text(built) == line.repeat(5000)
  expect bytes < 20 * 5000 * line.size
}
