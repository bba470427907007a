// Times scripts that build a text of 10 MB, a line at a time.
import hostcall { Block, CheckIns, Expr, Handle, Host, Machine, Script }

const line = "a line of forty bytes, with its newline\n"
const line_count = 250_000
const shown_after = 1000

type Tag = show | check_in
type Way = in_a_local | in_a_field | in_halves

fn Way.text_so_far(self) -> Expr {
  if self is :in_a_field { :field(:local("record"), "t") } else { :local("t") }
}

fn Way.add_line(self, edit block: Block) {
  match self {
    :in_a_local => block.set("t", :join(@text_so_far(), :text(line)))
    :in_a_field => block.set_field(:local("record"), "t", :join(@text_so_far(), :text(line)))
    :in_halves => block.set("t", :join(:join(@text_so_far(), :text(line[..20])), :text(line[20..])))
  }
}

fn builder(way: Way) -> Machine<Tag> {
  var host = Host<Tag>(), script = Script()
  host.declare(:show, "show", [("text", :text)])
  script.define("main", [], (edit body) => {
    body.let("t", :text(""))
    body.let("record", :record([("t", :text(""))]))
    body.let("i", :int(0))
    body.while(:less(:local("i"), :int(line_count)), (edit pass) => {
      way.add_line(edit pass)
      pass.set("i", :add(:local("i"), :int(1)))
      pass.if(:equal(:local("i"), :int(shown_after)), (edit then) => {
        then.run(:host("show", [way.text_so_far()]))
      })
    })

    body.return(way.text_so_far())
  })

  Machine(host, script, check_ins: CheckIns { tag: Tag.check_in, interval: 1000 })
}

// Whether it takes under two seconds, and both the result and the text that was shown are right.
fn builds_quickly(way: Way) -> Bool {
  var machine = builder(way), shown: Handle? = none
  start = Clock.monotonic()
  var step = machine.call("main", [])
  while step is :request(request) and Clock.monotonic() - start < 2s {
    if machine.args(request) is [:text(text)] { shown = machine.keep(text) }
    step = machine.answer(request, :nil)
  }

  Console.print("{way.name}: {step.name} after {Clock.monotonic() - start}")
  (:done(:text(built)), some(early)) = (step, shown) else return false
  if machine.text(built) != line.repeat(line_count) { return false }
  if machine.text(early) != line.repeat(shown_after) { return false }
  machine.release(built)
  machine.collect()
  machine.text(early) == line.repeat(shown_after)
}

fn main() -> u8 {
  failures = Way.all.count(way => not builds_quickly(way))
  if failures == 0 { 0 } else { 1 }
}
