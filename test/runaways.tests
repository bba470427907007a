// Scripts that would never end, and a host that stops them by rejecting check-ins.
import hostcall { Block, CheckIns, Expr, Host, Machine, Script, Step }
import ./support/helpers { handle_of }

type Tag = notify | check_in

// Its `notify` calls the listener, and answers nil even if that failed. It answers the first few
// check-ins, and rejects the rest.
type Stopper { machine: Machine<Tag>, patience: Size, events: List<Text> = [] }

type StillRunning {}

fn notify(listener: Str) -> Expr { :host("notify", [:function(listener)]) }

fn Stopper.new(script: Script, interval: Int, patience: Size = 0) -> Stopper {
  var host = Host<Tag>()
  host.declare(:notify, "notify", [("listener", :function)])
  check_ins = CheckIns { tag: Tag.check_in, interval }
  Stopper { machine: Machine(host, script, check_ins: check_ins), patience }
}

// Calls a function, and notes each request and each fault until that call ends.
fn Stopper.run(edit self, name: Str) { @serve(@machine.call(name, [])) }

fn Stopper.serve(edit self, take first: Step<Tag>) {
  var step = first
  while step is :request(request) {
    if @events.size > 5000 { fail StillRunning {} }
    @events.push(request.tag.name)
    if request.tag is :notify {
      listener = handle_of(@machine.args(request)[0])
      @serve(@machine.call_held(listener, []))
      step = @machine.answer(request, :nil)
    } else if @patience > 0 {
      @patience -= 1
      step = @machine.answer(request, :nil)
    } else {
      step = @machine.reject(request, "stop")
    }
  }

  if step is :failed(fault) { @events.push("{fault}") }
}

fn runaways() -> Script {
  var script = Script()
  script.define("empty", [], (edit _) => {})
  script.define("listener", [], (edit body) => body.run(:call("empty", [])))
  script.define("main", [], (edit body) => {
    body.while(:bool(true), (edit pass) => pass.run(notify("listener")))
  })

  script.define("three_steps", [], (edit body) => {
    for _ in 0..3 { body.run(:call("empty", [])) }
  })

  script.define("twice", [], (edit body) => {
    body.run(notify("twice"))
    body.run(notify("twice"))
  })

  script
}

test "a loop ends after two rejections at most, even if the first falls in its listener" {
  for interval in 1..=1000 {
    var host = Stopper(runaways(), interval)
    expect host.run("main") succeeds
    expect host.events.last() == "in main: check-in failed: stop"
    expect host.events.count(event => event == "check_in") <= 2
  }
}

test "a rejection in a listener brings the loop around it a check-in" {
  var host = Stopper(runaways(), 3)
  host.run("main")
  expect host.events == [
    "notify",
    "check_in",
    "in listener: check-in failed: stop",
    "check_in",
    "in main: check-in failed: stop",
  ]

  expect host.machine.innermost_request() is none

  // These are steps 5 to 7.
  host.patience = 3
  host.events.clear()
  host.run("three_steps")
  expect host.events == ["check_in", "check_in"]
}

test "a recursion through the host can be stopped" {
  var host = Stopper(runaways(), 5)
  expect host.run("twice") succeeds
  ending: List<Text> = ["check_in", "in twice: check-in failed: stop"]
  expect host.events == List.filled(4, Text("notify")) + List.filled(5, ending).join([])
  expect host.machine.innermost_request() is none
}

// The ways for a script to keep going.
type Name = first | second
type Move = call(Name) | call_value(Name) | notify(Name) | forever(List<Move>)
type Few = Int where 1 <= it <= 9

fn write(edit block: Block, moves: [Move]) {
  for move in moves {
    match move {
      :call(callee) => block.run(:call(callee.name, []))
      :call_value(callee) => block.run(:call_value(:function(callee.name), []))
      :notify(callee) => block.run(notify(callee.name))
      :forever(body) => block.while(:bool(true), (edit pass) => write(edit pass, body))
    }
  }
}

test "however a script keeps going, rejecting its check-ins stops it" (
  first: List<Move>,
  second: List<Move>,
  interval: Few,
  patience: Few,
) {
  var script = Script()
  script.define("first", [], (edit body) => write(edit body, first))
  script.define("second", [], (edit body) => write(edit body, second))
  var host = Stopper(script, interval, patience)
  expect host.run("first") succeeds
  expect host.machine.innermost_request() is none

  // The host is never asked for more than an interval's work without the chance to say stop, and
  // for none once it has said so.
  for between in host.events.split_where(event => event == "check_in") {
    expect between.count(event => event == "notify") <= interval
  }

  rejected_at = host.events.find_where(event => event.ends_with("stop")) else host.events.size
  expect not host.events[rejected_at..].has("notify")
}
