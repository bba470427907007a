// A small game's host. Its script registers a listener for clicks, draws, and asks the host to
// repeat one of the script's own functions.
import hostcall { Expr, Handle, Host, Machine, Request, Script, Step, Value }

type Call = say_int | say_float | say_text | draw | repeat | on_click

type Game { machine: Machine<Call>, listener: Handle? = none }

fn declarations() -> Host<Call> {
  var host = Host<Call>()
  host.layout("Pixel", [("x", :u8), ("y", :u8)])
  host.layout("Shape", [("name", :text), ("corners", :list(:record("Pixel")))])
  host.declare(:say_float, "say", [("number", :f64)])
  host.declare(:say_int, "say", [("number", :i64)])
  host.declare(:say_text, "say", [("words", :text)])
  host.declare(:draw, "draw", [("shape", :record("Shape"))])
  host.declare(:repeat, "repeat", [("times", :u8), ("action", :function)])
  host.declare(:on_click, "on_click", [("listener", :function)])
  host
}

fn pixel(x: Expr, y: Expr) -> Expr { :record([("x", x), ("y", y)]) }

fn game_script() -> Script {
  var script = Script()
  script.define("start", [], (edit body) => {
    body.run(:host("say", [:text("hello")]))
    body.run(:host("repeat", [:int(2), :function("count")]))
    body.run(:host("on_click", [:function("clicked")]))
  })

  script.define("count", ["n"], (edit body) => {
    body.run(:host("say", [:local("n")]))
    body.run(:host("say", [:multiply(:local("n"), :float(0.5))]))
  })

  script.define("clicked", ["x"], (edit body) => {
    body.let("start", pixel(:local("x"), :int(0)))
    body.let("end", pixel(:add(:local("x"), :int(10)), :float(5.0)))
    body.let("corners", :list([:local("start"), :local("end")]))
    body.run(:host("draw", [:record([("name", :text("line")), ("corners", :local("corners"))])]))
  })

  script
}

// Answers requests until one call of the script is over.
fn Game.finish(edit self, first: Step<Call>) {
  var step = first
  while step is :request(request) {
    // allow(may-not-terminate): `max_host_depth` limits how deep a script can nest `repeat`.
    reply = @serve(request)
    step = @machine.answer(request, reply)
  }

  if step is :failed(fault) { Console.print("stopped {fault}") }
}

fn Game.serve(edit self, request: Request<Call>) -> Value {
  match (request.tag, @machine.args(request)) {
    (:say_int, [:i64(n)]) => Console.print("the integer {n}")
    (:say_float, [:f64(x)]) => Console.print("the float {x}")
    (:say_text, [:text(words)]) => Console.print(@machine.text(words))
    (:draw, [:record(shape)]) => @draw(shape)

    // The request waits while these calls, and their own requests, run inside it.
    (:repeat, [:u8(times), :function(action)]) => for n in 1..=times {
      step = @machine.call_held(action, [:u8(n)])
      @finish(step)
    }

    // The argument's handle expires with the answer, so the host keeps one of its own.
    (:on_click, [:function(listener)]) => {
      if @listener is some(earlier) { @machine.release(earlier) }
      @listener = @machine.keep(listener)
    }
    else => panic("a request's arguments are as declared")
  }

  :nil
}

fn Game.draw(self, shape: Handle) {
  [:text(name), :list(corners)] = @machine.parts(shape) else panic("as declared")
  var line = "drew a {@machine.text(name)}:"
  for corner in @machine.parts(corners) {
    :record(fields) = corner else panic("as declared")
    [:u8(x), :u8(y)] = @machine.parts(fields) else panic("as declared")
    line.add(" ({x}, {y})")
  }

  Console.print(line)
}

fn Game.click(edit self, x: Int) {
  listener = @listener else return

  // A scope frees any handle that the call's result needs.
  scope = @machine.open_scope()
  step = @machine.call_held(listener, [:i64(x)])
  @finish(step)
  @machine.close_scope(scope)
}

fn main() {
  var game = Game { machine: Machine(declarations(), game_script()) }
  step = game.machine.call("start", [])
  game.finish(step)
  game.click(100)
  game.click(250)
}
