// Small machines, and ways to read a step, that several test files use.
import hostcall {
  Block, Expr, Handle, Host, Machine, Misfit, Problem, Request, Script, Step, Type, Value,
}

pub fn request_of(step: Step<Int>) -> Request<Int> {
  :request(request) = step else panic("expected a request, but got {step.name}")
  request
}

pub fn value_of(step: Step<Int>) -> Value {
  :done(value) = step else panic("expected a value, but got {step.name}")
  value
}

pub fn handle_of(value: Value) -> Handle {
  match value {
    :function(handle) | :text(handle) | :list(handle) | :record(handle) | :object(handle) => handle
    else => panic("expected a handle, but got {value.name}")
  }
}

pub fn problem_of(step: Step<Int>) -> Problem {
  :failed(fault) = step else panic("expected a fault, but got {step.name}")
  fault.problem
}

pub fn fault_text(step: Step<Int>) -> Text {
  :failed(fault) = step else panic("expected a fault, but got {step.name}")
  "{fault}"
}

// Answers a request. Returns the misfit's text, or "accepted".
pub fn try_answer(edit machine: Machine<Int>, request: Request<Int>, given: Value) -> Text {
  _ = machine.answer(request, given) catch Misfit(misfit) { return "{misfit}" }
  "accepted"
}

// Adds a loop that counts the local n down to 0.
pub fn count_down(edit block: Block, body: fn(edit Block)) {
  block.while(:less(:int(0), :local("n")), (edit pass) => {
    body(edit pass)
    pass.set("n", :add(:local("n"), :int(-1)))
  })
}

// A machine whose main(x) returns an expression.
pub fn machine_for(host: Host<Int>, expr: Expr) -> Machine<Int> {
  var script = Script()
  script.define("main", ["x"], (edit body) => body.return(expr))
  Machine(host, script)
}

// A machine whose main(x) returns the host's take(arg).
pub fn taker(parameter: Type, result: Type = :nil, arg: Expr = :local("x")) -> Machine<Int> {
  var host = Host<Int>()
  host.declare(0, "take", [("arg", parameter)], result)
  machine_for(host, :host("take", [arg]))
}

// A machine whose main(x) returns get()[0] / 2, where the host's get() returns a list of f64.
pub fn halver() -> Machine<Int> {
  var host = Host<Int>()
  host.declare(0, "get", [], :list(:f64))
  machine_for(host, :divide(:item(:host("get", []), :int(0)), :int(2)))
}

// A host whose classes are File and Entity.
pub fn host_with_classes() -> Host<Int> {
  var host = Host<Int>()
  host.class("File")
  host.class("Entity")
  host
}

// A machine with those classes, whose main(a, b) returns whether a equals b.
pub fn comparer() -> Machine<Int> {
  var script = Script()
  script.define("main", ["a", "b"], (edit body) => body.return(:equal(:local("a"), :local("b"))))
  Machine(host_with_classes(), script)
}

// Takes all the waiting reports, and sorts them.
pub fn reports(edit machine: Machine<Int>) -> List<Text> {
  var taken = List<Text>()
  while machine.take_dropped() is some(dropped) { taken.push("{dropped.class} {dropped.id}") }
  taken.sorted()
}
