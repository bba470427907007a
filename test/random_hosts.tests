// Compares a host's use of handles, scopes and requests with a model that never reuses anything.
// After each move it reads everything that was ever handed out, and counts what isn't freed.
import hostcall { BuildError, Handle, Host, Machine, Misfit, Misuse, Request, Scope, Script }
import random
import ./support/helpers { handle_of, problem_of, request_of, value_of }

// A number picks a handle, a scope or a request, counting back from the latest, whether or not it
// has ended.
type Move =
  | make(fits: Bool)
  | convert(u8)
  | keep(u8)
  | release(u8)
  | open
  | close(u8)
  | close_except(scope: u8, handle: u8)
  | call(u8)
  | answer(request: u8, handle: u8)
  | reject(u8)

// Every value is a record of a text and a number, and the number says which one it is. From this
// number up it doesn't fit the layout, which is only found once the text has a handle.
const least_misfit = 1 << 16

// A scope is its position in the model's list. A handle has those that were open when it was made.
data Held { handle: Handle, item: Int, scopes: List<Int>, has_parts: Bool, is_live: Bool = true }
data Asked { request: Request<Int>, scope: Int, argument: Held }

type World {
  machine: Machine<Int>,
  held: List<Held> = [],
  asked: List<Asked> = [],

  // The host has no Scope for a request's own.
  scopes: List<Scope?> = [],
  open: List<Int> = [],
  outcomes: Set<Text> = Set(),
}

fn World.new() -> World {
  var host = Host<Int>(), script = Script()
  host.layout("Item", [("name", :text), ("number", :u16)])
  host.declare(0, "swap", [("item", :record("Item"))], :record("Item"))
  script.define("main", ["item"], (edit body) => body.return(:host("swap", [:local("item")])))
  script.define("make", ["name", "number"], (edit body) => {
    body.return(:record([("name", :local("name")), ("number", :local("number"))]))
  })

  World { machine: Machine(host, script) }
}

fn latest<T>(all: [T], pick: u8) -> Int? {
  if all.is_empty() { none } else { all.size - 1 - Int(pick) % all.size }
}

fn World.add(edit self, handle: Handle, item: Int, has_parts: Bool = false) {
  @held.push(Held { handle, item, scopes: @open, has_parts })
}

fn World.begin(edit self, scope: Scope?) {
  @open.push(@scopes.size)
  @scopes.push(scope)
}

fn World.end(edit self, scope: Int) {
  @open.retain(each => each < scope)
  for edit each in @held {
    if each.scopes.has(scope) { each.is_live = false }
  }
}

fn World.waiting(self) -> List<Asked> { @asked.filter(each => @open.has(each.scope)) }

// Each of these says how the model expects a move to end.
fn Held.outcome(self) -> Str {
  from constants

  if @is_live { "ok" } else { "expired_handle" }
}

fn Held.outcome_as_item(self) -> Str {
  from constants

  if @is_live and @item >= least_misfit { "misfit" } else { @outcome() }
}

fn World.outcome_of_closing(self, scope: Int) -> Str {
  from constants

  if not @open.has(scope) { return "closed_scope" }
  if @waiting().any(each => each.scope > scope) { "request_waiting" } else { "ok" }
}

fn World.outcome_of_ending(self, asked: Asked) -> Str {
  from constants

  if not @open.has(asked.scope) { return "already_answered" }
  if @waiting().any(each => each.scope > asked.scope) { "not_innermost" } else { "ok" }
}

// Makes a move, which has to end with the first outcome that isn't "ok", if there is one.
fn World.attempt(
  edit self,
  move: Move,
  outcomes: [Str],
  make: fn(edit World) fails Misfit | Misuse,
) {
  var outcome: Text = "ok"
  make(edit self) catch e {
    outcome = match e {
      Misfit(_) => "misfit"
      Misuse(misuse) => misuse.name
    }
  }

  expect outcome == (outcomes.first_where(each => each != "ok") else "ok")
  @outcomes.add("{move.name} {outcome}")
}

fn World.make(edit self, move: Move) {
  match move {
    :make(fits) => {
      item = @held.size + if fits { 0 } else { least_misfit }
      scope = @machine.open_scope()
      name = @machine.new_text("item {item}")
      made = handle_of(value_of(@machine.call("make", [:text(name), :i64(item)])))
      @add(@machine.close_scope_except(scope, made), item)
    }
    :convert(pick) => {
      held = @held[latest(@held, pick) else return]
      @attempt(move, [held.outcome_as_item()], (edit world) => {
        converted = world.machine.convert(
          :record(held.handle),
          :record("Item"),
        ) catch BuildError(_) {
          panic("the layout is declared")
        }

        world.add(handle_of(converted), held.item, has_parts: true)
      })
    }
    :keep(pick) => {
      held = @held[latest(@held, pick) else return]
      @attempt(move, [held.outcome()], (edit world) => {
        handle = world.machine.keep(held.handle)
        world.held.push(Held { handle, item: held.item, scopes: [], has_parts: false })
      })
    }
    :release(pick) => {
      at = latest(@held, pick) else return
      held = @held[at]
      @attempt(move, [held.outcome()], (edit world) => {
        if held.is_live and held.has_parts {
          world.machine.release(handle_of(world.machine.parts(held.handle)[0]))
        }

        world.machine.release(held.handle)
        world.held[at].is_live = false
      })
    }
    :open => @begin(@machine.open_scope())
    :close(pick) => {
      number = latest(@scopes, pick) else return
      scope = @scopes[number] else return
      @attempt(move, [@outcome_of_closing(number)], (edit world) => {
        world.machine.close_scope(scope)
        world.end(number)
      })
    }
    :close_except(scope_pick, pick) => {
      number = latest(@scopes, scope_pick) else return
      scope = @scopes[number] else return
      held = @held[latest(@held, pick) else return]
      @attempt(move, [held.outcome(), @outcome_of_closing(number)], (edit world) => {
        saved = world.machine.close_scope_except(scope, held.handle)
        world.end(number)
        world.add(saved, held.item)
      })
    }
    :call(pick) => {
      held = @held[latest(@held, pick) else return]
      @attempt(move, [held.outcome_as_item()], (edit world) => {
        step = world.machine.call("main", [:record(held.handle)])
        if step is :failed(fault) and fault.problem is :refused(_, misfit) { fail misfit }
        request = request_of(step)
        world.begin(none)
        world.add(handle_of(world.machine.args(request)[0]), held.item, has_parts: true)
        argument = world.held[world.held.size - 1]
        world.asked.push(Asked { request, scope: world.scopes.size - 1, argument })
      })
    }
    :answer(request_pick, pick) => {
      asked = @asked[latest(@asked, request_pick) else return]
      held = @held[latest(@held, pick) else return]
      @attempt(move, [@outcome_of_ending(asked), held.outcome_as_item()], (edit world) => {
        returned = value_of(world.machine.answer(asked.request, :record(held.handle)))
        world.end(asked.scope)
        world.add(handle_of(returned), held.item)
      })
    }
    :reject(pick) => {
      asked = @asked[latest(@asked, pick) else return]
      @attempt(move, [@outcome_of_ending(asked)], (edit world) => {
        step = world.machine.reject(asked.request, "no")
        expect problem_of(step) == :rejected("swap", "no")
        world.end(asked.scope)
      })
    }
  }
}

fn World.check(edit self) {
  // A waiting script still has its argument, even if the host has released its own handle to it.
  reachable = @held.filter(each => each.is_live) + @waiting().map(each => each.argument)
  @machine.collect()
  expect @machine.object_count() == 2 * Set.of(reachable.map(each => each.item)).size

  for held in @held {
    if not held.is_live {
      expect @machine.field(held.handle, "number") fails :expired_handle
      expect @machine.parts(held.handle) fails :expired_handle
      continue
    }

    expect @machine.field(held.handle, "number") == :i64(held.item)
    if held.has_parts {
      [:text(name), :u16(number)] = @machine.parts(held.handle) else panic("as declared")
      expect number == held.item and @machine.text(name) == "item {held.item}"
    } else {
      expect @machine.parts(held.handle) fails :not_converted
    }
  }

  expect @machine.innermost_request() == @waiting().last()?.request
  for asked in @asked {
    if @open.has(asked.scope) {
      expect @machine.args(asked.request) == [:record(asked.argument.handle)]
    } else {
      expect @machine.args(asked.request) fails :already_answered
    }
  }
}

// Returns each kind of move that was made, with each way that it ended.
fn play(moves: [Move]) -> Set<Text> {
  var world = World()
  for move in moves {
    world.make(move)
    world.check()
  }

  world.outcomes
}

test "handles, scopes and requests agree with the model" (moves: List<Move>) { _ = play(moves) }

fn random_move(edit rng: random.Rng) -> Move {
  (one, other) = (u8(rng.below(3)), u8(rng.below(6)))
  moves: List<Move> = [
    :make(true),
    :make(one > 0),
    :convert(other),
    :keep(other),
    :release(other),
    :open,
    :close(one),
    :close_except(one, other),
    :call(other),
    :answer(one, other),
    :reject(one),
  ]

  moves[rng.below(moves.size)]
}

const endings: List<(Text, List<Text>)> = [
  ("convert", ["ok", "expired_handle", "misfit"]),
  ("keep", ["ok", "expired_handle"]),
  ("release", ["ok", "expired_handle"]),
  ("close", ["ok", "closed_scope", "request_waiting"]),
  ("close_except", ["ok", "expired_handle", "closed_scope", "request_waiting"]),
  ("call", ["ok", "expired_handle", "misfit"]),
  ("answer", ["ok", "already_answered", "not_innermost", "expired_handle", "misfit"]),
  ("reject", ["ok", "already_answered", "not_innermost"]),
]

test "handles, scopes and requests agree with the model in long runs that end each move every way" {
  var outcomes = Set<Text>()
  for seed in 0..60 {
    var rng = random.new(seed)
    outcomes.add_all(play(List.filled_by(80, _ => random_move(edit rng))))
  }

  expect outcomes == Set.of(endings.flat_map(((move, ends)) => ends.map(end => "{move} {end}")))
}
