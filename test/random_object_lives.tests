// Compares the lives of objects with a model that never reuses a place, and that finds an
// object by searching all that were ever made.
import hostcall { Machine, Request, Script, Value }
import random
import ./support/helpers { handle_of, host_with_classes, request_of, value_of }

table Thing | class: Str | id: u64 {
  file      | "File"     | 0
  last_file | "File"     | 18_446_744_073_709_551_615
  entity    | "Entity"   | 0
}

// A number picks one of the handles that the host has.
type Move =
  | wrap(Thing)
  | revoke(Thing)
  | new_list
  | push(list: u8, item: u8)
  | last_item(u8)
  | release(u8)
  | wait_with(u8)
  | answer
  | reject
  | collect
  | take_report

// An object, or else a list of other nodes.
data Node { thing: Thing?, items: List<Int> = [], is_revoked: Bool = false, is_freed: Bool = false }

type World {
  machine: Machine<Int>,
  nodes: List<Node> = [],
  held: List<(Value, Int)> = [],
  waiting: List<(Request<Int>, Int)> = [],
  reports: List<Thing> = [],
  events: Set<Text> = Set(),
}

fn World.new() -> World {
  var host = host_with_classes(), script = Script()
  host.declare(0, "pause", [])
  script.define("push", ["list", "item"], (edit body) => body.push(:local("list"), :local("item")))
  script.define("equal", ["a", "b"], (edit body) => body.return(:equal(:local("a"), :local("b"))))
  script.define("wait_with", ["x"], (edit body) => {
    body.run(:host("pause", []))
    body.return(:local("x"))
  })

  World { machine: Machine(host, script) }
}

fn World.pick(self, number: u8) -> (Value, Int)? {
  if @held.is_empty() { none } else { @held[Int(number) % @held.size] }
}

// Trades a handle for a kept one, so that it doesn't end with a request's scope.
fn World.hold(edit self, value: Value, node: Int) {
  kept = @machine.keep(handle_of(value))
  @machine.release(handle_of(value))
  @held.push((if value is :list(_) { :list(kept) } else { :object(kept) }, node))
}

fn World.node_for(self, thing: Thing) -> Int? {
  @nodes.find_where(node => node.thing == thing and not node.is_revoked and not node.is_freed)
}

fn World.add_node(edit self, thing: Thing?) -> Int {
  @nodes.push(Node { thing })
  @nodes.size - 1
}

fn World.withdraw(edit self, move: Move, thing: Thing) {
  if @reports.has(thing) { @events.add("withdrawn by {move.name}") }
  @reports.retain(each => each != thing)
}

fn World.free_unreachable(edit self) {
  var reached = Set<Int>(), next = @held.map(each => each.1) + @waiting.map(each => each.1)
  while next.pop() is some(node) {
    if reached.add(node) { next.extend(@nodes[node].items) }
  }

  for number in 0..@nodes.size {
    edit node = @nodes[number]
    if node.is_freed or reached.has(number) { continue }
    node.is_freed = true
    thing = node.thing else continue
    if node.is_revoked { @events.add("freed in silence") } else { @reports.push(thing) }
  }
}

fn World.make(edit self, move: Move) {
  match move {
    :wrap(thing) => {
      node = @node_for(thing) else @add_node(thing)
      @hold(:object(@machine.wrap(thing.class, thing.id)), node)
      @withdraw(move, thing)
    }
    :revoke(thing) => {
      @machine.revoke(thing.class, thing.id)
      if @node_for(thing) is some(node) { @nodes[node].is_revoked = true }
      @withdraw(move, thing)
    }
    :new_list => {
      node = @add_node(none)
      @hold(:list(@machine.new_list([])), node)
    }
    :push(one, other) => {
      (some((:list(list), node)), some(item)) = (@pick(one), @pick(other)) else return
      expect @machine.call("push", [:list(list), item.0]) == :done(:nil)
      @nodes[node].items.push(item.1)
    }
    :last_item(number) => {
      some((:list(list), node)) = @pick(number) else return
      items = @nodes[node].items
      last = items.last() else return
      @hold(@machine.item(list, items.size - 1) else panic("it was pushed"), last)
    }
    :release(number) => if not @held.is_empty() {
      @machine.release(handle_of(@held.remove(Int(number) % @held.size).0))
    }
    :wait_with(number) => {
      (value, node) = @pick(number) else return
      @waiting.push((request_of(@machine.call("wait_with", [value])), node))
    }
    :answer => {
      (request, node) = @waiting.pop() else return
      @hold(value_of(@machine.answer(request, :nil)), node)
    }
    :reject => if @waiting.pop() is some((request, _)) { _ = @machine.reject(request, "no") }
    :collect => {
      @machine.collect()
      @free_unreachable()
    }
    :take_report => {
      dropped = @machine.take_dropped()
      expect (dropped is none) == @reports.is_empty()
      taken = dropped else return
      at = @reports.find_where(each => each.class == taken.class and each.id == taken.id)
      _ = @reports.remove(at else panic("the model has no such report"))
      @events.add("reported")
    }
  }
}

fn World.check(edit self) {
  expect @machine.object_count() == @nodes.count(node => not node.is_freed)
  for (value, number) in @held {
    (latest, its_number) = @held[@held.size - 1]
    expect @machine.call("equal", [value, latest]) == :done(:bool(number == its_number))

    (object, node) = (handle_of(value), @nodes[number])
    thing = node.thing else continue
    expect @machine.class_of(object) == thing.class
    expect @machine.is_revoked(object) == node.is_revoked
    if node.is_revoked {
      expect @machine.id_of(object) fails :revoked_object
    } else {
      expect @machine.id_of(object) == thing.id
    }
  }
}

// Returns the ways in which objects' lives ended.
fn play(moves: [Move]) -> Set<Text> {
  var world = World()
  for move in moves {
    world.make(move)
    world.check()
  }

  world.events
}

test "objects' lives agree with the model" (moves: List<Move>) { _ = play(moves) }

fn random_move(edit rng: random.Rng) -> Move {
  (one, other) = (u8(rng.below(256)), u8(rng.below(256)))

  // Unless handles go about as fast as they come, hardly anything is dropped.
  if rng.chance(0.25) { return :release(one) }
  thing = Thing.all[rng.below(Thing.all.size)]
  moves: List<Move> = [
    :wrap(thing),
    :wrap(thing),
    :revoke(thing),
    :new_list,
    :push(one, other),
    :push(other, one),
    :last_item(one),
    :wait_with(one),
    :answer,
    :reject,
    :collect,
    :take_report,
  ]

  moves[rng.below(moves.size)]
}

test "objects' lives agree with the model in long runs, where they end in every way that they can" {
  var events = Set<Text>()
  for seed in 0..200 {
    var rng = random.new(seed)
    events.add_all(play(List.filled_by(300, _ => random_move(edit rng))))
  }

  expect events.keys().sorted()
    == ["freed in silence", "reported", "withdrawn by revoke", "withdrawn by wrap"]
}
