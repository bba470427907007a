// Joining texts. The bytes that are allocated stand for the time, which test/time_texts.stet
// measures.
import hostcall { Block, Expr, Handle, Host, Machine, Script, Step }
import random
import sim
import ./support/helpers { count_down, handle_of, value_of }

const line = "a line of forty bytes, with its newline\n"

test "adding a line again and again doesn't copy all that came before" {
  var script = Script()
  script.define("main", ["n"], (edit body) => {
    body.let("t", :text(""))
    count_down(edit body, (edit pass) => pass.set("t", :join(:local("t"), :text(line))))

    body.return(:local("t"))
  })

  var machine = Machine(Host<Int>(), script), built = machine.new_text("")
  bytes = sim.bytes_allocated(() => {
    built = handle_of(value_of(machine.call("main", [:i64(5000)])))
  })

  expect machine.text(built) == line.repeat(5000)
  expect bytes < 20 * 5000 * line.size
}

// Where a script keeps the text that it's building.
type Home = local | field | item

fn Home.read(self, name: Str) -> Expr {
  match self {
    :local => :local(name)
    :field => :field(:local("record"), name)
    :item => :item(:local("list"), :int(if name == "t" { 0 } else { 1 }))
  }
}

fn Home.write(self, edit block: Block, name: Str, value: Expr) {
  match @read(name) {
    :field(record, _) => block.set_field(record, name, value)
    :item(list, index) => block.set_item(list, index, value)
    else => block.set(name, value)
  }
}

// How it adds a line.
type Way = whole | in_halves | halves_first | by_call | by_host

fn Way.add_line(self, text: Expr) -> Expr {
  (first, second) = (Expr.text(line[..20]), Expr.text(line[20..]))
  match self {
    :whole => :join(text, :local("line"))
    :in_halves => :join(:join(text, first), second)
    :halves_first => :join(text, :join(first, second))
    :by_call => :call("join", [text, :local("line")])
    :by_host => :host("join", [text, :local("line")])
  }
}

// What else it does in each pass.
type Aside = nothing | keeps_each_version | builds_another

// main(line, n) returns n + 1 lines.
fn builder(home: Home, way: Way, aside: Aside) -> Machine<Int> {
  var host = Host<Int>(), script = Script()
  host.declare(0, "join", [("a", :text), ("b", :text)], :text)
  script.define("join", ["a", "b"], (edit body) => body.return(:join(:local("a"), :local("b"))))
  script.define("main", ["line", "n"], (edit body) => {
    for name in ["t", "other"] { body.let(name, :local("line")) }
    body.let("record", :record([("t", :local("t")), ("other", :local("t"))]))
    body.let("list", :list([:local("t"), :local("t")]))
    count_down(edit body, (edit pass) => {
      home.write(edit pass, "t", way.add_line(home.read("t")))
      match aside {
        :nothing => {}
        :keeps_each_version => pass.push(:local("list"), home.read("t"))
        :builds_another => home.write(edit pass, "other", way.add_line(home.read("other")))
      }
    })

    body.return(home.read("t"))
  })

  Machine(host, script)
}

test "however a text is added to, the cost is in proportion to its final length" {
  var machine = builder(each(Home.all), each(Way.all), each(Aside.all))
  first = machine.new_text(line)
  var step = Step<Int>.done(:nil)
  bytes = sim.bytes_allocated(() => {
    step = machine.call("main", [:text(first), :i64(1999)])
    while step is :request(request) {
      [a, b] = machine.args(request) else panic("as declared")
      joined = value_of(machine.call("join", [a, b]))
      machine.collect()
      step = machine.answer(request, joined)
    }
  })

  expect machine.text(handle_of(value_of(step))) == line.repeat(2000)
  expect machine.text(first) == line
  expect bytes < 50 * 2000 * line.size
}

// A move's numbers pick from the texts that the host holds.
type Piece = empty | short | accented | long
type Move = make(Piece) | literal | join(u8, u8) | add_to_latest(u8) | release(u8) | collect

// It's long enough that a join with it shares a buffer.
const long_piece: Text = line.repeat(10)

// Each join can double a text.
type Moves = List<Move> where it.size <= 20

table Piece.text(self) -> Str {
  :empty    => ""
  :short    => "a"
  :accented => "é→"
  :long     => long_piece
}

fn play(moves: [Move]) {
  var script = Script()
  script.define("join", ["a", "b"], (edit body) => body.return(:join(:local("a"), :local("b"))))
  script.define("literal", [], (edit body) => body.return(:text("literal")))
  var machine = Machine(Host<Int>(), script)
  var held: List<(Handle, Text)> = [(machine.new_text("first"), "first")]

  for move in moves {
    match move {
      :make(piece) => held.push((machine.new_text(piece.text()), piece.text()))
      :literal => held.push((handle_of(value_of(machine.call("literal", []))), "literal"))
      :join(_, right) | :add_to_latest(right) => {
        a = held[if move is :join(left, _) { Int(left) % held.size } else { held.size - 1 }]
        b = held[Int(right) % held.size]
        joined = handle_of(value_of(machine.call("join", [:text(a.0), :text(b.0)])))
        held.push((joined, a.1 + b.1))
      }
      :release(pick) => if held.size > 1 { machine.release(held.remove(Int(pick) % held.size).0) }
      :collect => machine.collect()
    }

    for (handle, text) in held { expect machine.text(handle) == text }
  }
}

test "a text never changes, whatever is joined, dropped or collected" (moves: Moves) { play(moves) }

test "a text never changes in long runs, where many texts share a buffer" {
  for seed in 0..200 {
    var rng = random.new(seed)
    play(List.filled_by(60, _ => {
      (pick, other) = (u8(rng.below(256)), u8(rng.below(256)))
      piece = Piece.all[rng.below(Piece.all.size)]
      moves: List<Move> = [:make(piece), :join(pick, other), :add_to_latest(pick), :collect]
      if rng.chance(0.4) { :release(pick) } else { moves[rng.below(moves.size)] }
    }))
  }
}

test "two texts can be made from one, and one from itself" {
  start = each("", long_piece)
  var script = Script()
  script.define("main", [], (edit body) => {
    body.let("a", :join(:text("{start}ab"), :text("c")))
    body.let("b", :join(:local("a"), :text("d")))
    body.let("c", :join(:local("a"), :text("e")))
    body.let("d", :join(:local("b"), :local("b")))
    body.if(:equal(:local("b"), :text("{start}abcd")), (edit then) => {
      then.return(:list([:local("a"), :local("b"), :local("c"), :local("d")]))
    })
  })

  var machine = Machine(Host<Int>(), script)
  for _ in 0..2 {
    made = value_of(machine.call("main", []))
    list = handle_of(machine.convert(made, :list(:text)))
    expect machine.parts(list).map(part => Text(machine.text(handle_of(part))))
      == ["{start}abc", "{start}abcd", "{start}abce", "{start}abcd{start}abcd"]
  }
}
