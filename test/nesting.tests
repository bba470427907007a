// How deeply a script's expressions and blocks may nest. test/web.sh runs these for the web too.
import hostcall { Block, BuildError, CheckIns, Expr, Host, Machine, Script }
import ./support/helpers { machine_for }

// 1 + x + x + …
fn sum(terms: Int) -> Expr {
  var total = Expr.int(1)
  for _ in 1..terms { total = :add(total, :local("x")) }
  total
}

test "a sum of 400 terms runs" {
  var machine = machine_for(Host(), sum(400))
  expect machine.call("main", [:i64(1)]) == :done(:i64(400))
}

test "a sum of 600 terms or more is a build error that names its function" {
  expect machine_for(Host(), sum(each(1_000_000, 2000, 600))) fails BuildError {
    within: "main",
    ..,
  }
}

test "the host can set another limit on nesting" {
  var script = Script(), refusal = ""
  script.define("main", ["x"], (edit body) => body.return(sum(3)))
  expect Machine(Host<Int>(), script, max_nesting: 3) succeeds
  _ = Machine(Host<Int>(), script, max_nesting: each(2, 0)) catch error { refusal = "{error}" }
  expect refusal == "in main: main has expressions and blocks nested deeper than max_nesting"
}

// a has an unknown local, and b and c are each three deep.
fn first_build_error(max_nesting: Size, interval: Int? = none) -> Text {
  var script = Script()
  script.define("a", [], (edit body) => body.return(:local("missing")))
  for name in ["b", "c"] {
    script.define(name, ["x"], (edit body) => body.return(sum(3)))
  }

  check_ins = interval.map(n => CheckIns { tag: 0, interval: n })
  _ = Machine(Host<Int>(), script, check_ins: check_ins, max_nesting: max_nesting) catch error {
    return "{error.mistake.name}, {error}"
  }

  "built"
}

test "the first function that's too deep comes after a bad interval, and before other mistakes" {
  expect first_build_error(max_nesting: 2)
    == "nested_too_deep, in b: b has expressions and blocks nested deeper than max_nesting"

  expect first_build_error(max_nesting: 3) == "unknown_local, in a: missing isn't a local"
  expect first_build_error(max_nesting: 2, interval: 0)
    == "below_one, in the check-ins: interval has to be at least 1"
}

// Each way for one expression to be inside another.
type Operand = left_of(Binary) | right_of(Binary) | inside(Unary)

type Binary =
  | add
  | subtract
  | multiply
  | divide
  | remainder
  | less
  | at_most
  | equal
  | and
  | or
  | join
  | list
  | item
  | record

type Unary = not | size | field | callee | call_value | call | host

const all_operands: List<Operand> =
  Binary.all.flat_map(binary => binary.operands()) + Unary.all.map(unary => Operand.inside(unary))

fn Binary.operands(self) -> List<Operand> { [:left_of(self), :right_of(self)] }

// Puts an expression inside another.
fn Operand.around(self, take inner: Expr) -> Expr {
  match self {
    :left_of(binary) => binary.around(inner, :int(1))
    :right_of(binary) => binary.around(:nil, inner)
    :inside(unary) => unary.around(inner)
  }
}

fn Binary.around(self, take left: Expr, take right: Expr) -> Expr {
  match self {
    :add => :add(left, right)
    :subtract => :subtract(left, right)
    :multiply => :multiply(left, right)
    :divide => :divide(left, right)
    :remainder => :remainder(left, right)
    :less => :less(left, right)
    :at_most => :at_most(left, right)
    :equal => :equal(left, right)
    :and => :and(left, right)
    :or => :or(left, right)
    :join => :join(left, right)
    :list => :list([left, right])
    :item => :item(left, right)
    :record => :record([("a", left), ("b", right)])
  }
}

fn Unary.around(self, take inner: Expr) -> Expr {
  match self {
    :not => :not(inner)
    :size => :size(inner)
    :field => :field(inner, "a")
    :callee => :call_value(inner, [])
    :call_value => :call_value(:nil, [inner])
    :call => :call("deep", [inner])
    :host => :host("take", [inner])
  }
}

// Each way for a statement to use an expression.
type Use =
  | let
  | set
  | set_item_list
  | set_item_index
  | set_item_value
  | set_field_record
  | set_field_value
  | push_list
  | push_value
  | run
  | return
  | if
  | if_else
  | while

fn Use.add_statement(self, edit block: Block, take expr: Expr) {
  match self {
    :let => block.let("y", expr)
    :set => block.set("x", expr)
    :set_item_list => block.set_item(expr, :nil, :nil)
    :set_item_index => block.set_item(:nil, expr, :nil)
    :set_item_value => block.set_item(:nil, :nil, expr)
    :set_field_record => block.set_field(expr, "a", :nil)
    :set_field_value => block.set_field(:nil, "a", expr)
    :push_list => block.push(expr, :nil)
    :push_value => block.push(:nil, expr)
    :run => block.run(expr)
    :return => block.return(expr)
    :if => block.if(expr, (edit _) => {})
    :if_else => block.if_else(expr, (edit _) => {}, (edit otherwise) => otherwise.run(:nil))
    :while => block.while(expr, (edit _) => {})
  }
}

type Branch = then | otherwise | pass

// Puts all of a block's statements inside others. It doesn't recurse, so they can be very many.
fn bury(edit block: Block, empty: Block, branch: Branch, levels: Int) {
  for _ in 0..levels {
    var inner = replace(edit block, empty)
    match branch {
      :then => block.if(:nil, (edit then) => swap(edit then, edit inner))
      :otherwise =>
        block.if_else(:nil, (edit _) => {}, (edit other) => swap(edit other, edit inner))
      :pass => block.while(:nil, (edit pass) => swap(edit pass, edit inner))
    }
  }
}

// A function whose one statement has an expression of some levels, and is inside some blocks.
data Nest {
  expr_levels: Int = 0,
  operands: List<Operand> = [:left_of(:add)],
  use: Use = :let,
  block_levels: Int = 0,
  branch: Branch = :then,
}

fn Nest.script(self) -> Script {
  var script = Script()
  script.define("shallow", [], (edit _) => {})
  script.define("deep", ["x"], (edit body) => {
    empty = copy body
    var expr = Expr.local("x")
    for level in 1..@expr_levels { expr = @operands[level % @operands.size].around(expr) }
    if @expr_levels > 0 { @use.add_statement(edit body, expr) }
    bury(edit body, empty, @branch, @block_levels)
  })

  script
}

fn Nest.expect_built_within_500(self) {
  var host = Host<Int>()
  host.declare(0, "take", [("value", :any)])
  if @expr_levels + @block_levels <= 500 {
    expect Machine(host, @script()) succeeds
  } else {
    expect Machine(host, @script()) fails BuildError { within: "deep", .. }
  }
}

test "every kind of expression may nest 500 deep, and no deeper" {
  for operand in all_operands {
    for expr_levels in [500, 501, 20_000] {
      Nest { operands: [operand], expr_levels }.expect_built_within_500()
    }
  }
}

// Going from a condition to a value and back takes the compiler more stack than either does alone.
test "any two kinds of expression may nest 500 deep in turn" {
  for at, one in all_operands {
    for other in all_operands[..at] {
      Nest { operands: [one, other], expr_levels: 500 }.expect_built_within_500()
    }
  }
}

test "every kind of block may nest 500 deep, and no deeper" {
  Nest {
    branch: each(Branch.all),
    block_levels: each(500, 501, 600, 200_000),
  }.expect_built_within_500()
}

test "expressions and blocks are counted together, in every kind of statement" {
  for at, use in Use.all {
    for expr_levels in [200, 201, 300] {
      Nest {
        use,
        expr_levels,
        block_levels: 300,
        branch: Branch.all[at % Branch.all.size],
      }.expect_built_within_500()
    }
  }
}

test "a long block or list isn't deep" {
  var script = Script()
  script.define("main", ["x"], (edit body) => {
    for _ in 0..100_000 { body.set("x", :add(:local("x"), :int(1))) }
    body.return(:add(:local("x"), :size(:list(List.filled(100_000, Expr.nil)))))
  })

  var machine = Machine(Host<Int>(), script)
  expect machine.call("main", [:i64(0)]) == :done(:i64(200_000))
}
