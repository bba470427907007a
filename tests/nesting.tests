// How deeply a script's expressions and blocks may nest. test/web.sh runs these for the web too.
import hostcall { Block, BuildError, CheckIns, Expr, Host, Machine, Script }
import ./helpers { machine_for }

// 1 + x + x + …
fn sum(terms: Int) -> Expr {
  var total = Expr.int(1)
  for _ in 1..terms { total = :add(total, :local("x")) }
  total
}

test "a sum of 400 terms runs" {
  var machine = machine_for(Host(), sum(400))
  expect machine.call("main", [:i64(1)]) == :done(:i64(400))
}

test "a much longer one is a build error that names its function" {
  expect machine_for(Host(), sum(each(1_000_000, 2000, 600))) fails BuildError {
    within: "main",
    ..,
  }
}

test "the host can set another limit" {
  var script = Script(), refusal = ""
  script.define("main", ["x"], (edit body) => body.return(sum(3)))
  expect Machine(Host<Int>(), script, max_nesting: 3) succeeds
  _ = Machine(Host<Int>(), script, max_nesting: each(2, 0)) catch error { refusal = "{error}" }
  expect refusal == "in main: main has expressions and blocks nested deeper than max_nesting"
}

// a has an unknown local, and b and c are each three deep.
fn first_build_error(max_nesting: Size, interval: Int? = none) -> Text {
  var script = Script()
  script.define("a", [], (edit body) => body.return(:local("missing")))
  for name in ["b", "c"] {
    script.define(name, ["x"], (edit body) => body.return(sum(3)))
  }

  check_ins = interval.map(n => CheckIns { tag: 0, interval: n })
  _ = Machine(Host<Int>(), script, check_ins: check_ins, max_nesting: max_nesting) catch error {
    return "{error.mistake.name}, {error}"
  }

  "built"
}

test "the first function that's too deep comes after a bad interval, and before other mistakes" {
  expect first_build_error(max_nesting: 2)
    == "nested_too_deep, in b: b has expressions and blocks nested deeper than max_nesting"

  expect first_build_error(max_nesting: 3) == "unknown_local, in a: missing isn't a local"
  expect first_build_error(max_nesting: 2, interval: 0)
    == "below_one, in the check-ins: interval has to be at least 1"
}

const operand_count = 35

// Puts an expression inside another, in each of the places where one can go.
fn as_operand(place: Int, take inner: Expr) -> Expr {
  match place {
    0 => :add(inner, :int(1))
    1 => :add(:nil, inner)
    2 => :subtract(inner, :nil)
    3 => :subtract(:nil, inner)
    4 => :multiply(inner, :nil)
    5 => :multiply(:nil, inner)
    6 => :divide(inner, :nil)
    7 => :divide(:nil, inner)
    8 => :remainder(inner, :nil)
    9 => :remainder(:nil, inner)
    10 => :less(inner, :nil)
    11 => :less(:nil, inner)
    12 => :at_most(inner, :nil)
    13 => :at_most(:nil, inner)
    14 => :equal(inner, :nil)
    15 => :equal(:nil, inner)
    16 => :not(inner)
    17 => :and(inner, :nil)
    18 => :and(:nil, inner)
    19 => :or(inner, :nil)
    20 => :or(:nil, inner)
    21 => :join(inner, :nil)
    22 => :join(:nil, inner)
    23 => :list([inner, :nil])
    24 => :list([:nil, inner])
    25 => :item(inner, :nil)
    26 => :item(:nil, inner)
    27 => :size(inner)
    28 => :record([("a", inner), ("b", :nil)])
    29 => :record([("a", :nil), ("b", inner)])
    30 => :field(inner, "a")
    31 => :call_value(inner, [])
    32 => :call_value(:nil, [inner])
    33 => :call("deep", [inner])
    else => :host("take", [inner])
  }
}

const statement_count = 14

// Adds a statement, with an expression in each of the places where one can go.
fn add_statement(edit block: Block, place: Int, take expr: Expr) {
  match place {
    0 => block.let("y", expr)
    1 => block.set("x", expr)
    2 => block.set_item(expr, :nil, :nil)
    3 => block.set_item(:nil, expr, :nil)
    4 => block.set_item(:nil, :nil, expr)
    5 => block.set_field(expr, "a", :nil)
    6 => block.set_field(:nil, "a", expr)
    7 => block.push(expr, :nil)
    8 => block.push(:nil, expr)
    9 => block.run(expr)
    10 => block.return(expr)
    11 => block.if(expr, (edit _) => {})
    12 => block.if_else(expr, (edit _) => {}, (edit otherwise) => otherwise.run(:nil))
    else => block.while(expr, (edit _) => {})
  }
}

type Branch = then | otherwise | pass

// Puts all of a block's statements inside others. It doesn't recurse, so they can be very many.
fn bury(edit block: Block, empty: Block, branch: Branch, levels: Int) {
  for _ in 0..levels {
    var inner = replace(edit block, empty)
    match branch {
      :then => block.if(:nil, (edit then) => swap(edit then, edit inner))
      :otherwise =>
        block.if_else(:nil, (edit _) => {}, (edit other) => swap(edit other, edit inner))
      :pass => block.while(:nil, (edit pass) => swap(edit pass, edit inner))
    }
  }
}

// A function whose one statement has an expression of some levels, and is inside some blocks.
data Nest {
  expr_levels: Int = 0,
  operands: List<Int> = [0],
  statement: Int = 0,
  block_levels: Int = 0,
  branch: Branch = :then,
}

fn Nest.script(self) -> Script {
  var script = Script()
  script.define("shallow", [], (edit _) => {})
  script.define("deep", ["x"], (edit body) => {
    empty = copy body
    var expr = Expr.local("x")
    for level in 1..@expr_levels { expr = as_operand(@operands[level % @operands.size], expr) }
    if @expr_levels > 0 { add_statement(edit body, @statement, expr) }
    bury(edit body, empty, @branch, @block_levels)
  })

  script
}

fn Nest.expect_built_within_500(self) {
  var host = Host<Int>()
  host.declare(0, "take", [("value", :any)])
  if @expr_levels + @block_levels <= 500 {
    expect Machine(host, @script()) succeeds
  } else {
    expect Machine(host, @script()) fails BuildError { within: "deep", .. }
  }
}

test "every kind of expression may nest 500 deep, and no deeper" {
  for operand in 0..operand_count {
    for expr_levels in [500, 501, 20_000] {
      Nest { operands: [operand], expr_levels }.expect_built_within_500()
    }
  }
}

// Going from a condition to a value and back takes the compiler more stack than either does alone.
test "so may any two kinds in turn" {
  for one in 0..operand_count {
    for other in 0..one {
      Nest { operands: [one, other], expr_levels: 500 }.expect_built_within_500()
    }
  }
}

test "so may every kind of block" {
  Nest {
    branch: each(Branch.all),
    block_levels: each(500, 501, 600, 200_000),
  }.expect_built_within_500()
}

test "the two are counted together, in every kind of statement" {
  for statement in 0..statement_count {
    for expr_levels in [200, 201, 300] {
      Nest {
        statement,
        expr_levels,
        block_levels: 300,
        branch: Branch.all[statement % 3],
      }.expect_built_within_500()
    }
  }
}

test "a long block or list isn't deep" {
  var script = Script()
  script.define("main", ["x"], (edit body) => {
    for _ in 0..100_000 { body.set("x", :add(:local("x"), :int(1))) }
    body.return(:add(:local("x"), :size(:list(List.filled(100_000, Expr.nil)))))
  })

  var machine = Machine(Host<Int>(), script)
  expect machine.call("main", [:i64(0)]) == :done(:i64(200_000))
}
