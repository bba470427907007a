// Which of several host functions with one name a call goes to.
import hostcall { BuildError, Expr, Host, Step, Type }
import ./support/helpers { fault_text, machine_for, problem_of, request_of }

const names: [Str; 2] = ["a", "b"]

// Calls f, whose overloads have their positions as their tags.
fn call(overloads: [List<Type>], args: [Expr]) -> Step<Int> {
  var host = Host<Int>()
  host.layout("Pixel", [("x", :i64), ("y", :i64)])
  host.layout("Point", [("x", :f64), ("y", :f64)])
  host.layout("Mixed", [("x", :f64), ("y", :i64)])
  host.layout("Size", [("width", :i64), ("height", :i64)])
  for tag, types in overloads {
    host.declare(tag, "f", List.filled_by(types.size, i => (names[i], types[i])))
  }

  var machine = machine_for(host, :host("f", args))
  machine.call("main", [:nil])
}

// Whether one overload is chosen over another, whichever is declared first.
fn beats(winner: Type, loser: Type, arg: Expr) -> Bool {
  request_of(call([[winner], [loser]], [arg])).tag == 0
    and request_of(call([[loser], [winner]], [arg])).tag == 1
}

const numbers: List<Type> = [:i8, :i16, :i32, :i64, :u8, :u16, :u32, :u64, :f32, :f64]

test "an exact match beats every conversion" {
  for other in numbers + [Type.any] {
    if other != :i64 { expect beats(:i64, other, :int(1)) }
    if other != :f64 { expect beats(:f64, other, :float(1.0)) }
  }
}

expect beats(:u8, :f64, :int(1)) and beats(:f32, :i64, :float(1.0))
expect beats(:f32, :any, :int(1)) and beats(:text, :any, :text("a"))
expect beats(:bool, :any, :bool(true)) and beats(:nil, :any, :nil)
expect beats(:function, :any, :function("main"))

// An overload that would change a number is never a candidate.
expect beats(:f64, :u8, :int(256)) and beats(:any, :f32, :float(0.1))

expect beats(:record("Pixel"), :record("Point"), :record([("y", :int(1)), ("x", :int(2))]))
expect beats(:record("Point"), :record("Pixel"), :record([("y", :float(1.0)), ("x", :float(2.0))]))
expect beats(:record("Point"), :record("Size"), :record([("y", :int(1)), ("x", :int(2))]))
expect beats(:list(:i64), :list(:i32), :list([:int(1), :int(2)]))
expect beats(:list(:f64), :list(:u8), :list([:int(1), :int(256)]))
expect beats(:list(:f64), :list(:any), :list([:int(1)]))
expect beats(:list(:any), :any, :list([:int(1)]))

// One converted part is enough to lose, even if the last part is exact.
expect beats(:record("Pixel"), :record("Mixed"), :record([("x", :int(1)), ("y", :int(2))]))
expect beats(:list(:list(:i64)), :list(:list(:f64)), :list([:list([:int(1)]), :list([])]))

test "an exact part beats a conversion, even if both overloads convert another part" {
  expect beats(:record("Mixed"), :record("Point"), :record([("x", :int(1)), ("y", :int(2))]))
  expect beats(:list(:f64), :list(:f32), :list([:int(1), :float(2.5)]))
}

test "of equally good overloads, the first that was declared wins" {
  expect request_of(call([[:u8], [:i32]], [:int(1)])).tag == 0
  expect request_of(call([[:i32], [:u8]], [:int(1)])).tag == 0
  expect request_of(call([[:list(:text)], [:list(:i64)]], [:list([])])).tag == 0
}

test "overloads may differ in their number of parameters" {
  expect request_of(call([[], [:i64], [:i64, :i64]], [:int(1)])).tag == 1
}

test "a call is refused if any choice would convert what another takes exactly" {
  args: List<Expr> = [:int(1), :int(2)]
  expect problem_of(call([[:i64, :f64], [:f64, :i64]], args)) == :ambiguous("f")
  expect request_of(call([[:i64, :f64], [:f64, :i64], [:i64, :i64]], args)).tag == 2
}

test "a call is refused if its overloads are exact in different items" {
  step = call([[:list(:i64)], [:list(:f64)]], [:list([:int(1), :float(2.0)])])
  expect problem_of(step) == :ambiguous("f")
  expect fault_text(step) == "in main: no f is the best for every argument, item and field"
}

test "if no overload fits, each says why" {
  :failed(fault) = call(
    [[:u8], [:record("Pixel")]],
    [:record([("x", :float(0.5)), ("y", :int(0))])],
  ) else panic("neither fits")

  expect "{fault}"
    == "in main: no f takes these arguments (a: wanted u8, but found record; a.x: no i64 equals 0.5)"
}

test "each overload that doesn't fit names the first argument that it can't take" {
  step = call([[:u8, :u8], [:text, :i64]], [:int(1), :int(256)])
  expect problem_of(step) is :no_overload(_, misfits)
    and misfits.map(misfit => misfit.path) == ["b", "a"]
}

expect call([[:u8], [:u8]], [:nil]) fails BuildError { mistake: :duplicate, name: "f", .. }

// The model is a table of how well each of a few values fits each of a few types, where 0 is exact.
table Sample | expr: Expr       | ranks: List<Int?> {
  small      | :int(1)          | [0, 1, 2, 2, 4]
  large      | :int(16_777_217) | [0, none, 2, none, 4]
  whole      | :float(2.0)      | [2, 2, 0, 1, 4]
  tenth      | :float(0.1)      | [none, none, 0, none, 4]
}

table Column | type: Type {
  i64        | :i64
  u8         | :u8
  f64        | :f64
  f32        | :f32
  any        | :any
}

test "the choice agrees with a table" (pairs: List<(Column, Column)>, a: Sample, b: Sample) {
  declared = Set.of(pairs).keys()
  if declared.size < 2 { return }
  var viable = List<(Int, Int, Int)>()
  for tag, (x, y) in declared {
    if a.ranks[Int(x)] is some(first) and b.ranks[Int(y)] is some(second) {
      viable.push((tag, first, second))
    }
  }

  step = call(declared.map(((x, y)) => copy [x.type, y.type][..]), [a.expr, b.expr])
  if viable.is_empty() {
    expect problem_of(step) is :no_overload(_, misfits) and misfits.size == declared.size
  } else if viable.first_where(one => viable.all(other => one.1 <= other.1 and one.2 <= other.2))
      is some(best) {
    expect request_of(step).tag == best.0
  } else {
    expect problem_of(step) == :ambiguous("f")
  }
}

// The first overload that's the best for every part has to be chosen. Each has a rank for each
// part.
fn expect_choice(step: Step<Int>, overloads: [List<Int?>]) {
  viable = overloads.filter(ranks => not ranks.has(none))
  if viable.is_empty() {
    expect problem_of(step) is :no_overload(_, _)
    return
  }

  best = List.filled_by(viable[0].size, part => viable.filter_map(ranks => ranks[part]).min())
  if overloads.find(best) is some(tag) {
    expect request_of(step).tag == tag
  } else {
    expect problem_of(step) == :ambiguous("f")
  }
}

test "each item of a list counts as an argument would, wherever it is" {
  (one, other) = (each(Column.all), each(Column.all))
  if one == other { return }
  for a in Sample.all {
    for b in Sample.all {
      for items in [[a, b, b], [b, a, b], [b, b, a]] {
        list = Expr.list(items.map(item => item.expr))
        ranks = [one, other].map(column => items.map(item => item.ranks[Int(column)]))
        expect_choice(call([[:list(one.type)], [:list(other.type)]], [list]), ranks)
      }
    }
  }
}

test "each field of a record counts as an argument would" (
  pairs: List<(Column, Column)>,
  a: Sample,
  b: Sample,
) {
  if pairs.size < 2 { return }
  var host = Host<Int>(), ranks = List<List<Int?>>()
  for tag, (x, y) in pairs {
    // Half of the layouts list their fields in another order than the one they're stored in.
    fields: List<(Str, Type)> = [("x", x.type), ("y", y.type)]
    host.layout("Layout {tag}", if tag % 2 == 0 { fields } else { fields.reversed() })
    host.declare(tag, "f", [("a", :record("Layout {tag}"))])
    ranks.push([a.ranks[Int(x)], b.ranks[Int(y)]])
  }

  var machine = machine_for(host, :host("f", [:record([("y", b.expr), ("x", a.expr)])]))
  expect_choice(machine.call("main", [:nil]), ranks)
}

test "a field of a record in a list in a record counts as an argument would" (
  pairs: List<(Column, Column)>,
  points: List<(Sample, Sample)>,
) {
  if pairs.size < 2 { return }
  var host = Host<Int>(), ranks = List<List<Int?>>()
  for tag, (x, y) in pairs {
    fields: List<(Str, Type)> = [("x", x.type), ("y", y.type)]
    host.layout("Point {tag}", if tag % 2 == 0 { fields } else { fields.reversed() })
    host.layout("Path {tag}", [("note", :any), ("points", :list(:record("Point {tag}")))])
    host.declare(tag, "f", [("a", :record("Path {tag}"))])
    ranks.push(points.flat_map(((a, b)) => copy [a.ranks[Int(x)], b.ranks[Int(y)]][..]))
  }

  list = Expr.list(points.map(((a, b)) => Expr.record([("x", a.expr), ("y", b.expr)])))
  var machine = machine_for(host, :host("f", [:record([("points", list), ("note", :nil)])]))
  expect_choice(machine.call("main", [:nil]), ranks)
}
