// Draws nested types and script values for them, and says what the machine should make of each.
import hostcall { Expr, Host, Machine, Script, Type, Value }
import random
import ./helpers { value_of }

// A type whose layouts haven't been declared yet. A pair is a record of `left` and `right`.
pub type Pattern = plain(Type) | object(Class) | list(Pattern) | pair(Pattern, Pattern)

// The script that makes a value is given an object of each class, in a local with the class's name.
pub type Class = file | entity

const integers: List<Type> = [:i8, :i16, :i32, :i64, :u8, :u16, :u32, :u64]
const floats: List<Type> = [:f32, :f64]
const others: List<Type> = [:nil, :bool, :text, :function, :any]

const signed: List<Type> = [:i8, :i16, :i32, :i64]

// Each number as an integer, if a script has one, and as a float, and the types that have it.
table Number | int: Int?  | float: F64                  | types: List<Type> {
  one        | 1          | 1.0                         | integers + floats
  two        | 2          | 2.0                         | integers + floats
  hundred    | 100        | 100.0                       | integers + floats
  negative   | -3         | -3.0                        | signed + floats
  odd        | 16_777_217 | 16_777_217.0                | [:i32, :i64, :u32, :u64, :f64]
  half       | none       | 0.5                         | floats
  tenth      | none       | 0.1                         | [:f64]
  two_to_63  | none       | 9_223_372_036_854_775_808.0 | [:u64, :f32, :f64]
}

fn Number.as_kind_of(self, type: Type) -> Expr? {
  if floats.has(type) { :float(@float) } else { :int(try @int) }
}

fn number_in(value: Expr) -> Number? {
  Number.all.first_where(each => each.as_kind_of(:i64) == value or each.as_kind_of(:f64) == value)
}

pub fn draw_pattern(edit rng: random.Rng, depth: Size) -> Pattern {
  if depth == 0 or rng.chance(0.2) {
    if rng.chance(0.15) { return :object(Class.all[rng.below(Class.all.size)]) }
    types = integers + floats + others
    return :plain(types[rng.below(types.size)])
  }

  first = draw_pattern(edit rng, depth - 1)
  if rng.chance(0.5) { :list(first) } else { :pair(first, draw_pattern(edit rng, depth - 1)) }
}

fn draw_number(edit rng: random.Rng, numbers: [Number], kind: Type) -> Expr {
  rng.choice(numbers.filter_map(each => each.as_kind_of(kind))) else panic("every type has 1")
}

// Draws a value of the type. Each part ignores its type by a chance of `slips`, and a number or
// an object does so more often.
pub fn Pattern.draw_value(self, edit rng: random.Rng, slips: F64 = 0.0) -> Expr {
  if rng.chance(slips) { return draw_pattern(edit rng, 1).draw_value(edit rng) }
  match self {
    :plain(:nil) => :nil
    :plain(:bool) => :bool(true)
    :plain(:text) => :text("a")
    :plain(:function) => :function("make")
    :plain(:any) => :list([:int(1), :float(2.0)])
    :plain(_) if rng.chance(4.0 * slips) =>
      draw_number(edit rng, Number.all, if rng.chance(0.5) { :i64 } else { :f64 })
    :plain(type) => draw_number(edit rng, Number.all.filter(each => each.types.has(type)), type)
    :object(_) if rng.chance(4.0 * slips) => :local(Class.all[rng.below(Class.all.size)].name)
    :object(class) => :local(class.name)
    :list(item) => :list(List.filled_by(rng.below(4), _ => item.draw_value(edit rng, slips)))
    :pair(left, right) => pair(left.draw_value(edit rng, slips), right.draw_value(edit rng, slips))
  }
}

// The fields aren't written in the layout's order.
pub fn pair(left: Expr, right: Expr) -> Expr { :record([("right", right), ("left", left)]) }

fn Pattern.declare(self, edit host: Host<Int>, name: Str) -> Type {
  match self {
    :plain(type) => type
    :object(class) => :object(class.name)
    :list(item) => :list(item.declare(edit host, name))
    :pair(left, right) => {
      left_type = left.declare(edit host, "{name}L")
      right_type = right.declare(edit host, "{name}R")
      host.layout(name, [("left", left_type), ("right", right_type)])
      :record(name)
    }
  }
}

// Returns the declared type, and a machine whose `make` returns the value and whose ask() returns
// the host's answer of that type. Its layout Box has one field of that type, named `inside`.
pub fn Pattern.machine_with(self, value: Expr) -> (Type, Machine<Int>) {
  var host = Host<Int>(), script = Script()

  // With `right` named first, a pair's fields aren't stored in the layout's order either.
  host.layout("First", [("right", :nil)])
  for class in Class.all { host.class(class.name) }
  type = @declare(edit host, "Pair")
  host.layout("Box", [("inside", type)])
  host.declare(0, "get", [], type)
  script.define("make", ["file", "entity"], (edit body) => body.return(value))
  script.define("ask", [], (edit body) => body.return(:host("get", [])))
  (type, Machine(host, script))
}

pub fn make_value(edit machine: Machine<Int>) -> Value {
  var objects = List<Value>()
  for class in Class.all { objects.push(:object(machine.wrap(class.name, 1))) }
  value_of(machine.call("make", objects))
}

// A part of a value that the type doesn't look inside.
data Leaf { path: Text, pattern: Pattern, value: Expr }

// In item order, and the layout's field order.
fn Pattern.leaves(self, value: Expr, path: Str) -> List<Leaf> {
  match (self, value) {
    (:list(item), :list(items)) =>
      List.filled_by(items.size, i => item.leaves(items[i], "{path}[{i}]")).join([])
    (:pair(left, right), :record(fields)) =>
      left.leaves(fields[1].1, "{path}.left") + right.leaves(fields[0].1, "{path}.right")
    else => [Leaf { path, pattern: self, value }]
  }
}

// Where a value is refused, and the name of the reason.
pub type Refusal = (Text, Text)

fn Leaf.refusal_to_convert(self) -> Refusal? {
  if @pattern is :object(class) and @value == :local(class.name) { return none }
  wanted = if @pattern is :plain(type) { type.name } else { @pattern.name }
  if wanted == "any" or wanted == @value.name { return none }
  if @pattern is :plain(type) and not others.has(type) and number_in(@value) is some(number) {
    return if number.types.has(type) { none } else { (@path, "inexact") }
  }

  (@path, "wrong_kind")
}

fn Leaf.refusal_to_share(self) -> Refusal? {
  if @refusal_to_convert() is some(refusal) { return refusal }
  if @pattern is :object(_) { return none }
  :plain(type) = @pattern else panic("a leaf never converts to a list or a pair")
  is_wrong = if @value is :int(_) { floats.has(type) } else { integers.has(type) }
  if is_wrong { (@path, "wrong_kind") } else { none }
}

pub fn Pattern.refusal_to_share(self, value: Expr, path: Str) -> Refusal? {
  @leaves(value, path).filter_map(leaf => leaf.refusal_to_share()).first()
}

fn Leaf.is_too_large(self) -> Bool { @pattern is :plain(:u64) and number_in(@value) == :two_to_63 }

pub fn Pattern.refusal_to_copy(self, value: Expr) -> Refusal? {
  leaves = @leaves(value, "value")
  leaves.filter_map(leaf => leaf.refusal_to_convert()).first()
    else ((try leaves.first_where(leaf => leaf.is_too_large())).path, "inexact")
}

pub fn Pattern.copy_of(self, value: Expr) -> Expr {
  match (self, value) {
    (:list(item), :list(items)) => :list(items.map(each => item.copy_of(each)))
    (:pair(left, right), :record(fields)) =>
      pair(left.copy_of(fields[1].1), right.copy_of(fields[0].1))
    (:plain(type), _) if not others.has(type) =>
      number_in(value)?.as_kind_of(type) else panic("it wasn't refused")
    else => value
  }
}
