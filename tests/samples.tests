// Draws nested types, and script values for them.
import hostcall { Expr, Host, Machine, Script, Type }
import random

// A type whose layouts haven't been declared yet. A pair is a record of `left` and `right`.
pub type Pattern = plain(Type) | list(Pattern) | pair(Pattern, Pattern)

const integers: List<Type> = [:i8, :i16, :i32, :i64, :u8, :u16, :u32, :u64]
const floats: List<Type> = [:f32, :f64]
const others: List<Type> = [:nil, :bool, :text, :function, :any]

pub fn draw_pattern(edit rng: random.Rng, depth: Size) -> Pattern {
  if depth == 0 or rng.chance(0.2) {
    types = integers + floats + others
    return :plain(types[rng.below(types.size)])
  }

  first = draw_pattern(edit rng, depth - 1)
  if rng.chance(0.5) { :list(first) } else { :pair(first, draw_pattern(edit rng, depth - 1)) }
}

// Draws a value of the type.
pub fn Pattern.draw_value(self, edit rng: random.Rng) -> Expr {
  match self {
    :plain(:nil) => :nil
    :plain(:bool) => :bool(true)
    :plain(:text) => :text("a")
    :plain(:function) => :function("make")
    :plain(:any) => :list([:int(1), :float(2.0)])
    :plain(:f32 | :f64) => :float(F64(rng.below(100)))
    :plain(_) => :int(rng.below(100))
    :list(item) => :list(List.filled_by(rng.below(4), _ => item.draw_value(edit rng)))
    :pair(left, right) => pair(left.draw_value(edit rng), right.draw_value(edit rng))
  }
}

// The fields aren't written in the layout's order.
pub fn pair(left: Expr, right: Expr) -> Expr { :record([("right", right), ("left", left)]) }

fn Pattern.declare(self, edit host: Host<Int>, name: Str) -> Type {
  match self {
    :plain(type) => type
    :list(item) => :list(item.declare(edit host, name))
    :pair(left, right) => {
      left_type = left.declare(edit host, "{name}L")
      right_type = right.declare(edit host, "{name}R")
      host.layout(name, [("left", left_type), ("right", right_type)])
      :record(name)
    }
  }
}

// Returns the declared type, and a machine whose make() returns the value and whose ask() returns
// the host's answer of that type.
pub fn Pattern.machine_with(self, value: Expr) -> (Type, Machine<Int>) {
  var host = Host<Int>(), script = Script()

  // With `right` named first, a pair's fields aren't stored in the layout's order either.
  host.layout("First", [("right", :nil)])
  type = @declare(edit host, "Pair")
  host.declare(0, "get", [], type)
  script.define("make", [], (edit body) => body.return(value))
  script.define("ask", [], (edit body) => body.return(:host("get", [])))
  (type, Machine(host, script))
}
