// A plain interpreter to compare the machine with. It walks a tree, never frees anything, and calls
// its host by recursion. It shares no code with the machine.
import hostcall { Block, Expr }

pub type Variable = a | b | c
pub type Field = x | y
pub type Operator = add | subtract | multiply | divide | remainder | less | at_most | equal | join

// These build programs whose names are always right, though their kinds of value may not be.
pub type Term =
  | int(i8)
  | half(i8)
  | bool(Bool)
  | text(Field)
  | variable(Variable)
  | apply(Operator, Term, Term)
  | not(Term)
  | and(Term, Term)
  | or(Term, Term)
  | list(Term, Term)
  | item(Term, Term)
  | size(Term)
  | record(y: Term, x: Term)
  | field(Term, Field)

  // Each of these gives the list [first, second]. The script's function makes it, called by name,
  // through a value, or by the host while it has a request waiting.
  | pair(Term, Term)
  | pair_by_value(Term, Term)
  | pair_by_host(Term, Term)

pub type Action =
  | set(Variable, Term)
  | set_item(Term, Term, Term)
  | set_field(Term, Field, Term)
  | push(Term, Term)
  | report(Term)
  | if(Term, List<Action>, List<Action>)
  | twice(List<Action>)

pub fn Term.expr(self) -> Expr {
  match self {
    :int(n) => :int(n)
    :half(n) => :float(F64(n) / 2.0)
    :bool(truth) => :bool(truth)
    :text(field) => :text(field.name)
    :variable(variable) => :local(variable.name)
    :apply(operator, a, b) => match operator {
      :add => :add(a.expr(), b.expr())
      :subtract => :subtract(a.expr(), b.expr())
      :multiply => :multiply(a.expr(), b.expr())
      :divide => :divide(a.expr(), b.expr())
      :remainder => :remainder(a.expr(), b.expr())
      :less => :less(a.expr(), b.expr())
      :at_most => :at_most(a.expr(), b.expr())
      :equal => :equal(a.expr(), b.expr())
      :join => :join(a.expr(), b.expr())
    }
    :not(a) => :not(a.expr())
    :and(a, b) => :and(a.expr(), b.expr())
    :or(a, b) => :or(a.expr(), b.expr())
    :list(a, b) => :list([a.expr(), b.expr()])
    :item(a, b) => :item(a.expr(), b.expr())
    :size(a) => :size(a.expr())
    :record(y, x) => :record([("y", y.expr()), ("x", x.expr())])
    :field(a, field) => :field(a.expr(), field.name)
    :pair(a, b) => :call("pair", [a.expr(), b.expr()])
    :pair_by_value(a, b) => :call_value(:function("pair"), [a.expr(), b.expr()])
    :pair_by_host(a, b) => :host("pair", [a.expr(), b.expr()])
  }
}

pub fn write(edit block: Block, actions: [Action], depth: Int = 0) {
  for i, action in actions {
    match action {
      :set(variable, value) => block.set(variable.name, value.expr())
      :set_item(list, index, value) => block.set_item(list.expr(), index.expr(), value.expr())
      :set_field(record, field, value) => block.set_field(record.expr(), field.name, value.expr())
      :push(list, value) => block.push(list.expr(), value.expr())
      :report(value) => block.run(:host("report", [value.expr()]))
      :if(condition, yes, no) => block.if_else(
        condition.expr(),
        (edit then) => write(edit then, yes, depth + 1),
        (edit otherwise) => write(edit otherwise, no, depth + 1),
      )
      :twice(body) => {
        counter = "counter {depth} {i}"
        block.let(counter, :int(0))
        block.while(:less(:local(counter), :int(2)), (edit pass) => {
          write(edit pass, body, depth + 1)
          pass.set(counter, :add(:local(counter), :int(1)))
        })
      }
    }
  }
}

type Datum = int(Int) | float(F64) | bool(Bool) | text(Text) | list(Int) | record(Int)

// The name of the problem that stopped a script.
pub data Stopped { problem: Text }

pub type Model {
  variables: List<Datum>,
  nodes: List<List<Datum>>,
  check_in_interval: Int?,
  steps: Int = 0,
  pub reports: List<Text> = [],
}

// a is 1, b is [2, 3], and c is a record whose x is 4 and y is 5.
pub fn Model.new(check_in_interval: Int?) -> Model {
  Model {
    variables: [:int(1), :list(0), :record(1)],
    nodes: [[:int(2), :int(3)], [:int(4), :int(5)]],
    check_in_interval,
  }
}

pub fn Model.run(edit self, actions: [Action]) fails Stopped {
  for action in actions {
    match action {
      :set(variable, value) => @variables[Int(variable)] = @evaluate(value)
      :set_item(list, index, value) => {
        (target, position, new) = (@evaluate(list), @evaluate(index), @evaluate(value))
        (place, at) = @locate(target, position)
        @nodes[place][at] = new
      }
      :set_field(record, field, value) => {
        (target, new) = (@evaluate(record), @evaluate(value))
        :record(place) = target else fail stop("wrong_kind")
        @nodes[place][Int(field)] = new
      }
      :push(list, value) => {
        (target, new) = (@evaluate(list), @evaluate(value))
        :list(place) = target else fail stop("wrong_kind")
        @nodes[place].push(new)
      }
      :report(value) => {
        datum = @evaluate(value)
        @take_step()
        @reports.push(@show(datum, 3))
      }
      :if(condition, yes, no) => if @truth(condition) { @run(yes) } else { @run(no) }
      :twice(body) => for _ in 0..2 {
        @take_step()
        @run(body)
      }
    }
  }
}

fn Model.take_step(edit self) {
  @steps += 1
  if @check_in_interval is some(interval) and @steps % interval == 0 { @reports.push("check-in") }
}

fn stop(problem: Str) -> Stopped { Stopped { problem } }

fn Model.evaluate(edit self, term: Term) -> Datum fails Stopped {
  match term {
    :int(n) => :int(n)
    :half(n) => :float(F64(n) / 2.0)
    :bool(truth) => :bool(truth)
    :text(field) => :text(field.name)
    :variable(variable) => @variables[Int(variable)]
    :apply(operator, a, b) => apply(operator, @evaluate(a), @evaluate(b))
    :not(a) => :bool(not @truth(a))
    :and(a, b) => :bool(@truth(a) and @truth(b))
    :or(a, b) => :bool(@truth(a) or @truth(b))
    :list(a, b) | :pair(a, b) | :pair_by_value(a, b) | :pair_by_host(a, b) => {
      items: List<Datum> = [@evaluate(a), @evaluate(b)]
      if term is not :list(_, _) { @take_step() }
      @nodes.push(items)
      :list(@nodes.size - 1)
    }
    :item(a, b) => {
      (list, index) = (@evaluate(a), @evaluate(b))
      (place, at) = @locate(list, index)
      @nodes[place][at]
    }
    :size(a) => {
      :list(place) = @evaluate(a) else fail stop("wrong_kind")
      :int(@nodes[place].size)
    }
    :record(y, x) => {
      (second, first) = (@evaluate(y), @evaluate(x))
      @nodes.push([first, second])
      :record(@nodes.size - 1)
    }
    :field(a, field) => {
      :record(place) = @evaluate(a) else fail stop("wrong_kind")
      @nodes[place][Int(field)]
    }
  }
}

fn Model.truth(edit self, term: Term) -> Bool fails Stopped {
  :bool(truth) = @evaluate(term) else fail stop("wrong_kind")
  truth
}

fn Model.locate(self, list: Datum, index: Datum) -> (Int, Int) {
  (:list(place), :int(at)) = (list, index) else fail stop("wrong_kind")
  if at < 0 or at >= @nodes[place].size { fail stop("no_item") }
  (place, at)
}

fn apply(operator: Operator, a: Datum, b: Datum) -> Datum {
  if operator is :join {
    (:text(one), :text(other)) = (a, b) else fail stop("wrong_kind")
    return :text(one + other)
  }

  if a is :int(m) and b is :int(n) { return apply_to_ints(operator, m, n) }
  if not (is_number(a) and is_number(b)) or operator is :remainder {
    if operator is :equal { return :bool(a == b) }
    fail stop("wrong_kind")
  }

  x = as_float(a)
  y = as_float(b)
  if operator is :equal { return :bool(x is not none and x == y) }
  (some(p), some(q)) = (x, y) else fail stop("inexact_operand")
  match operator {
    :add => :float(p + q)
    :subtract => :float(p - q)
    :multiply => :float(p * q)
    :divide => :float(p / q)
    :less => :bool(p < q)
    else => :bool(p <= q)
  }
}

fn apply_to_ints(operator: Operator, m: i128, n: i128) -> Datum {
  if operator is :divide | :remainder and n == 0 { fail stop("division_by_zero") }
  wide = match operator {
    :add => m + n
    :subtract => m - n
    :multiply => m * n
    :divide => m / n
    :remainder => m % n
    :less => return :bool(m < n)
    :at_most => return :bool(m <= n)
    else => return :bool(m == n)
  }

  :int(Int.of(wide) else fail stop("overflow"))
}

fn is_number(datum: Datum) -> Bool { datum is :int(_) | :float(_) }

fn as_float(number: Datum) -> F64? {
  match number {
    :int(n) if i128(F64(n)) == n => F64(n)
    :float(x) => x
    else => none
  }
}

fn Model.show(self, datum: Datum, depth: Int) -> Text {
  match datum {
    :int(n) => "i64({n})"
    :float(x) => "f64({x})"
    :bool(truth) => "bool({truth})"
    :text(text) => "'{text}'"
    _ if depth == 0 => "..."
    :list(place) => "[{@nodes[place].map(item => @show(item, depth - 1)).join(" ")}]"
    :record(place) => "({@nodes[place].map(item => @show(item, depth - 1)).join(" ")})"
  }
}
