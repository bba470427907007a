// Builds scripts by calls. Names are looked up when a machine is made, so a function may call one
// that's defined after it.

// Operands are worked out from left to right. Arithmetic on an integer and a float gives a float,
// and stops the script if no float equals the integer. Lists and records are shared by reference,
// and each is equal only to itself.
pub type Expr =
  | nil
  | bool(Bool)
  | int(Int)
  | float(F64)
  | text(Text)
  | function(Text)
  | local(Text)
  | add(Expr, Expr)
  | subtract(Expr, Expr)
  | multiply(Expr, Expr)
  | divide(Expr, Expr)
  | remainder(Expr, Expr)
  | less(Expr, Expr)
  | at_most(Expr, Expr)
  | equal(Expr, Expr)
  | not(Expr)
  | and(Expr, Expr)
  | or(Expr, Expr)
  | join(Expr, Expr)
  | list(List<Expr>)
  | item(list: Expr, index: Expr)
  | size(list: Expr)
  | record(List<(Text, Expr)>)
  | field(record: Expr, name: Text)
  | call_value(function: Expr, args: List<Expr>)
  | call(function: Text, args: List<Expr>)
  | host(function: Text, args: List<Expr>)

internal type Statement =
  | let(Text, Expr)
  | set(Text, Expr)
  | set_item(list: Expr, index: Expr, value: Expr)
  | set_field(record: Expr, name: Text, value: Expr)
  | push(list: Expr, value: Expr)
  | run(Expr)
  | return(Expr)
  | if(Expr, then: Block, otherwise: Block)
  | while(Expr, Block)

// Statements that run in the order in which they were added.
pub type Block { internal readonly statements: List<Statement> = [] }

internal data Definition { name: Text, parameters: List<Text>, body: Block }

// A set of script functions.
pub type Script { internal readonly definitions: List<Definition> = [] }

pub fn Script.new() -> Script { Script {} }

// Adds a function. If it reaches the end of its body, it returns nil.
pub fn Script.define(edit self, name: Str, parameters: [Str], body: fn(edit Block)) {
  @definitions.push(Definition {
    name,
    parameters: parameters.map(each => Text(each)),
    body: block(body),
  })
}

// Makes a local that lasts until the end of this block.
pub fn Block.let(edit self, local: Str, take value: Expr) { @statements.push(:let(local, value)) }

pub fn Block.set(edit self, local: Str, take value: Expr) { @statements.push(:set(local, value)) }

pub fn Block.set_item(edit self, take list: Expr, take index: Expr, take value: Expr) {
  @statements.push(:set_item(list, index, value))
}

// A record keeps the fields that it was made with, so this can't add one.
pub fn Block.set_field(edit self, take record: Expr, name: Str, take value: Expr) {
  @statements.push(:set_field(record, name, value))
}

pub fn Block.push(edit self, take list: Expr, take value: Expr) {
  @statements.push(:push(list, value))
}

// Works out an expression, and drops its value.
pub fn Block.run(edit self, take value: Expr) { @statements.push(:run(value)) }

pub fn Block.return(edit self, take value: Expr) { @statements.push(:return(value)) }

pub fn Block.if(edit self, take condition: Expr, then: fn(edit Block)) {
  @statements.push(:if(condition, block(then), Block {}))
}

pub fn Block.if_else(
  edit self,
  take condition: Expr,
  then: fn(edit Block),
  otherwise: fn(edit Block),
) {
  @statements.push(:if(condition, block(then), block(otherwise)))
}

pub fn Block.while(edit self, take condition: Expr, body: fn(edit Block)) {
  @statements.push(:while(condition, block(body)))
}

fn block(fill: fn(edit Block)) -> Block {
  var made = Block {}
  fill(edit made)
  made
}

// Whether everything in a block nests within so many levels, not counting the block itself. This
// recurses, but never by more levels than it's given.
internal fn Block.nests_within(self, levels: Size) -> Bool {
  @statements.all(statement => statement.nests_within(levels))
}

fn Statement.nests_within(self, levels: Size) -> Bool {
  match self {
    :let(_, a) | :set(_, a) | :run(a) | :return(a) => a.nests_within(levels)
    :set_field(a, _, b) | :push(a, b) => a.nests_within(levels) and b.nests_within(levels)
    :set_item(a, b, c) =>
      a.nests_within(levels) and b.nests_within(levels) and c.nests_within(levels)

    // A condition is at the level of its blocks, so if it fits there's a level for them.
    :if(condition, then, otherwise) => condition.nests_within(levels)
      and then.nests_within(levels - 1)
      and otherwise.nests_within(levels - 1)
    :while(condition, body) => condition.nests_within(levels) and body.nests_within(levels - 1)
  }
}

fn Expr.nests_within(self, levels: Size) -> Bool {
  if levels == 0 { return false }
  left = levels - 1
  match self {
    :nil | :bool(_) | :int(_) | :float(_) | :text(_) | :function(_) | :local(_) => true
    :not(a) | :size(a) | :field(a, _) => a.nests_within(left)
    :add(a, b)
      | :subtract(a, b)
      | :multiply(a, b)
      | :divide(a, b)
      | :remainder(a, b)
      | :less(a, b)
      | :at_most(a, b)
      | :equal(a, b)
      | :and(a, b)
      | :or(a, b)
      | :join(a, b)
      | :item(a, b) => a.nests_within(left) and b.nests_within(left)
    :list(items) | :call(_, items) | :host(_, items) => items.all(item => item.nests_within(left))
    :record(fields) => fields.all(((_, value)) => value.nests_within(left))
    :call_value(callee, args) =>
      callee.nests_within(left) and args.all(arg => arg.nests_within(left))
  }
}
