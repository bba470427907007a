// Builds scripts by calls. Names are looked up when a machine is made, so a function may call one
// that's defined after it.

// Operands are worked out from left to right. Arithmetic on an integer and a float gives a float,
// and stops the script if no float equals the integer. Lists and records are shared by reference,
// and each is equal only to itself.
pub type Expr =
  | nil
  | bool(Bool)
  | int(Int)
  | float(F64)
  | text(Text)
  | function(Text)
  | local(Text)
  | add(Expr, Expr)
  | subtract(Expr, Expr)
  | multiply(Expr, Expr)
  | divide(Expr, Expr)
  | remainder(Expr, Expr)
  | less(Expr, Expr)
  | at_most(Expr, Expr)
  | equal(Expr, Expr)
  | not(Expr)
  | and(Expr, Expr)
  | or(Expr, Expr)
  | join(Expr, Expr)
  | list(List<Expr>)
  | item(list: Expr, index: Expr)
  | size(list: Expr)
  | record(List<(Text, Expr)>)
  | field(record: Expr, name: Text)
  | call_value(function: Expr, args: List<Expr>)
  | call(function: Text, args: List<Expr>)
  | host(function: Text, args: List<Expr>)

internal type Statement =
  | let(Text, Expr)
  | set(Text, Expr)
  | set_item(list: Expr, index: Expr, value: Expr)
  | set_field(record: Expr, name: Text, value: Expr)
  | push(list: Expr, value: Expr)
  | run(Expr)
  | return(Expr)
  | if(Expr, then: Block, otherwise: Block)
  | while(Expr, Block)

// Statements that run in the order in which they were added.
pub type Block { internal readonly statements: List<Statement> = [] }

internal data Definition { name: Text, parameters: List<Text>, body: Block }

// A set of script functions.
pub type Script { internal readonly definitions: List<Definition> = [] }

pub fn Script.new() -> Script { Script {} }

// Adds a function. If it reaches the end of its body, it returns nil.
pub fn Script.define(edit self, name: Str, parameters: [Str], body: fn(edit Block)) {
  @definitions.push(Definition {
    name,
    parameters: parameters.map(each => Text(each)),
    body: block(body),
  })
}

// Makes a local that lasts until the end of this block.
pub fn Block.let(edit self, local: Str, take value: Expr) { @statements.push(:let(local, value)) }

pub fn Block.set(edit self, local: Str, take value: Expr) { @statements.push(:set(local, value)) }

pub fn Block.set_item(edit self, take list: Expr, take index: Expr, take value: Expr) {
  @statements.push(:set_item(list, index, value))
}

// A record keeps the fields that it was made with, so this can't add one.
pub fn Block.set_field(edit self, take record: Expr, name: Str, take value: Expr) {
  @statements.push(:set_field(record, name, value))
}

pub fn Block.push(edit self, take list: Expr, take value: Expr) {
  @statements.push(:push(list, value))
}

// Works out an expression, and drops its value.
pub fn Block.run(edit self, take value: Expr) { @statements.push(:run(value)) }

pub fn Block.return(edit self, take value: Expr) { @statements.push(:return(value)) }

pub fn Block.if(edit self, take condition: Expr, then: fn(edit Block)) {
  @statements.push(:if(condition, block(then), Block {}))
}

pub fn Block.if_else(
  edit self,
  take condition: Expr,
  then: fn(edit Block),
  otherwise: fn(edit Block),
) {
  @statements.push(:if(condition, block(then), block(otherwise)))
}

pub fn Block.while(edit self, take condition: Expr, body: fn(edit Block)) {
  @statements.push(:while(condition, block(body)))
}

fn block(fill: fn(edit Block)) -> Block {
  var made = Block {}
  fill(edit made)
  made
}
