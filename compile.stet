// Turns a script into bytecode, and finds the mistakes in its names.
import ./bytecode { Address, Bytecode, Comparison, Function, Instruction, Register }
import ./errors { BuildError, Mistake }
import ./heap { Heap }
import ./host { Declarations }
import ./script { Block, Expr, Script, Statement }
import ./shapes { first_repeat }
import ./value { Word }

type Compiler {
  host: read Declarations,
  counts_steps: Bool,
  code: Bytecode = Bytecode {},
  heap: Heap,
  within: Text = "the script",

  // The locals have the lowest registers, and temporary values go above them.
  locals: Map<Text, Register> = Map(),
  free: Register = 0,
  registers: u32 = 0,
}
  claim if @counts_steps { @code.counts_every_step() }
  claim every method {
    @counts_steps == old @counts_steps
      and every at: Int { not (old @code).counts_at(at) or @code.counts_at(at) }
  }

// Returns the code, and a heap that holds its constants.
internal fn compile(
  script: Script,
  host: Declarations,
  max_nesting: Size,
  counts_steps: Bool = false,
) -> (Bytecode, Heap) {
  claim if succeeds and counts_steps { result.0.counts_every_step() }

  // The compiler recurses for each level, so this has to come first.
  for definition in script.definitions {
    if not definition.body.nests_within(max_nesting) {
      fail BuildError { mistake: :nested_too_deep, name: definition.name, within: definition.name }
    }
  }

  var compiler = Compiler { host, counts_steps, heap: Heap(host.shapes) }
  for definition in script.definitions { compiler.declare(definition.name, definition.parameters) }
  for number, definition in script.definitions { compiler.function(number, definition.body) }
  (compiler.code, compiler.heap)
}

fn Compiler.error(self, mistake: Mistake, name: Str) -> BuildError {
  BuildError { mistake, name, within: @within }
}

fn Compiler.declare(edit self, name: Str, parameters: [Text]) {
  if @code.function_numbers.has(name) { fail @error(:duplicate, name) }
  @code.function_numbers[name] = u32(@code.functions.size)
  @code.functions.push(Function { name, parameters })
}

fn Compiler.function(edit self, number: Size, body: Block) {
  @within = @code.functions[number].name
  @code.functions[number].entry = @here()
  @locals.clear()
  @free = 0
  @registers = 0
  for parameter in copy @code.functions[number].parameters {
    @add_local(parameter)
    _ = @claim_register()
  }

  @block(body)
  @statement(:return(:nil))
  @code.functions[number].registers = @registers
}

fn Compiler.block(edit self, block: Block) {
  for statement in block.statements { @statement(statement) }
  for statement in block.statements {
    if statement is :let(name, _) { _ = @locals.swap_remove(name) }
  }

  @free = u32(@locals.size)
}

fn Compiler.statement(edit self, statement: Statement) {
  match statement {
    :let(name, value) => {
      _ = @temporary(value)
      @add_local(name)
    }
    :set(name, value) => @evaluate(value, to: @local(name))
    :set_item(list, index, value) =>
      @emit(:set_item(@operand(list), @operand(index), @operand(value)))
    :set_field(record, name, value) =>
      @emit(:set_field(@operand(record), @heap.shapes.add_name(name), @operand(value)))
    :push(list, value) => @emit(:push(@operand(list), @operand(value)))
    :run(value) => _ = @operand(value)
    :return(value) => @emit(:return(@operand(value)))
    :if(condition, then, otherwise) => {
      to_otherwise = @branch(condition, when: false)
      @block(then)
      to_end: List<Address> = if otherwise.statements.is_empty() {
        []
      } else {
        [@emit_jump(:jump(0))]
      }

      @aim(to_otherwise, @here())
      @block(otherwise)
      @aim(to_end, @here())
    }
    :while(condition, body) => {
      // The test comes last, so that each pass takes one jump.
      to_test = @emit_jump(:jump(0))
      top = @here()
      @count_step()
      @block(body)
      @aim([to_test], @here())
      @aim(@branch(condition, when: true), top)
    }
  }

  @free = u32(@locals.size)
}

// Only the last instruction on each path writes to `to`, so the expression may read that register.
fn Compiler.evaluate(edit self, expr: Expr, to: Register) {
  first = @free
  match expr {
    :nil => @load(to, :nil)
    :bool(truth) => @load(to, :bool(truth))
    :int(n) => @load(to, :int(n))
    :float(x) => @load(to, :float(x))
    :text(text) => @load(to, @heap.new_text(text))
    :function(name) => @load(to, :function(@function_number(name)))
    :local(name) => @move(to, @local(name))
    // allow(may-not-terminate): each level goes into a smaller part of the host's own expression.
    :add(a, :int(n)) if i32.of(n) is some(small) => @emit(:add_int(to, @operand(a), small))
    :add(a, b) => @emit(:add(to, @operand(a), @operand(b)))
    :subtract(a, b) => @emit(:subtract(to, @operand(a), @operand(b)))
    :multiply(a, b) => @emit(:multiply(to, @operand(a), @operand(b)))
    :divide(a, b) => @emit(:divide(to, @operand(a), @operand(b)))
    :remainder(a, b) => @emit(:remainder(to, @operand(a), @operand(b)))
    :less(_, _) | :at_most(_, _) | :equal(_, _) | :not(_) | :and(_, _) | :or(_, _) => {
      to_false = @branch(expr, when: false)
      @load(to, :bool(true))
      to_end = @emit_jump(:jump(0))
      @aim(to_false, @here())
      @load(to, :bool(false))
      @aim([to_end], @here())
    }
    :call(name, args) => {
      function = @function_number(name)
      if args.size != @code.functions[function].parameters.size {
        fail @error(:wrong_argument_count, name)
      }

      @emit_with_row(expr, :call(first, function), to)
    }
    :call_value(callee, args) => {
      function = @operand(callee)
      @emit_with_row(expr, :call_value(@free, function, u32(args.size)), to)
    }
    :join(_, _) => @emit_with_row(expr, :join(first), to)
    :list(items) => @emit_with_row(expr, :new_list(first, u32(items.size)), to)
    :item(list, index) => @emit(:get_item(to, @operand(list), @operand(index)))
    :size(list) => @emit(:size(to, @operand(list)))
    :record(fields) => @emit_with_row(expr, :new_record(first, @add_placement(fields)), to)
    :field(record, name) => @emit(:get_field(to, @operand(record), @heap.shapes.add_name(name)))
    :host(name, args) => @emit_with_row(expr, :ask(first, @host_function(name, args.size)), to)
  }

  @free = first
}

// Notes where a new record's fields go, and returns that placement's number.
fn Compiler.add_placement(edit self, fields: [(Text, Expr)]) -> u32 {
  names = fields.map(((name, _)) => name)
  if first_repeat(names) is some(name) { fail @error(:duplicate, name) }
  @code.placements.push(@heap.shapes.add_shape(names))
  u32(@code.placements.size - 1)
}

// Puts an expression's operands in a row of registers, and emits the instruction that takes them,
// which leaves its result where the row starts. It's given the whole expression, since a list of a
// join's or a record's operands would be a copy of all that's inside them. It's inline so that
// it adds no frame to the native stack for each level of nesting.
inline fn Compiler.emit_with_row(edit self, expr: Expr, instruction: Instruction, to: Register) {
  proved require instruction.target() is none

  first = @free
  match expr {
    :call(_, operands) | :call_value(_, operands) | :host(_, operands) | :list(operands) => {
      for operand in operands { _ = @temporary(operand) }
    }
    :record(fields) => for (_, value) in fields { _ = @temporary(value) }
    :join(a, b) => _ = (@temporary(a), @temporary(b))
    else => panic("no other expression has its operands in a row")
  }

  @emit(instruction)

  // Even with no operands, the result needs a register.
  if @free == first { _ = @claim_register() }
  @move(to, first)
}

// A check-in's answer goes in the first free register. The collector reads all of those below it,
// so they must have been written by now.
fn Compiler.count_step(edit self) {
  if not @counts_steps { return }
  @code.instructions.push(:count_step(@free))
  @registers = max(@registers, @free + 1)
}

// Emits code that jumps if the condition's value is `when`. Returns the jumps, to be aimed later.
fn Compiler.branch(edit self, condition: Expr, when: Bool) -> List<Address> {
  first = @free
  jumps = match condition {
    :less(a, b) => @compare(:less, a, b, when)
    :at_most(a, b) => @compare(:at_most, a, b, when)
    :equal(a, b) => @compare(:equal, a, b, when)
    :not(inner) => @branch(inner, not when)
    :and(a, b) => @short_circuit(a, b, settled_by: false, when)
    :or(a, b) => @short_circuit(a, b, settled_by: true, when)
    else => [@emit_jump(:jump_if(when, @operand(condition), 0))]
  }

  @free = first
  jumps
}

fn Compiler.compare(
  edit self,
  comparison: Comparison,
  a: Expr,
  b: Expr,
  when: Bool,
) -> List<Address> {
  [@emit_jump(:jump_if_compare(when, comparison, @operand(a), @operand(b), 0))]
}

fn Compiler.short_circuit(
  edit self,
  a: Expr,
  b: Expr,
  settled_by: Bool,
  when: Bool,
) -> List<Address> {
  settled = @branch(a, when: settled_by)
  jumps = @branch(b, when)
  if when == settled_by { return settled + jumps }
  @aim(settled, @here())
  jumps
}

// Returns a register that has the expression's value. A local needs no copy, since no expression
// can assign to it.
fn Compiler.operand(edit self, expr: Expr) -> Register {
  if expr is :local(name) { @local(name) } else { @temporary(expr) }
}

fn Compiler.temporary(edit self, expr: Expr) -> Register {
  @evaluate(expr, to: @free)
  @claim_register()
}

fn Compiler.claim_register(edit self) -> Register {
  @free += 1
  @registers = max(@registers, @free)
  @free - 1
}

fn Compiler.add_local(edit self, name: Str) {
  if @locals.has(name) { fail @error(:duplicate, name) }
  @locals[name] = u32(@locals.size)
}

fn Compiler.local(self, name: Str) -> Register {
  @locals.get(name) else fail @error(:unknown_local, name)
}

fn Compiler.function_number(self, name: Str) -> u32 {
  @code.function_numbers.get(name) else fail @error(:unknown_function, name)
}

fn Compiler.host_function(self, name: Str, count: Size) -> u32 {
  if @host.family_numbers.get((name, count)) is some(number) { return number }
  is_declared = @host.signatures.any(signature => signature.name == name)
  fail @error(if is_declared { :wrong_argument_count } else { :unknown_host_function }, name)
}

fn Compiler.load(edit self, to: Register, constant: Word) {
  @emit(:load(to, u32(@code.constants.size)))
  @code.constants.push(constant)
}

fn Compiler.move(edit self, to: Register, from: Register) {
  if to != from { @emit(:move(to, from)) }
}

fn Compiler.here(self) -> Address { u32(@code.instructions.size) }

fn Compiler.emit(edit self, instruction: Instruction) {
  // Only `aim` gives a jump its real target.
  proved require instruction.target() is none | some(0)

  if instruction.is_call() { @count_step() }
  @code.instructions.push(instruction)
}

fn Compiler.emit_jump(edit self, jump: Instruction) -> Address {
  proved require jump.target() == 0

  @emit(jump)
  @here() - 1
}

fn Compiler.aim(edit self, jumps: [Address], target: Address) {
  proved require if @counts_steps { target == @code.instructions.size or @code.counts_at(target) }

  for at in jumps {
    @code.instructions[at] = match @code.instructions[at] {
      :jump(_) => :jump(target)
      :jump_if(when, condition, _) => :jump_if(when, condition, target)
      :jump_if_compare(when, comparison, a, b, _) =>
        :jump_if_compare(when, comparison, a, b, target)
      else => panic("only jumps are aimed")
    }
  }
}
