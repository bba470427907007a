// The instructions of a register machine.
//
// A register is a position on the stack, counted from the running function's base. A call puts its
// arguments in a row from the register `first`, above all that's live. That becomes the callee's
// base, and the result is left there, so a call copies nothing.
import ./shapes { FieldName, Placement }
import ./value { Word }

internal type Register = u32
internal type Address = u32
internal type Comparison = less | at_most | equal

internal type Instruction =
  | finish
  | load(to: Register, constant: u32)
  | move(to: Register, from: Register)
  | add(to: Register, a: Register, b: Register)
  | add_int(to: Register, a: Register, n: i32)
  | subtract(to: Register, a: Register, b: Register)
  | multiply(to: Register, a: Register, b: Register)
  | divide(to: Register, a: Register, b: Register)
  | remainder(to: Register, a: Register, b: Register)
  | jump(target: Address)
  | jump_if(when: Bool, condition: Register, target: Address)
  | jump_if_compare(when: Bool, comparison: Comparison, a: Register, b: Register, target: Address)
  | call(first: Register, function: u32)
  | call_value(first: Register, function: Register, count: u32)
  | join(first: Register)
  | new_list(first: Register, count: u32)
  | new_record(first: Register, placement: u32)
  | push(list: Register, from: Register)
  | size(to: Register, list: Register)
  | get_item(to: Register, list: Register, index: Register)
  | set_item(list: Register, index: Register, from: Register)
  | get_field(to: Register, record: Register, name: FieldName)
  | set_field(record: Register, name: FieldName, from: Register)
  | ask(first: Register, family: u32)
  | return(from: Register)

  // Only a machine with check-ins has these. If one is due, it's like an `ask` with no arguments.
  | count_step(first: Register)

internal fn Instruction.is_call(self) -> Bool {
  self is :call(_, _) | :call_value(_, _, _) | :ask(_, _)
}

// A call from the host returns to this address, which holds `finish`.
internal const host_address: Address = 0

internal data Function {
  name: Text,
  parameters: List<Text>,
  entry: Address = 0,
  registers: u32 = 0,
}

internal data Bytecode {
  instructions: List<Instruction> = [:finish],
  constants: List<Word> = [],
  placements: List<Placement> = [],
  functions: List<Function> = [],
  function_numbers: Map<Text, u32> = Map(),
}

// Returns the function that an instruction belongs to.
internal fn Bytecode.function_at(self, address: Address) -> read Function {
  @functions[@functions.partition_point(function => function.entry <= address) - 1]
}

// Whether there's no way to make a call or go around a loop without counting a step. A jump that
// hasn't been aimed yet goes to `host_address`.
internal spec fn Bytecode.counts_every_step(self) -> Bool {
  (every function in @functions { @skips_no_count(function.entry) })
    and every at, instruction in @instructions {
      if instruction.target() is some(target) {
        @skips_no_count(target) and (target > at or target == host_address or @counts_at(target))
      } else {
        not instruction.starts_a_function() or @counts_at(at - 1)
      }
    }
}

internal spec fn Bytecode.counts_at(self, at: Int) -> Bool {
  0 <= at < @instructions.size and @instructions[at] is :count_step(_)
}

// Going straight to a call would skip the count that's before it.
spec fn Bytecode.skips_no_count(self, target: Address) -> Bool {
  target == @instructions.size
    or (target < @instructions.size and not @instructions[target].starts_a_function())
}

// A host's function counts as a script's does, since it may call a script in its turn.
spec fn Instruction.starts_a_function(self) -> Bool {
  self is :call(_, _) | :call_value(_, _, _) | :ask(_, _)
}

internal spec fn Instruction.target(self) -> Address? {
  if self is :jump(to) | :jump_if(_, _, to) | :jump_if_compare(_, _, _, _, to) { to } else { none }
}
