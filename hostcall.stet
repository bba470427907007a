// A bytecode machine for a host to embed.

pub module

import ./bytecode { Bytecode }
import ./compile { compile }
import ./errors
import ./interpreter { Thread }
import ./number
import ./script
import ./value { Word }

pub type Script = script.Script
pub type Block = script.Block
pub type Expr = script.Expr

pub type Value = value.Value
pub type Kind = value.Kind

pub type BuildError = errors.BuildError
pub type Mistake = errors.Mistake
pub type Misuse = errors.Misuse
pub type Misfit = errors.Misfit
pub type Reason = errors.Reason
pub type Fault = errors.Fault
pub type Problem = errors.Problem
pub type Need = errors.Need

// How far a call of a script has got.
pub type Step = done(Value) | failed(Fault)

pub unique type Machine { code: Bytecode, thread: Thread }

// A call fails with `too_deep` once `max_call_depth` script calls are under way, so that a runaway
// recursion doesn't take all of the host's memory.
pub fn Machine.new(source: Script, max_call_depth: Size = 1_000_000) -> Machine
    fails errors.BuildError {
  Machine { code: compile(source), thread: Thread(max_call_depth) }
}

// Calls a script function by its name.
pub fn Machine.call(edit self, name: Str, args: [Value]) -> Step
    fails errors.Misfit | errors.Misuse {
  function = @code.function_numbers.get(name) else fail Misuse.unknown_function(name)
  parameters = @code.functions[function].parameters
  if args.size != parameters.size { fail Misuse.wrong_argument_count(parameters.size, args.size) }
  edit registers = @thread.arguments(args.size)
  for i, arg in args { registers[i] = to_word(arg, parameters[i]) }
  @thread.enter(@code, function) catch fault { return :failed(fault) }
  word = @thread.run(@code) catch fault { return :failed(fault) }
  :done(to_value(word))
}

fn to_word(given: Value, path: Str) -> Word {
  match given {
    :nil => :nil
    :bool(truth) => :bool(truth)
    else => number.to_word(given) else fail Misfit { path, reason: :inexact(given, "i64") }
  }
}

fn to_value(word: Word) -> Value {
  match word {
    :nil => :nil
    :bool(truth) => :bool(truth)
    :int(n) => :i64(n)
    :float(x) => :f64(x)
  }
}
