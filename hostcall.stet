// A bytecode machine that hands typed requests to its host.
//
// The machine never calls the host. When a script needs it, the machine returns a request whose
// arguments are already checked and converted. The host may call other script functions, and then
// answers.

pub module

import ./boundary { Boundary }
import ./bytecode { Bytecode }
import ./compile { compile }
import ./errors
import ./handles { Handles, Span }
import ./host { Declarations }
import ./interpreter { Frame, Thread }
import ./script
import ./value

pub type Host<Tag: Plain> = host.Host<Tag>
pub type Type = value.Type

pub type Script = script.Script
pub type Block = script.Block
pub type Expr = script.Expr

pub type Value = value.Value
pub type Kind = value.Kind
pub type Scope = handles.Scope

pub type BuildError = errors.BuildError
pub type Mistake = errors.Mistake
pub type Misuse = errors.Misuse
pub type Misfit = errors.Misfit
pub type Reason = errors.Reason
pub type Fault = errors.Fault
pub type Problem = errors.Problem
pub type Need = errors.Need

// How far the host's innermost call of a script has got. After `done` or `failed`, that call is
// over, and any requests from outer calls are still waiting.
pub type Step<Tag: Plain> = done(Value) | request(Request<Tag>) | failed(Fault)

// A script's call of the host function that was declared with `tag`. It has a scope of its own,
// which closes when it's answered.
pub type Request<Tag: Plain> { pub readonly tag: Tag, scope: Scope, args: Span }
Request is Equal

// A request that hasn't been answered, and where its script carries on.
type Waiting { scope: Scope, signature: u32, caller: Frame }

pub unique type Machine<Tag: Plain> {
  code: Bytecode,
  declarations: Declarations,
  tags: List<Tag>,
  thread: Thread,
  boundary: Boundary,
  waiting: List<Waiting> = [],
}

// A call fails with `too_deep` once `max_call_depth` script calls are under way, so that a runaway
// recursion doesn't take all of the host's memory.
pub fn Machine.new(
  offered: Host<Tag>,
  source: Script,
  max_call_depth: Size = 1_000_000,
) -> Machine<Tag> fails BuildError uses Random {
  // Each machine counts generations from its own random start, so it refuses another's requests.
  first_generation = Random.below(1 << 62)
  Machine {
    code: compile(source, offered.declarations),
    declarations: offered.declarations,
    tags: offered.tags,
    thread: Thread(max_call_depth),
    boundary: Boundary { handles: Handles(first_generation) },
  }
}

// Calls a script function by its name, and runs it until it ends or needs the host.
pub fn Machine.call(edit self, name: Str, args: [Value]) -> Step<Tag> fails Misfit | Misuse {
  function = @code.function_numbers.get(name) else fail Misuse.unknown_function(name)
  parameters = @code.functions[function].parameters
  if args.size != parameters.size { fail Misuse.wrong_argument_count(parameters.size, args.size) }
  edit registers = @thread.arguments(args.size)
  for i, arg in args {
    registers[i] = @boundary.to_word(arg) catch Misfit(misfit) { fail misfit.inside(parameters[i]) }
  }

  @thread.enter(@code, function) catch fault { return :failed(fault) }
  @advance()
}

// Returns a waiting request's arguments, each as the case of Value that its declared type names.
pub fn Machine.args(self, request: Request<Tag>) -> [Value] fails Misuse {
  from self

  if not @boundary.handles.is_open(request.scope) { fail :already_answered }
  @boundary.handles.cells_in(request.args)
}

// Gives the innermost request its result, and runs its script until it ends or needs the host
// again. If the result is refused, the request is still waiting.
pub fn Machine.answer(edit self, request: Request<Tag>, given: Value) -> Step<Tag>
    fails Misfit | Misuse {
  waiting = @innermost(request)
  declared = @declarations.signatures[waiting.signature].result
  word = @boundary.to_declared_word(given, declared) catch Misfit(misfit) {
    fail misfit.inside("result")
  }

  @end_request(waiting)
  @thread.resume(waiting.caller, word)
  @advance()
}

// Ends the innermost request's call of a script, without a result. Returns its `failed` step.
pub fn Machine.reject(edit self, request: Request<Tag>, why: Str) -> Step<Tag> fails Misuse {
  waiting = @innermost(request)
  @end_request(waiting)
  name = @declarations.signatures[waiting.signature].name
  :failed(@thread.abandon_request(@code, waiting.caller, :rejected(name, why)))
}

inline fn Machine.innermost(self, request: Request<Tag>) -> Waiting fails Misuse {
  if @waiting.last() is some(last) and last.scope == request.scope { return last }
  fail if @boundary.handles.is_open(request.scope) { :not_innermost } else { :already_answered }
}

inline fn Machine.end_request(edit self, waiting: Waiting) {
  @boundary.handles.close(waiting.scope)
  _ = @waiting.pop()
}

inline fn Machine.advance(edit self) -> Step<Tag> {
  match @thread.run(@code) catch fault { return :failed(fault) } {
    :finished(word) => :done(@boundary.to_value(word))
    :asks(number, caller) => {
      signature = @declarations.signatures[number]
      words = @thread.asked_with(signature.parameters.size)
      scope = @boundary.handles.open()
      args = @boundary.convert_arguments(words, signature) catch misfit {
        @boundary.handles.close(scope)
        return :failed(@thread.abandon_request(@code, caller, :refused(signature.name, misfit)))
      }

      @waiting.push(Waiting { scope, signature: number, caller })
      :request(Request { tag: @tags[number], scope, args })
    }
  }
}
