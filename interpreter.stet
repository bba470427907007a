// Runs bytecode. Script calls use the thread's own stacks and never the native one, so a script
// can stop at any depth and be resumed later.
import ./arithmetic
import ./bytecode { Address, Bytecode, Function, Register, host_address }
import ./errors { Fault, Problem }
import ./handles { Handles }
import ./heap { Heap }
import ./steps { StepCounter, has_come_due, is_short_of_due }
import ./value { Word }

// Where to carry on once a call returns.
internal data Frame { next: Address, base: u32 }

// The stacks only grow, and what's above the part in use is left over from earlier calls.
internal type Thread {
  stack: List<Word> = [],
  frames: List<Frame> = [],
  depth: Size = 0,
  next: Address = host_address,
  base: u32 = 0,
  max_depth: Size,

  // This is none if check-ins are off.
  internal readonly counter: StepCounter?,
}

// Why a thread stopped. While it asks, its base is at the arguments, as in any other call.
internal type Stop =
  | finished(Word)
  | asks(family: u32, caller: Frame)
  | checks_in(signature: u32, caller: Frame)

// Starts with room for some calls and registers.
internal fn Thread.new(
  max_depth: Size,
  calls: Size,
  registers: Size,
  counter: StepCounter?,
) -> Thread {
  Thread {
    stack: List.filled(registers, Word.nil),
    frames: List.filled(min(calls, max_depth), Frame { next: host_address, base: 0 }),
    max_depth,
    counter,
  }
}

// Returns the registers where the host's next call gets its arguments.
internal fn Thread.arguments(edit self, count: Size) -> edit [Word] {
  @stack.grow_to(@base + count, :nil)
  @stack[@base..@base + count]
}

// Starts a call from the host, whose arguments are in place.
internal inline fn Thread.enter(edit self, code: Bytecode, number: u32) fails Fault {
  function = code.functions[number]
  @make_room(Int(@base) + function.registers) catch problem {
    fail Fault { problem, function: function.name }
  }

  @frames[@depth] = Frame { next: host_address, base: @base }
  @depth += 1
  @next = function.entry
}

// Runs the host's innermost call until it ends or asks. If it fails, that call has been unwound.
internal inline fn Thread.run(edit self, code: Bytecode, edit heap: Heap, handles: Handles) -> Stop
    fails Fault {
  claim heap.registry.preserves_reports_and_held_objects(old heap.registry, handles)
    and heap.preserves_held_texts(old heap, handles)
  claim if succeeds and result is :checks_in(_, _) {
    has_come_due(@counter, old @counter)
  } else {
    is_short_of_due(@counter, old @counter)
  }

  loop {
    {
      @execute(code, edit heap)
      match code.instructions[@next] {
        :finish => return :finished(@stack[@base])
        :ask(first, family) => return :asks(family, @suspend(first))
        :count_step(first) => return :checks_in(@step_counter().check_in_signature, @suspend(first))
        else => @step_with_memory(code, edit heap, handles)
      }
    } catch problem {
      fail @abandon(code, problem)
    }
  }
}

// Moves the base up to a request's arguments, and returns where to carry on once it's answered.
inline fn Thread.suspend(edit self, first: Register) -> Frame {
  caller = Frame { next: @next + 1, base: @base }
  @base += first
  caller
}

// Runs an instruction that may allocate. For a call it only makes room, and the inner loop tries
// again.
fn Thread.step_with_memory(edit self, code: Bytecode, edit heap: Heap, handles: Handles)
    fails Problem {
  claim heap.registry.preserves_reports_and_held_objects(old heap.registry, handles)
    and heap.preserves_held_texts(old heap, handles)

  base = Int(@base)
  match code.instructions[@next] {
    :call(first, number) => return @make_room(base + first + code.functions[number].registers)
    :call_value(first, from, count) => {
      return @make_room(base + first + callee(code, @stack[base + from], count).registers)
    }
    :join(first) => {
      operands = @operands(first, 2, code, edit heap, handles)
      @stack[base + first] = heap.join(text_place(operands[0]), text_place(operands[1]))
    }
    :new_list(first, count) => {
      items = @operands(first, count, code, edit heap, handles)
      @stack[base + first] = heap.new_list(items)
    }
    :new_record(first, number) => {
      placement = code.placements[number]
      fields = @operands(first, placement.positions.size, code, edit heap, handles)
      @stack[base + first] = heap.new_record(placement, fields)
    }
    :push(list, from) => heap.push(list_place(@stack[base + list]), @stack[base + from])

    // The inner loop only leaves these when the field is missing, since the problem owns its name.
    :get_field(_, _, name) | :set_field(_, name, _) => fail :no_field(heap.shapes.name(name))
    else => panic("the inner loop runs every other instruction")
  }

  @next += 1
}

// Returns the operands of an instruction that makes a node, and collects first if it's time to.
// Nothing above them on the stack is live.
inline fn Thread.operands(
  self,
  first: Register,
  count: Size,
  code: Bytecode,
  edit heap: Heap,
  handles: Handles,
) -> [Word] {
  from self

  start = Int(@base) + first
  if heap.needs_collecting() {
    heap.collect(@stack[..start + count], code.constants, handles)
  }

  @stack[start..start + count]
}

// Returns the registers of the calls that are waiting for the host.
internal fn Thread.waiting_registers(self) -> [Word] { @stack[..@base] }

// Returns the arguments that the script has just asked with.
internal inline fn Thread.asked_with(self, count: Size) -> [Word] { @stack[@base..@base + count] }

// Returns from a request, as a script function would from a call.
internal inline fn Thread.resume(edit self, caller: Frame, answer: Word) {
  @stack[@base] = answer
  (@next, @base) = (caller.next, caller.base)
}

internal fn Thread.note_rejection(edit self, signature: u32) {
  if edit @counter is some(counter) { counter.note_rejection(signature) }
}

// Returns the counter, for a `count_step` instruction.
fn Thread.step_counter(self) -> edit StepCounter {
  @counter else panic("only a machine with check-ins has code that counts steps")
}

internal fn Thread.abandon_request(
  edit self,
  code: Bytecode,
  caller: Frame,
  take problem: Problem,
) -> Fault {
  @next = caller.next - 1
  @abandon(code, problem)
}

// Unwinds the host's innermost call.
fn Thread.abandon(edit self, code: Bytecode, take problem: Problem) -> Fault {
  loop {
    @depth -= 1
    if @frames[@depth].next == host_address { break }
  }

  @base = @frames[@depth].base
  Fault { problem, function: code.function_at(@next).name }
}

// Makes room for one more call.
inline fn Thread.make_room(edit self, stack_size: Int) fails Problem {
  if @depth >= @max_depth { fail :too_deep }
  if @depth == @frames.size { @frames.push(Frame { next: host_address, base: 0 }) }
  @stack.grow_to(stack_size, :nil)
}

// The inner loop. It stops at an instruction that needs memory or the host, and leaves that to
// `run`.
fn Thread.execute(edit self, code: Bytecode, edit heap: Heap) fails Problem {
  claim never allocates
  claim every place: u32 { heap.preserves_text(old heap, place) }
  claim if succeeds and code.instructions.get(@next) is some(:count_step(_)) {
    has_come_due(@counter, old @counter)
  } else {
    is_short_of_due(@counter, old @counter)
  }

  instructions = code.instructions[..]
  constants = code.constants[..]
  edit stack = @stack[..]
  edit frames = @frames[..]
  var at = Int(@next), base = Int(@base), depth = @depth
  {
    loop {
      match instructions[at] {
        :finish | :ask(_, _) | :join(_) | :new_list(_, _) | :new_record(_, _) | :push(_, _) => break
        :load(to, constant) => stack[base + to] = constants[constant]
        :move(to, from) => stack[base + to] = stack[base + from]
        :add(to, a, b) => stack[base + to] = arithmetic.add(stack[base + a], stack[base + b])
        :add_int(to, a, n) => stack[base + to] = arithmetic.add(stack[base + a], :int(n))
        :subtract(to, a, b) =>
          stack[base + to] = arithmetic.subtract(stack[base + a], stack[base + b])
        :multiply(to, a, b) =>
          stack[base + to] = arithmetic.multiply(stack[base + a], stack[base + b])
        :divide(to, a, b) => stack[base + to] = arithmetic.divide(stack[base + a], stack[base + b])
        :remainder(to, a, b) =>
          stack[base + to] = arithmetic.remainder(stack[base + a], stack[base + b])
        :size(to, list) => stack[base + to] = :int(heap.words(list_place(stack[base + list])).size)
        :get_item(to, list, index) => {
          items = heap.words(list_place(stack[base + list]))
          stack[base + to] = items[position(stack[base + index], items.size)]
        }
        :set_item(list, index, from) => {
          edit items = heap.words(list_place(stack[base + list]))
          items[position(stack[base + index], items.size)] = stack[base + from]
        }
        :get_field(to, record, name) => {
          place = record_place(stack[base + record])
          field = heap.shapes.position(heap.shape(place), name) else break
          stack[base + to] = heap.words(place)[field]
        }
        :set_field(record, name, from) => {
          place = record_place(stack[base + record])
          field = heap.shapes.position(heap.shape(place), name) else break
          heap.words(place)[field] = stack[base + from]
        }
        :jump(target) => {
          at = target
          continue
        }
        :jump_if(when, condition, target) => if truth(stack[base + condition]) == when {
          at = target
          continue
        }
        :jump_if_compare(when, comparison, a, b, target) => {
          if arithmetic.compare(comparison, stack[base + a], stack[base + b], heap) == when {
            at = target
            continue
          }
        }

        // One arm for both would look at the instruction twice, which slows every call.
        :call(first, number) => {
          function = code.functions[number]
          if not start_call(function, first, stack, edit frames, edit depth, edit base, edit at) {
            break
          }

          continue
        }
        :call_value(first, from, count) => {
          function = callee(code, stack[base + from], count)
          if not start_call(function, first, stack, edit frames, edit depth, edit base, edit at) {
            break
          }

          continue
        }
        :return(from) => {
          stack[base] = stack[base + from]
          depth -= 1
          at = frames[depth].next
          base = frames[depth].base
          continue
        }
        :count_step(_) => if @step_counter().count() { break }
      }

      at += 1
    }
  } catch problem {
    (@next, @depth) = (u32(at), depth)
    fail problem
  }

  (@next, @base, @depth) = (u32(at), u32(base), depth)
}

// Goes from a script's call to the start of its function. Returns false, and changes nothing, if
// the stacks have to grow first.
inline fn start_call(
  function: Function,
  first: Register,
  stack: [Word],
  edit frames: [Frame],
  edit depth: Size,
  edit base: Int,
  edit at: Int,
) -> Bool {
  if depth >= frames.size or base + first + function.registers > stack.size { return false }
  frames[depth] = Frame { next: u32(at + 1), base: u32(base) }
  depth += 1
  base += first
  at = function.entry
  true
}

inline fn truth(word: Word) -> Bool {
  :bool(is_true) = word else fail Problem.wrong_kind(word.kind(), :bool)
  is_true
}

inline fn callee(code: Bytecode, word: Word, count: u32) -> read Function {
  :function(number) = word else fail Problem.wrong_kind(word.kind(), :function)
  function = code.functions[number]
  wanted = function.parameters.size
  if count != wanted { fail Problem.wrong_argument_count(wanted, count) }
  function
}

fn text_place(word: Word) -> u32 {
  :text(place) = word else fail Problem.wrong_kind(word.kind(), :text)
  place
}

inline fn list_place(word: Word) -> u32 {
  :list(place) = word else fail Problem.wrong_kind(word.kind(), :list)
  place
}

inline fn record_place(word: Word) -> u32 {
  :record(place) = word else fail Problem.wrong_kind(word.kind(), :record)
  place
}

inline fn position(index: Word, size: Size) -> Size {
  n = arithmetic.integer(index)
  if not 0 <= n < size { fail Problem.no_item(n, size) }
  n
}

// A register of the call that's about to start.
internal spec fn Thread.argument(self, at: Int) -> Word? {
  if 0 <= at < @stack.size - @base { @stack[@base + at] } else { none }
}
