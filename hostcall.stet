// A bytecode machine that hands typed requests to its host.
//
// The machine never calls the host. When a script needs it, the machine returns a request whose
// arguments are already checked and converted. The host may call other script functions, and then
// answers.
//
// This file has all of the machine's public calls. Those of a Host are in host.stet, and those of a
// Script are in script.stet.

pub module

part hostcall/check_ins, hostcall/requests, proofs/hostcall

import ./boundary { Boundary, stands_for }
import ./bytecode { Bytecode }
import ./compile { compile }
import ./copying { copy_value }
import ./errors
import ./fitting { fits, has_declared_kinds }
import ./handles { Handles, Span }
import ./heap { Heap }
import ./host { Declarations, Form }
import ./interpreter { Frame, Thread }
import ./overloads { Call, Chooser }
import ./registry { Entry, Identity }
import ./script
import ./steps {
  Interval, StepCounter, has_come_due, is_due_at_once, is_short_of_due, is_within_an_interval,
}
import ./value { Word }

pub type Host<Tag: Plain> = host.Host<Tag>
pub type Type = value.Type

pub type Script = script.Script
pub type Block = script.Block
pub type Expr = script.Expr

pub type Value = value.Value
pub type Kind = value.Kind
pub type Handle = handles.Handle
pub type Scope = handles.Scope

pub type BuildError = errors.BuildError
pub type Mistake = errors.Mistake
pub type Misuse = errors.Misuse
pub type Misfit = errors.Misfit
pub type Reason = errors.Reason
pub type Fault = errors.Fault
pub type Problem = errors.Problem
pub type Need = errors.Need

// A machine starts with room for this many nested crossings, of this many values each, so that even
// its first crossing allocates nothing. These aren't limits: past them its stacks grow, and stay
// grown.
const reserved_depth = 64
const reserved_width = 16

// How far the host's innermost call of a script has got. After `done` or `failed`, that call is
// over, and any requests from outer calls are still waiting.
pub type Step<Tag: Plain> = done(Value) | request(Request<Tag>) | failed(Fault)

// A script's call of the host function that was declared with `tag`, or a check-in. It has a scope
// of its own, which closes when it's answered.
pub type Request<Tag: Plain> { pub readonly tag: Tag, scope: Scope, args: Span }
Request is Equal

// Asks for a request with `tag` just before every `interval`th step that a machine's scripts take,
// and before the next step after one is rejected. A step is a pass of a loop, or a script's call of
// a function, whether a script's or the host's.
pub data CheckIns<Tag: Plain> { tag: Tag, interval: Int }

// A report that an object was freed without having been revoked.
pub data Dropped { class: Text, id: u64 }

// A compiled script, with its values and the requests that are waiting for the host.
pub unique type Machine<Tag: Plain> {
  code: Bytecode,
  declarations: Declarations,
  tags: List<Tag>,
  thread: Thread,
  boundary: Boundary,
  chooser: Chooser,
  waiting: List<Waiting> = [],
  max_host_depth: Size,

  // The parts of the list or record that the host is making.
  scratch: List<Word> = [],
}
  // What the host declared never changes.
  claim every pub method {
    identical(@declarations, old @declarations) and identical(@tags, old @tags)
  }

  // Requests nest, and each has a tag so that it can be given again. They're limited because a host
  // may take some of its own stack for each.
  claim are_nested(@waiting, @boundary.handles) and @waiting.size <= @max_host_depth
  claim every request in @waiting { request.signature < @tags.size }
  claim every pub method except [call, call_held, answer, reject] { @waiting == old @waiting }

  // No call brings back a handle, a scope or a request that has ended, or points a handle
  // elsewhere.
  claim every pub method {
    @boundary.handles.preserves_or_expires_handles(old @boundary.handles)
  }

  // Only these calls end a handle, and each of them claims which.
  claim every pub method except [answer, reject, close_scope, close_scope_except, release] {
    @boundary.handles.preserves_all_handles(old @boundary.handles)
  }

  // A text that's held never changes, whatever is joined to it.
  claim every pub method { @preserves_held_texts(old self) }

  // Only `revoke` changes a held object, so nothing else brings one back either. Its report is owed
  // from a `wrap` until it's taken or revoked, so none is lost or given twice.
  claim every pub method except [revoke] { @preserves_held_objects(old self) }
  claim every pub method except [wrap, revoke, take_dropped] {
    @boundary.heap.registry.owes_same(old @boundary.heap.registry, except: none)
  }

  // With check-ins on, every step is counted. There's one count, which only moves while a script
  // runs, and the host never waits for more than an interval's steps.
  claim if @thread.counter is not none { @code.counts_every_step() }
  claim every pub method { is_within_an_interval(@thread.counter, old @thread.counter) }
  claim every pub method except [call, call_held, answer, reject] {
    identical(@thread.counter, old @thread.counter)
  }

// A call fails with `too_deep` once `max_call_depth` script calls are under way, so that a runaway
// recursion doesn't take all of the host's memory. It fails with `host_too_deep` once
// `max_host_depth` requests are waiting, so that one that goes through the host doesn't overflow
// the host's stack. Without `check_ins`, nothing stops a script that loops forever.
//
// A script whose expressions and blocks nest deeper than `max_nesting` is refused. Compiling takes
// some of the host's stack for each level, so with a higher limit, a script may overflow it.
pub fn Machine.new(
  offered: Host<Tag>,
  source: Script,
  max_call_depth: Size = 1_000_000,
  max_host_depth: Size = 1000,
  check_ins: CheckIns<Tag>? = none,
  max_nesting: Size = 500,
) -> Machine<Tag> fails BuildError uses Random {
  claim if succeeds {
    if check_ins is some(wanted) {
      result.thread.counter is some(made)
        and made.interval == wanted.interval
        and made.steps() == 0
        and identical(result.check_in_tag(), some(wanted.tag))
    } else {
      result.thread.counter is none
    }
  }

  var declared = offered
  counter = set_up_check_ins(edit declared, check_ins)

  // Each machine counts generations from its own random start, so it refuses another's handles,
  // scopes and requests.
  first_generation = Random.below(1 << 62)

  // The script is compiled against just what the host offered, which has no check-in.
  (code, heap) =
    compile(source, offered.declarations, max_nesting, counts_steps: counter is not none)
  largest_frame = code.functions.map(function => function.registers).max() else 0
  reserved_values = reserved_depth * reserved_width + largest_frame
  var machine = Machine {
    code,
    declarations: declared.declarations,
    tags: declared.tags,
    thread: Thread(max_call_depth, reserved_depth, reserved_values, counter),
    boundary: Boundary {
      handles: Handles(first_generation),
      heap,
      classes: offered.declarations.classes,
    },
    chooser: Chooser(offered.declarations),
    max_host_depth,
  }

  machine.waiting.reserve(reserved_depth)

  // The host may have a scope of its own around its calls.
  machine.boundary.handles.reserve(reserved_depth + 1, reserved_values)
  machine
}

// Calls a script function by its name, and runs it until it ends or needs the host.
pub fn Machine.call(edit self, name: Str, args: [Value]) -> Step<Tag> fails Misfit | Misuse {
  claim if succeeds { @waits_after(old @waiting, result) } else { @waiting == old @waiting }
  claim if fails or result is :failed(_) { @is_as(old self) }
  claim if succeeds {
    @checks_in_if_due(old self, result)
  } else {
    identical(@thread.counter, old @thread.counter)
  }

  @start(@function_number(name), args)
}

// Calls a script function that the host holds.
pub fn Machine.call_held(edit self, function: Handle, args: [Value]) -> Step<Tag>
    fails Misfit | Misuse {
  claim if succeeds { @waits_after(old @waiting, result) } else { @waiting == old @waiting }
  claim if fails or result is :failed(_) { @is_as(old self) }
  claim if succeeds {
    @checks_in_if_due(old self, result)
  } else {
    identical(@thread.counter, old @thread.counter)
  }

  word = @boundary.held(function)
  :function(number) = word else fail Misuse.wrong_handle(word.kind(), :function)
  @start(number, args)
}

// Returns a handle to a script function, to pass to a script or to call without a lookup.
pub fn Machine.function(edit self, name: Str) -> Handle fails Misuse {
  @boundary.handles.hold(:function(@function_number(name)))
}

// Returns the innermost waiting request, so that a host that has lost it can still end it.
pub fn Machine.innermost_request(self) -> Request<Tag>? {
  claim never allocates
  claim never panics
  claim if result is some(request) { @is_innermost(request) } else { @waiting.is_empty() }

  last = try @waiting.last()
  Request { tag: @tags[last.signature], scope: last.scope, args: last.args }
}

// Returns a waiting request's arguments, each as the case of Value that its declared type names.
pub fn Machine.args(self, request: Request<Tag>) -> [Value] fails Misuse {
  from self

  claim succeeds == @boundary.handles.is_open(request.scope)
  claim if succeeds { @boundary.handles.has_at(request.args, result) }

  if not @boundary.handles.is_open(request.scope) { fail :already_answered }
  @boundary.handles.cells_in(request.args)
}

// Gives the innermost request its result, and runs its script until it ends or needs the host
// again. If the result is refused, the request is still waiting.
pub fn Machine.answer(edit self, request: Request<Tag>, given: Value) -> Step<Tag>
    fails Misfit | Misuse {
  claim if succeeds {
    (old self).is_innermost(request)
      and @waits_after((old @waiting)[..old @waiting.size - 1], result)
  } else {
    @waiting == old @waiting
  }

  claim (fails Misuse.not_innermost or fails Misuse.already_answered)
    == not (old self).is_innermost(request)

  claim if succeeds { @has_closed(old self, request.scope) } else { @is_as(old self) }
  claim if succeeds {
    @checks_in_if_due(old self, result)
  } else {
    identical(@thread.counter, old @thread.counter)
  }

  // The script that asked is the one that carries on, and it gets the value that the host gave.
  claim before Thread.resume(_, caller, word) {
    (old @waiting).last() is some(last)
      and caller == last.caller
      and stands_for(given, word, old @boundary.handles)
  }

  // Each number in it, however deep, is of the kind that was declared for that function's result.
  claim before Thread.resume(_, _, word) {
    (old self).awaited_form() is some(form)
      and has_declared_kinds(word, form, old @declarations.layouts, old @boundary.heap)
  }

  // A value is accepted only if it fits that type, and always if it's already of that type.
  claim if (old @boundary).to_word(given) returns word {
    if (old self).is_innermost(request) and (old self).awaited_form() is some(form) {
      if succeeds {
        fits(word, form, old @declarations.layouts, old @boundary.heap)
      } else {
        not (old @boundary).suits(word, form, old @declarations.layouts, :share)
      }
    }
  }

  waiting = @innermost(request)
  declared = @declarations.signatures[waiting.signature].result
  word = @boundary.to_declared_word(given, declared, @declarations.layouts) catch Misfit(misfit) {
    fail misfit.inside("result")
  }

  @end_request(waiting)
  @thread.resume(waiting.caller, word)
  @advance()
}

// Ends the innermost request's call of a script, without a result. Returns its `failed` step.
pub fn Machine.reject(edit self, request: Request<Tag>, why: Str) -> Step<Tag> fails Misuse {
  claim succeeds == (old self).is_innermost(request)
  claim @waiting == if succeeds { (old @waiting)[..old @waiting.size - 1] } else { old @waiting }
  claim if succeeds { @has_closed(old self, request.scope) } else { @is_as(old self) }

  // After a check-in's rejection, no script starts a step without another.
  claim if succeeds and (old self).awaits_check_in() {
    is_due_at_once(@thread.counter, old @thread.counter)
  } else {
    identical(@thread.counter, old @thread.counter)
  }

  waiting = @innermost(request)
  @end_request(waiting)
  @thread.note_rejection(waiting.signature)
  name = @declarations.signatures[waiting.signature].name
  :failed(@thread.abandon_request(@code, waiting.caller, :rejected(name, why)))
}

// Opens a scope, which owns the handles that are made while it's the innermost one. A handle that's
// made with no scope open lasts as long as the machine.
pub fn Machine.open_scope(edit self) -> Scope { @boundary.handles.open() }

// Closes a scope and any that are open inside it, so that their handles expire.
pub fn Machine.close_scope(edit self, scope: Scope) fails Misuse {
  claim succeeds == (old self).can_close(scope)
  claim if succeeds { @has_closed(old self, scope) } else { @is_as(old self) }

  if not @boundary.handles.is_open(scope) { fail :closed_scope }
  if @waiting.last() is some(last) and last.scope.depth >= scope.depth { fail :request_waiting }
  @boundary.handles.close(scope)
}

// Closes a scope, and returns a new handle to one value, in the scope around it.
pub fn Machine.close_scope_except(edit self, scope: Scope, handle: Handle) -> Handle fails Misuse {
  claim succeeds == ((old self).can_close(scope) and (old self).value_of(handle) is not none)
  claim if succeeds { @has_closed(old self, scope) } else { @is_as(old self) }
  claim if succeeds { identical(@value_of(result), (old self).value_of(handle)) }

  word = @boundary.held(handle)
  @close_scope(scope)
  @boundary.handles.hold(word)
}

// Returns a new handle to the same value, which belongs to no scope and lasts until it's released.
pub fn Machine.keep(edit self, handle: Handle) -> Handle fails Misuse {
  claim succeeds == ((old self).value_of(handle) is not none)
  claim if succeeds {
    identical(@value_of(result), @value_of(handle))
      and every scope: Scope { not @boundary.handles.is_within(result, scope) }
  }

  @boundary.handles.keep(@boundary.held(handle))
}

// Makes one handle expire, so that its room can be used again. Any parts that it has last until
// their scope closes.
pub fn Machine.release(edit self, handle: Handle) fails Misuse {
  claim succeeds == ((old self).value_of(handle) is not none) and @value_of(handle) is none
  claim every other: Handle {
    other == handle or @boundary.handles.preserves_value_and_parts(old @boundary.handles, other)
  }

  if not @boundary.handles.release(handle) { fail :expired_handle }
}

pub fn Machine.new_text(edit self, text: Str) -> Handle {
  @collect_if_needed()
  @boundary.handles.hold(@boundary.heap.new_text(text))
}

// Returns a held text, without copying it.
pub fn Machine.text(self, handle: Handle) -> Str fails Misuse {
  claim if succeeds {
    @value_of(handle) is some(:text(place)) and @boundary.heap.bytes(place) == result.bytes
  }

  @boundary.heap.text(@boundary.place(handle, :text))
}

pub fn Machine.new_list(edit self, items: [Value]) -> Handle fails Misfit | Misuse {
  claim if fails { @is_as(old self) }

  @collect_if_needed()
  @scratch.clear()
  for i, item in items {
    @scratch.push(@boundary.to_word(item) catch Misfit(misfit) { fail misfit.inside("list[{i}]") })
  }

  @boundary.handles.hold(@boundary.heap.new_list(@scratch))
}

// Makes a record from its fields, in the layout's order.
pub fn Machine.new_record(edit self, layout_name: Str, fields: [Value]) -> Handle
    fails BuildError | Misfit | Misuse {
  claim if fails { @is_as(old self) }

  // Each number in a field, however deep, is of the kind that the layout declares.
  claim before Heap.new_record(heap, _, words) {
    if (old @declarations).layout_number("new_record", layout_name) returns number {
      every i, field in (old @declarations).layouts[number].fields {
        i < words.size and has_declared_kinds(words[i], field.form, old @declarations.layouts, heap)
      }
    }
  }

  @collect_if_needed()
  layouts = @declarations.layouts
  layout = layouts[@declarations.layout_number("new_record", layout_name)]
  if fields.size != layout.fields.size {
    fail Misuse.wrong_field_count(layout.fields.size, fields.size)
  }

  @scratch.clear()
  for i, field in layout.fields {
    word = @boundary.to_declared_word(fields[i], field.form, layouts) catch Misfit(misfit) {
      fail misfit.inside("{layout.name}.{field.name}")
    }

    @scratch.push(word)
  }

  @boundary.handles.hold(@boundary.heap.new_record(layout.placement, @scratch))
}

// Returns a handle to the object that stands for one of the host's things, and makes that object if
// there's none. Any report that it was dropped is withdrawn.
pub fn Machine.wrap(edit self, class: Str, id: u64) -> Handle fails BuildError {
  claim succeeds == @declarations.classes.has(class)
  claim if succeeds { @reads_as(result, class, id) }

  // No two unrevoked objects have one class and id.
  claim if succeeds {
    every other: Handle {
      if @reads_as(other, class, id) { identical(@value_of(other), @value_of(result)) }
    }
  }

  claim @boundary.heap.registry.owes_same(old @boundary.heap.registry, except: @identity(class, id))
  claim if @identity(class, id) is some(wrapped) { @boundary.heap.registry.owes_report(wrapped) }

  identity = Identity { class: @declarations.class_number("wrap", class), id }
  if @boundary.heap.registry.place_of(identity) is some(place) {
    return @boundary.handles.hold(:object(place))
  }

  @collect_if_needed()
  @boundary.handles.hold(@boundary.heap.new_object(identity))
}

pub fn Machine.class_of(self, object: Handle) -> Str fails Misuse {
  claim if @entry_of(object) is some(entry) {
    succeeds and @declarations.classes.get(entry.class) == result
  } else {
    fails
  }

  @declarations.classes[@boundary.entry(@boundary.place(object, :object)).class]
}

// Fails if the object has been revoked, even if it fitted its class when it crossed.
pub fn Machine.id_of(self, object: Handle) -> u64 fails Misuse {
  claim if @entry_of(object)?.id is some(id) { succeeds and result == id } else { fails }

  @boundary.entry(@boundary.place(object, :object)).id else fail :revoked_object
}

pub fn Machine.is_revoked(self, object: Handle) -> Bool fails Misuse {
  @boundary.entry(@boundary.place(object, :object)).id is none
}

// Says that one of the host's things is gone. Its object, if it has one, stays wherever it is, but
// never again has an id or fits its class. Any report that it was dropped is withdrawn.
pub fn Machine.revoke(edit self, class: Str, id: u64) fails BuildError {
  claim succeeds == @declarations.classes.has(class)
  claim not @has_unrevoked(class, id)

  // Just that object loses its id.
  claim every handle: Handle {
    if (old self).entry_of(handle) is some(entry) {
      @entry_of(handle)
        == if (old self).reads_as(handle, class, id) { Entry { ..entry, id: none } } else { entry }
    }
  }

  claim @boundary.heap.registry.owes_same(old @boundary.heap.registry, except: @identity(class, id))
  claim if @identity(class, id) is some(revoked) {
    not @boundary.heap.registry.owes_report(revoked)
  }

  @boundary.heap.revoke(Identity { class: @declarations.class_number("revoke", class), id })
}

// Takes one of the waiting reports, in no particular order. An object is only freed by a
// collection, so call `collect` first to hear of all that have been dropped.
pub fn Machine.take_dropped(edit self) -> Dropped? {
  // There's no such object anywhere, so no script or handle can reach one.
  claim if result is some(report) { not @has_unrevoked(report.class, report.id) }

  claim if result is some(report) {
    @identity(report.class, report.id) is some(taken)
      and (old @boundary.heap.registry).owes_report(taken)
      and not @boundary.heap.registry.owes_report(taken)
      and @boundary.heap.registry.owes_same(old @boundary.heap.registry, except: taken)
  } else {
    @boundary.heap.registry.owes_same(old @boundary.heap.registry, except: none)
      and every owed: Identity {
        if @boundary.heap.registry.owes_report(owed) {
          @boundary.heap.registry.place_of(owed) is not none
        }
      }
  }

  identity = try @boundary.heap.take_dropped()
  Dropped { class: @declarations.classes[identity.class], id: identity.id }
}

// Checks and converts a value, such as a call's result, just as a request's argument would be.
pub fn Machine.convert(edit self, given: Value, wanted: Type) -> Value
    fails BuildError | Misfit | Misuse {
  claim if fails { @is_as(old self) }
  claim if @declarations.form("convert", wanted) returns form {
    if (old @boundary).to_word(given) returns word {
      succeeds == fits(word, form, @declarations.layouts, @boundary.heap)
        and if succeeds {
          @boundary.delivers(
            result,
            word,
            form,
            @declarations.layouts,
            (old @boundary.handles).cell_count(),
          )
        }
    }
  }

  form = @declarations.form("convert", wanted)
  {
    word = @boundary.to_word(given)
    @boundary.check(word, form, @declarations.layouts, :convert)
    @boundary.convert(word, form, @declarations.layouts)
  } catch Misfit(misfit) {
    fail misfit.inside("value")
  }
}

// Copies a value as a type, so that it can be given as an answer or a field of that type. Each list
// and record that the type describes is new, and each number is of its declared kind. What's under
// an `any` is shared, and so are objects.
pub fn Machine.copy_as(edit self, given: Value, wanted: Type) -> Value
    fails BuildError | Misfit | Misuse {
  claim if fails { @is_as(old self) }
  claim every handle: Handle {
    if (old self).value_of(handle) is some(word)
        and word.place() is some(place)
        and (old @boundary.heap).is_in_use(place) {
      @boundary.heap.preserves_node(old @boundary.heap, word)
    }
  }

  form = @declarations.form("copy_as", wanted)
  @collect_if_needed()
  copy_value(edit @boundary, given, form, @declarations.layouts) catch Misfit(misfit) {
    fail misfit.inside("value")
  }
}

// Returns a converted list's items, or a converted record's fields in the layout's order. They're
// as they were at the conversion, so a script that has run since can't have made one misfit.
pub fn Machine.parts(self, handle: Handle) -> [Value] fails Misuse {
  claim if @boundary.handles.span_of(handle) is some(span) {
    succeeds and @boundary.handles.has_at(span, result)
  } else {
    fails
  }

  _ = @boundary.held(handle)
  @boundary.handles.parts(handle) else fail :not_converted
}

pub fn Machine.size(self, list: Handle) -> Size fails Misuse {
  @boundary.heap.words(@boundary.place(list, :list)).size
}

// Returns an item of a held list, as it is now, or none if the index is out of range.
pub fn Machine.item(edit self, list: Handle, index: Int) -> Value? fails Misuse {
  word = try @boundary.heap.words(@boundary.place(list, :list)).get(index)
  @boundary.to_value(word)
}

// Returns a field of a held record, as it is now, or none if it has no such field.
pub fn Machine.field(edit self, record: Handle, name: Str) -> Value? fails Misuse {
  place = @boundary.place(record, :record)
  at = try @boundary.heap.shapes.position_of_text(@boundary.heap.shape(place), name)
  @boundary.to_value(@boundary.heap.words(place)[at])
}

// Frees what no waiting script and no handle can reach. The machine also does this by itself.
pub fn Machine.collect(edit self) {
  claim every handle: Handle {
    if @value_of(handle) is some(word) { @boundary.heap.preserves_node(old @boundary.heap, word) }
  }

  @boundary.heap.collect(@thread.waiting_registers(), @code.constants, @boundary.handles)
}

fn Machine.collect_if_needed(edit self) {
  if @boundary.heap.needs_collecting() { @collect() }
}

// Counts the texts, lists, records and objects that haven't been freed, including the script's
// literal texts.
pub fn Machine.object_count(self) -> Int { @boundary.heap.node_count() }
