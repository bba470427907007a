// The workings of the host's calls: running a script until it stops, and opening and ending the
// requests that it makes.
part of hostcall

// A request that hasn't been answered, and where its script carries on.
type Waiting { scope: Scope, signature: u32, args: Span, caller: Frame }

fn Machine.function_number(self, name: Str) -> u32 fails Misuse {
  @code.function_numbers.get(name) else fail :unknown_function(name)
}

inline fn Machine.start(edit self, function: u32, args: [Value]) -> Step<Tag>
    fails Misfit | Misuse {
  // The script gets the values that the host gave.
  claim before Thread.enter(thread, _, _) {
    every i, arg in args {
      thread.argument(i) is some(word) and stands_for(arg, word, old @boundary.handles)
    }
  }

  parameters = @code.functions[function].parameters
  if args.size != parameters.size { fail Misuse.wrong_argument_count(parameters.size, args.size) }
  edit registers = @thread.arguments(args.size)
  for i, arg in args {
    registers[i] = @boundary.to_word(arg) catch Misfit(misfit) { fail misfit.inside(parameters[i]) }
  }

  if @waiting.size >= @max_host_depth {
    return :failed(Fault { problem: :host_too_deep, function: @code.functions[function].name })
  }

  @thread.enter(@code, function) catch fault { return :failed(fault) }
  @advance()
}

inline fn Machine.advance(edit self) -> Step<Tag> {
  proved require @waiting.size < @max_host_depth

  claim @waits_after(old @waiting, result)
  claim @boundary.handles.preserves_or_expires_handles(old @boundary.handles)
  claim @boundary.handles.preserves_all_handles(old @boundary.handles)
  claim if result is :failed(_) { @is_as(old self) }
  claim @boundary.heap.registry.preserves_reports_and_held_objects(
    old @boundary.heap.registry,
    old @boundary.handles,
  )
  claim @boundary.heap.preserves_held_texts(old @boundary.heap, old @boundary.handles)
  claim @checks_in_if_due(old self, result)

  stop = @thread.run(@code, edit @boundary.heap, @boundary.handles) catch fault {
    return :failed(fault)
  }

  match stop {
    :finished(word) => :done(@boundary.to_value(word))
    :asks(family, caller) => {
      request = @open_request(family, caller) catch problem {
        return :failed(@thread.abandon_request(@code, caller, problem))
      }

      :request(request)
    }
    :checks_in(signature, caller) => :request(@open_check_in(signature, caller))
  }
}

inline fn Machine.open_request(edit self, family_number: u32, caller: Frame) -> Request<Tag>
    fails Problem {
  proved require @waiting.size < @max_host_depth

  claim if succeeds { @waits_after(old @waiting, :request(result)) } else { @is_as(old self) }
  claim @boundary.handles.preserves_or_expires_handles(old @boundary.handles)
  claim @boundary.handles.preserves_all_handles(old @boundary.handles)

  // A script's call becomes a request just when an overload is the best for it, even if there's
  // only one. The request is for that overload, and has the script's own arguments.
  spec asked = old @declarations.families[family_number]
  spec call = Call {
    args: (old @thread).asked_with(asked.count),
    host: old @declarations,
    heap: old @boundary.heap,
  }

  spec best = asked.overloads.first_where(number => call.is_best(number, asked.overloads))

  claim succeeds == (best is not none)
  claim if succeeds {
    best is some(number) and @is_request_for(result, number, call.args)
  }

  // No argument, item or field is converted if an overload that could be called takes it as it is.
  claim if succeeds {
    call.converts_only_if_needed(@waiting[@waiting.size - 1].signature, asked.overloads)
  }

  family = @declarations.families[family_number]
  words = @thread.asked_with(family.count)
  number = if family.overloads is [only] {
    only
  } else {
    match @chooser.choose(family.overloads, words, @declarations, @boundary.heap) {
      :chosen(signature) => signature
      :ambiguous => fail :ambiguous(family.name)
      :none_fits => fail @explain_no_overload(family_number)
    }
  }

  parameters = @declarations.signatures[number].parameters
  scope = @boundary.handles.open()
  args = @boundary.convert_arguments(words, parameters, @declarations.layouts) catch misfit {
    @boundary.handles.close(scope)
    fail :refused(family.name, misfit)
  }

  @waiting.push(Waiting { scope, signature: number, args, caller })
  Request { tag: @tags[number], scope, args }
}

fn Machine.explain_no_overload(self, family_number: u32) -> Problem {
  family = @declarations.families[family_number]
  words = @thread.asked_with(family.count)
  var misfits = List<Misfit>()
  for number in family.overloads {
    parameters = @declarations.signatures[number].parameters
    misfit = @boundary.first_misfit(words, parameters, @declarations.layouts)
    misfits.push(misfit else panic("an overload with no fit has a misfit"))
  }

  :no_overload(family.name, misfits)
}

inline fn Machine.innermost(self, request: Request<Tag>) -> Waiting fails Misuse {
  if @waiting.last() is some(last) and last.scope == request.scope { return last }
  fail if @boundary.handles.is_open(request.scope) { :not_innermost } else { :already_answered }
}

inline fn Machine.end_request(edit self, waiting: Waiting) {
  proved require @waiting.last() == waiting

  @boundary.handles.close(waiting.scope)
  _ = @waiting.pop()
}
