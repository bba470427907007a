// The terms of the machine's claims.
part of hostcall

// Whether each request's scope is open, and is inside those of the requests before it.
spec fn are_nested(waiting: [Waiting], table: Handles) -> Bool {
  (every request in waiting { table.is_open(request.scope) }) and every i in 0..waiting.size {
    every j in 0..i { waiting[j].scope.depth < waiting[i].scope.depth }
  }
}

spec fn Machine.is_innermost(self, request: Request<Tag>) -> Bool {
  @waiting.last() is some(last) and last.scope == request.scope
}

internal spec fn Machine.waiting_count(self) -> Int { @waiting.size }

// The declared result of the function that the innermost request is for.
spec fn Machine.awaited_form(self) -> Form? {
  last = try @waiting.last()
  (try @declarations.signatures.get(last.signature)).result
}

// The outer requests wait as they did, and if the step is a request, it's now the innermost, and
// the host can have it again.
spec fn Machine.waits_after(self, outer: [Waiting], step: Step<Tag>) -> Bool {
  if step is :request(request) {
    @is_innermost(request)
      and identical(@innermost_request(), some(request))
      and @waiting[..@waiting.size - 1] == outer
  } else {
    @waiting == outer
  }
}

// Returns none if check-ins are off.
spec fn Machine.check_in_signature(self) -> u32? { @thread.counter?.check_in_signature }

spec fn Machine.check_in_tag(self) -> Tag? { @tags.get(try @check_in_signature()) }

spec fn Machine.awaits_check_in(self) -> Bool {
  @waiting.last() is some(last) and last.signature == @check_in_signature()
}

// If the scripts have reached a step that needs a check-in, they stopped there and the host got it.
spec fn Machine.checks_in_if_due(self, earlier: Machine<Tag>, step: Step<Tag>) -> Bool {
  if has_come_due(@thread.counter, earlier.thread.counter) {
    step is :request(request)
      and @awaits_check_in()
      and identical(some(request.tag), @check_in_tag())
      and request.args.start == request.args.end
  } else {
    is_short_of_due(@thread.counter, earlier.thread.counter)
  }
}

// Returns none if the handle has expired.
spec fn Machine.value_of(self, handle: Handle) -> Word? { @boundary.handles.get(handle) }

// Whether each text reads as it did, if its handle has lasted.
spec fn Machine.preserves_held_texts(self, earlier: Machine<Tag>) -> Bool {
  every handle: Handle {
    if earlier.value_of(handle) is some(:text(place)) and @value_of(handle) is not none {
      @boundary.heap.preserves_text(earlier.boundary.heap, place)
    }
  }
}

// Returns none unless the handle is to an object.
spec fn Machine.entry_of(self, handle: Handle) -> Entry? {
  some(:object(place)) = @value_of(handle) else return none
  @boundary.heap.registry.get(place)
}

// Whether each object has the class and the id that it had, if its handle has lasted.
spec fn Machine.preserves_held_objects(self, earlier: Machine<Tag>) -> Bool {
  every handle: Handle {
    if earlier.entry_of(handle) is some(entry) {
      @value_of(handle) is none or @entry_of(handle) == entry
    }
  }
}

spec fn Machine.identity(self, class: Str, id: u64) -> Identity? {
  if @declarations.class_number("", class) returns number {
    Identity { class: number, id }
  } else {
    none
  }
}

spec fn Machine.is_unrevoked_at(self, place: u32, class: Str, id: u64) -> Bool {
  @boundary.heap.registry.get(place) is some(entry)
    and @declarations.classes.get(entry.class) == class
    and entry.id == id
}

spec fn Machine.has_unrevoked(self, class: Str, id: u64) -> Bool {
  any place: u32 { @is_unrevoked_at(place, class, id) }
}

spec fn Machine.reads_as(self, handle: Handle, class: Str, id: u64) -> Bool {
  @value_of(handle) is some(:object(place)) and @is_unrevoked_at(place, class, id)
}

// A scope can close if it's open, and that wouldn't take a waiting request's scope with it.
spec fn Machine.can_close(self, scope: Scope) -> Bool {
  @boundary.handles.is_open(scope)
    and every request in @waiting { request.scope.depth < scope.depth }
}

spec fn Machine.has_closed(self, earlier: Machine<Tag>, scope: Scope) -> Bool {
  @boundary.handles.is_after_closing(earlier.boundary.handles, scope)
}

// Whether the host has just the scopes, handles and requests that it had.
spec fn Machine.is_as(self, earlier: Machine<Tag>) -> Bool {
  @boundary.handles.is_as(earlier.boundary.handles) and @waiting == earlier.waiting
}

// Whether the innermost request has a signature's tag, and some values as that signature's types.
spec fn Machine.is_request_for(self, request: Request<Tag>, number: u32, words: [Word]) -> Bool {
  @waiting.last() is some(last)
    and last.signature == number
    and identical(@tags.get(number), some(request.tag))
    and @declarations.signatures.get(number) is some(signature)
    and @boundary.delivers_arguments(
      request.args, words, signature.parameters, @declarations.layouts,
    )
}
