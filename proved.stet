// Laws about several calls. This file is only here for its proofs, and users can't import it.
import ./handles { Handle, Handles, Scope }
import ./hostcall { Machine }
import ./value { Word }

internal type Change = hold(Word) | keep(Word) | release(Handle) | open | close(Scope)

// A handle from a closed scope never reaches a value again, whatever the host does later.
internal fn close_then_change(edit table: Handles, word: Word, changes: [Change]) -> Handle {
  claim table.get(result) is none

  scope = table.open()
  handle = table.hold(word)
  table.close(scope)
  for change in changes {
    invariant table.gave_out(handle) and table.get(handle) is none

    match change {
      :hold(other) => _ = table.hold(other)
      :keep(other) => _ = table.keep(other)
      :release(other) => _ = table.release(other)
      :open => _ = table.open()
      :close(other) => if table.is_open(other) { table.close(other) }
    }
  }

  handle
}

// However many requests a host has lost, it can end them all.
internal fn reject_all(edit machine: Machine<Int>) {
  claim terminates
  claim succeeds and machine.waiting_count() == 0

  while machine.innermost_request() is some(request) {
    decreases machine.waiting_count()

    _ = machine.reject(request, "lost")
  }
}
