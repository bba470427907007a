// The table of handles by itself. test/handles_and_scopes.tests uses it through a machine.
import random

test "a handle isn't mistaken for the one that takes its slot" {
  var table = Handles(0)
  scope = table.open()
  first = table.hold(:int(1))
  table.close(scope)
  again = table.open()
  second = table.hold(:int(2))
  expect second.index == first.index and again.depth == scope.depth
  expect table.get(first) is none and table.get(second) == :int(2)
  expect not table.is_open(scope) and table.is_open(again)
}

test "keeping and releasing in turn needs no more memory" {
  var table = Handles(0)
  for n in 0..1000 {
    handle = table.keep(:int(n))
    expect table.release(handle)
  }

  expect table.kept.size == 1
}

// A step's number picks one of the handles or scopes so far, whether or not it has expired.
type Step = hold | keep | release(u8) | open | close(u8)

// In the model, a handle is its position in a list that never shrinks, and so is a scope.
data Held { handle: Handle, scopes: List<Int>, is_kept: Bool = false, is_live: Bool = true }

fn play(steps: [Step]) {
  var table = Handles(0), held = List<Held>(), scopes = List<Scope>(), open = List<Int>()

  // The most handles that each open scope has had at once. The first is for those with no scope.
  var peaks: List<Int> = [0]
  for step in steps {
    match step {
      :hold => held.push(Held { handle: table.hold(:int(held.size)), scopes: open })
      :keep => held.push(Held { handle: table.keep(:int(held.size)), scopes: [], is_kept: true })
      :release(pick) => if not held.is_empty() {
        edit picked = held[Int(pick) % held.size]
        expect table.release(picked.handle) == picked.is_live
        picked.is_live = false
      }
      :open => {
        open.push(scopes.size)
        scopes.push(table.open())
        peaks.push(0)
      }
      :close(pick) => if not scopes.is_empty() {
        number = Int(pick) % scopes.size
        if open.find(number) is some(depth) {
          table.close(scopes[number])
          open.truncate(depth)
          peaks.truncate(depth + 1)
          for edit each in held {
            if each.scopes.has(number) { each.is_live = false }
          }
        }
      }
    }

    for number, scope in scopes { expect table.is_open(scope) == open.has(number) }
    for number, each in held {
      expect table.get(each.handle) == if each.is_live { some(Word.int(number)) } else { none }
    }

    // The collector is shown each live handle's value once, and nothing else.
    shown = List.filled_by(table.live_count(), rank => table.live_word(rank))
    expect shown.size == held.count(each => each.is_live)
    for number, each in held { expect shown.has(:int(number)) == each.is_live }

    // A scope takes room for the handles that it has at once, and not for all that it ever had.
    innermost = held.count(each => each.is_live and not each.is_kept and each.scopes == open)
    peaks[open.size] = max(peaks[open.size], innermost)
    expect table.scoped.size == peaks.sum()
  }
}

test "the table of handles agrees with a model that never reuses anything" (steps: List<Step>) {
  play(steps)
}

test "the table agrees with its model in long runs, which release outer scopes' handles too" {
  for seed in 0..100 {
    var rng = random.new(seed)
    play(List.filled_by(100, _ => {
      pick = u8(rng.below(256))
      steps: List<Step> = [:hold, :hold, :keep, :release(pick), :release(pick), :open, :close(pick)]
      steps[rng.below(steps.size)]
    }))
  }
}
