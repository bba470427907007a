# hostcall
hostcall lets a Stet program, the *host*, run scripts that call its functions. You declare your functions' types, and build a script by calls. When the script needs you, the machine stops and returns a *request*, whose arguments are already checked and converted. The machine never calls you, and stores no callbacks. You can call other script functions before you answer, and you hold a script's values through checked *handles*.

## Running a script
In your project, run `stet add DIR local/hostcall`, where DIR is this folder. Then write `may use Random` on an indented line below its entry in your package.stet. Each machine draws one random number, so that it can tell its own handles from another machine's.

This host offers one function, `length`. Put it in src/main.stet, and run it with `stet run`.
```stet
import local/hostcall { Host, Machine, Script }

type Call = length

fn main() {
  var host = Host<Call>()
  host.layout("Point", [("x", :f32), ("y", :f32)])
  host.declare(:length, "length", [("point", :record("Point"))], :f32)

  var script = Script()
  script.define("main", ["y"], (edit body) => {
    body.return(:host("length", [:record([("x", :int(3)), ("y", :local("y"))])]))
  })

  var machine = Machine(host, script)
  for y in [4.0, 0.1] {
    var step = machine.call("main", [:f64(y)])
    while step is :request(request) {
      match (request.tag, machine.args(request)) {
        (:length, [:record(point)]) => {
          [:f32(a), :f32(b)] = machine.parts(point) else panic("as declared")
          step = machine.answer(request, :f32((a * a + b * b).sqrt()))
        }
        else => panic("as declared")
      }
    }

    if step is :done(value) { Console.print("{value}") }
    if step is :failed(fault) { Console.print("{fault}") }
  }
}
```
No f32 is exactly 0.1, so the second call is refused before it reaches the host. The program prints:
```text
f64(5)
in main: length refused point.y: no f32 equals 0.1
```
demo/main.stet is a longer host, with overloads, calls back into the script, and a listener that it keeps.

## The calls
| To | Call |
|-|-|
| Declare what you offer | `host.declare`, `host.layout` and `host.class`. value.stet lists the types |
| Build a script | `script.define`. script.stet lists the statements and expressions |
| Run it | `machine.call`, or `call_held` with a handle. Each returns `:done`, `:request` or `:failed` |
| Serve a request | `args`, and then `answer` or `reject`, which return the same |
| Read a value | `text`, `size`, `item` and `field`, or `convert` to a type and then `parts` |
| Make a value | `new_text`, `new_list`, `new_record`, `function` and `copy_as` |
| Use your own objects | `wrap`, `class_of`, `id_of`, `is_revoked`, `revoke`, `collect` and `take_dropped` |
| Decide how long a handle lasts | `open_scope`, `close_scope`, `close_scope_except`, `keep` and `release` |

### Handles
A handle belongs to the innermost open scope, and expires when that closes. Each request has a scope that closes with its answer, so `keep` a handle that you need later.

### Mistakes
A script's mistake ends its call with `:failed`. Your own mistake is a failure: a `BuildError` for a name, a `Misfit` with a path for a value, or a `Misuse` such as an expired handle. The machine can carry on after any of them.

Answer or reject every request, even when your own code fails, since those outside it wait until you do. If a handler has lost some, this rejects all that are inside a request of your own. Leave out `and inner != own` to reject every one.
```stet
fn reject_inside(edit machine: Machine<Call>, own: Request<Call>) {
  while machine.innermost_request() is some(inner) and inner != own {
    _ = machine.reject(inner, "its handler failed")
  }
}
```

### Answers and overloads
A plain number that you give to `answer` or `new_record` becomes its declared type. A list or a record is shared with the script as it is, so it's refused unless it already has floats and integers where you declared them. To hand back one that doesn't, answer with `machine.copy_as(value, type)`.

Several of your functions may have one name. A call goes to the one that fits at least as well as the others for every argument, item and field. If none does, the call is refused as ambiguous.

### Your own objects
A script can hold one of your files or entities as an *object*. Declare a class with `host.class("File")`, use `:object("File")` as its type, and make one with `machine.wrap("File", id)`. A script can store, pass, return and compare an object, but can't make one or see its id.

When your thing is gone, `revoke` it, and always do that before you use its id for something else. Otherwise the object lasts until nothing can reach it and a collection frees it. `take_dropped` then gives you a *report* with its class and id, so that you can close the file.

### Stopping a runaway script
Give a machine `check_ins`, and it hands control back just before every `interval`th step. A *step* is a pass of a loop, or a script's call of any function. A *check-in* is a request with your tag and no arguments. Answer it with nil to carry on.
```stet
import local/hostcall { CheckIns, Host, Machine, Script }

type Call = check_in

fn main() {
  var script = Script()
  script.define("main", [], (edit body) => body.while(:bool(true), (edit _) => {}))

  check_ins = CheckIns { tag: Call.check_in, interval: 1000 }
  var machine = Machine(Host<Call>(), script, check_ins: check_ins)

  deadline = Clock.monotonic() + 100ms
  var step = machine.call("main", [])
  while step is :request(request) {
    step = match request.tag {
      :check_in if Clock.monotonic() > deadline => machine.reject(request, "too slow")
      :check_in => machine.answer(request, :nil)
    }
  }

  if step is :failed(fault) { Console.print("{fault}") }
}
```
After a tenth of a second, it prints:
```text
in main: check-in failed: too slow
```
Rejecting a check-in ends only your innermost call. But the next step of any script gets a check-in too, so if you keep rejecting them, each outer call ends in turn.

## Memory and time
On a shared server, bench/main.stet took 50 to 105 ns for a request and its answer, and about 10 ns for a pass of a plain loop. But the machine isn't a sandbox, and check-ins don't limit its memory or the time that one step takes.

**A script can take a lot of either.**
- Nothing limits the heap. A loop that doubles a text can use up your memory in 40 passes.
- Nothing limits a conversion or a copy, which handles a list once for each time that it appears. A list that holds itself 300 times takes 1.3 GB as a list of lists of lists.
- Checking an answer can take as long as a conversion, with no check-in. With such a list of 2,000, it took 27 seconds.
- `max_call_depth` stops a runaway recursion, and `max_host_depth` stops one that goes through you. But a recursion with many locals can take gigabytes before `max_call_depth` stops it. One with 300 took 2.6 GB.
- Compiling takes some of your stack for each level of nesting, so a script deeper than `max_nesting`, which is 500 by default, is a `BuildError`. If you raise that, an overflow can end your program. A native build has taken 200,000 levels, but on the web 800 can be too many.
- Building a text by `t = join(t, line)` takes time in proportion to its final length. But a join always copies its second text, so adding to the front is slow in a loop. It also copies its first if that's a literal, is from `new_text` or has already been added to, even if that result was dropped.

**A host can use more than it means to.**
- With no scope open, a handle lasts as long as the machine. Open a scope around your calls, or `release` each handle. Only closing a scope frees the `parts` of what was converted in it.
- A lost scope keeps its objects, so open one outside any code that may fail. Closing that one closes all that are inside it.
- Reports pile up unless they're taken, so take them even if you have no use for them.
- The machine collects by how much memory it has used, and not by how scarce your things are. Call `collect` when you want them back. Its time depends on what's alive and what it frees.
- A new machine has room for 64 nested crossings of 16 values each. That room is less if scripts ask through helper functions, or handlers open scopes. Past it, the stacks grow and stay grown.

## What's proved, and what's only tested
`stet prove` checks the proofs, and `stet prove --list-claims` prints their exact words. `stet test --scripts` runs the tests.

The proofs are about calls that return, so they don't rule out a panic. Many of them rely on three things that are only tested:
- The machine records the types, tags and limits that you give it, and each name leads to the right function, class, layout or field.
- A handle that you pass as a value is accepted, if it hasn't expired and is of the kind that you say.
- The machine keeps track of a script's values while it runs or waits. That includes finding a call's arguments, and telling the collector what the script still has.

**Numbers.** It's proved that no number changes in a request's arguments, your call's arguments, an answer or a conversion, however deep it is. An accepted answer fits its type, and its numbers are of the declared kinds. These proofs take a float to equal an integer if each converts to the other, or from 2^63 up, if the float converts to it. They take the two zeros to be equal, and all NaNs too. That this is true equality is only tested. So are the paths in refusals, that an f32 takes all that it has room for, and the values that pass through `:done`, `item`, `field`, `new_list` and `new_record`.

**Overloads.** It's proved that the first of the best overloads is chosen, and that no argument, item or field is converted if an overload that could be called would take it exactly. It's only tested that two layouts' fields are paired by name, and that the request or the refusal is then passed on to you.

**Copies.** It's proved that the copying keeps every number's value, makes something that passes an answer's check, and changes nothing that's in use. That assumes that no part of the original has been freed, and that a layout stores each field separately. Those assumptions are only tested, and so is that `copy_as` copies with your type and returns that copy.

**Handles.** It's proved that no call brings back an expired handle or a closed scope, or points a handle at another value. A handle expires only when it's released or its scope closes. The lookups that say what a handle reaches and whether a scope is open are only tested. So are which scope gets each new handle, and refusing another machine's handles. That a released handle's room is safe to use again is checked each time.

**Requests.** It's proved that only the innermost request can be answered or rejected, and only once, and that a refused answer leaves it waiting. No more than `max_host_depth` wait, and you can always end them all. It's only tested that the script then carries on where it stopped, and that `args` stays the same while you make other calls.

**Objects.** It's proved that an object that you hold keeps its class and id until you revoke it. No report is given twice, and none is lost unless you withdraw it by wrapping or revoking its id. When you take one, there's no unrevoked object of that class and id. It's only tested that an object keeps its id, and isn't reported, while just a script has it.

**Texts and the collector.** It's proved that a text that you hold never changes, and that a join has the bytes of both its texts, assuming that those hadn't been freed. The collector never frees or changes what can be reached from a handle, or from what it's told that the scripts have. It's only tested that it does free garbage, and so that a dropped object is ever reported.

**Check-ins.** It's proved that the compiled code has an instruction to count a step before every call and on every way around a loop. You get a check-in just when the count reaches a multiple of the interval, or first moves after you've rejected one. It's only tested that the interpreter follows that code, counts once at each such instruction and counts nothing else.

**Allocation.** It's proved that converting a number, looking up a handle and the interpreter's inner loop never allocate. That loop leaves out making or growing a value, growing the stacks and making a request. It's only tested that a whole crossing, which is a request and its answer, allocates nothing if it makes no new value and the stacks have room.

What a script computes is only tested, against a plain interpreter on random programs, with a collection before every allocation. The limit on nesting is only tested too, natively and for the web, and so are the times of collections and joins. Numbers, conversions, answers, copies, overloads, handles and objects are each also tested against a simple model.
