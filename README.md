# hostcall
A bytecode machine to embed in a Stet program. It never calls its host, and stores no callbacks. When a script needs the host, the machine returns a typed request whose arguments are already checked and converted. The host may call other script functions before it answers, and holds a script's values through checked handles.

Add it with `stet add DIR local/hostcall`, where DIR is this folder, and write `may use Random` on an indented line below its entry in your package.stet. Each machine draws one random number, so that it can tell its own handles from another machine's.

```stet
import local/hostcall { Host, Machine, Script }

type Call = length

fn main() {
  var host = Host<Call>()
  host.layout("Point", [("x", :f32), ("y", :f32)])
  host.declare(:length, "length", [("point", :record("Point"))], :f32)

  var script = Script()
  script.define("main", ["y"], (edit body) => {
    body.return(:host("length", [:record([("x", :int(3)), ("y", :local("y"))])]))
  })

  var machine = Machine(host, script)
  for y in [4.0, 0.1] {
    var step = machine.call("main", [:f64(y)])
    while step is :request(request) {
      match (request.tag, machine.args(request)) {
        (:length, [:record(point)]) => {
          [:f32(a), :f32(b)] = machine.parts(point) else panic("as declared")
          step = machine.answer(request, :f32((a * a + b * b).sqrt()))
        }
        else => panic("as declared")
      }
    }

    if step is :done(value) { Console.print("{value}") }
    if step is :failed(fault) { Console.print("{fault}") }
  }
}
```
It prints:
```text
f64(5)
in main: length refused point.y: no f32 equals 0.1
```
demo/main.stet is a longer host, with overloads, calls back into the script, and a listener that it keeps.

## Your own objects
A script can hold one of your files or entities as an *object*, which is a class that you declare and an id of yours. It can store, pass, return and compare one, but can't make one or see its id. Each object's life ends in one of two ways: you revoke it, or it's freed and you get a report.
```stet
import local/hostcall { Host, Machine, Script }

type Call = open | close

fn main() {
  var host = Host<Call>()
  host.class("File")
  host.declare(:open, "open", [], :object("File"))
  host.declare(:close, "close", [("file", :object("File"))])

  // The script forgets one file, and closes the other twice.
  var script = Script()
  script.define("main", [], (edit body) => {
    body.let("forgotten", :host("open", []))
    body.let("file", :host("open", []))
    body.run(:host("close", [:local("file")]))
    body.run(:host("close", [:local("file")]))
  })

  var machine = Machine(host, script), last_id: u64 = 0
  var step = machine.call("main", [])
  while step is :request(request) {
    match (request.tag, machine.args(request)) {
      (:open, []) => {
        last_id += 1
        Console.print("opened File {last_id}")
        file = machine.wrap("File", last_id)
        step = machine.answer(request, :object(file))
      }
      (:close, [:object(file)]) => {
        id = machine.id_of(file)
        Console.print("closed File {id}")
        machine.revoke("File", id)
        step = machine.answer(request, :nil)
      }
      else => panic("as declared")
    }
  }

  if step is :failed(fault) { Console.print("{fault}") }
  machine.collect()
  while machine.take_dropped() is some(dropped) {
    Console.print("closed {dropped.class} {dropped.id}, which the script dropped")
  }
}
```
It prints:
```text
opened File 1
opened File 2
closed File 2
in main: close refused file: the File has been revoked
closed File 1, which the script dropped
```
Wrapping a class and id again gives the same object, until that's revoked or freed. An object equals only itself, and fits only its own class and `:any`. Where another class was wanted, the reason is `:wrong_kind(:object_of("Entity"), "File")`. A copy shares the objects in it.

A revoked object stays where it is, and its handles don't expire. It still fits `:any`, but its class refuses it as `:revoked`, and `id_of` fails with `:revoked_object`, even for an argument that was converted earlier. So revoke an id before you use it for something else.

An object is freed by a collection, yours or the machine's own. The machine goes by memory and not by how scarce your things are, so call `collect` when you want them back. With no request waiting, that frees every object that no handle can reach. A handle from `wrap` is in the innermost scope, so if none is open, `release` it. Wrapping or revoking a class and id withdraws its report, if you haven't taken it yet.

## Stopping a runaway script
Give a machine `check_ins`, and it hands control back now and then, so that you can look at the clock.
```stet
import local/hostcall { CheckIns, Host, Machine, Script }

type Call = check_in

fn main() {
  var script = Script()
  script.define("main", [], (edit body) => body.while(:bool(true), (edit _) => {}))

  check_ins = CheckIns { tag: Call.check_in, interval: 1000 }
  var machine = Machine(Host<Call>(), script, check_ins: check_ins)

  deadline = Clock.monotonic() + 100ms
  var step = machine.call("main", [])
  while step is :request(request) {
    step = match request.tag {
      :check_in if Clock.monotonic() > deadline => machine.reject(request, "too slow")
      :check_in => machine.answer(request, :nil)
    }
  }

  if step is :failed(fault) { Console.print("{fault}") }
}
```
After a tenth of a second, it prints:
```text
in main: check-in failed: too slow
```
The machine counts its scripts' *steps*. One is a pass of a loop, once its condition has been found true, or a script's call of a script function or of one of yours, once its arguments have been worked out, even if the call then faults or is refused. Your own calls aren't steps. There's one count, which runs on through all your calls, nested or not.

With an `interval` of N, you get a check-in just before steps N, 2N, 3N and so on. An N below 1 is a `BuildError`. A check-in is a request like any other, with your tag, no arguments and a result of nil. Answering it lets the script take that step, and only then are a request's arguments checked and converted. Rejecting it ends only your innermost call, and the step still counts. But the next step that any script takes then gets a check-in too, whatever its number, even in a later call. So if you keep rejecting them, each outer call ends at its next step. Steps N, 2N and so on still get theirs, and no step gets two. Scripts can't ask for a check-in, and you can still declare a function named "check-in".

The heap and the size of a conversion are still unlimited, and so is the time that one step takes. A loop that doubles a text can use up your memory in 40 passes, before any check-in comes.

## How deep a script may be
Expressions and blocks may nest 500 deep, counted together. A deeper script is a `BuildError` that names the script function, with the mistake `:nested_too_deep`.

Each expression is a level, even a literal or a local, and its operands, items, fields and arguments are one deeper. Each block of an `if` or a `while` is a level too, the same one as its condition. A function's body and a statement aren't levels. So `1 + x + x` is three deep, and five inside two `if`s. An `if` inside an `otherwise` is one deeper, so a chain of those counts, but a long block or list isn't deep.

`Machine(host, script, max_nesting: n)` sets another limit. Raising it is at your own risk, since compiling takes some of your stack for each level, and overflowing that ends your program. A native build has taken 200,000 levels, but on the web as few as 800 can be too many.

## The calls
| To | Call |
|-|-|
| Declare what the host offers | `host.class`, `host.layout`, `host.declare`. A type is `:nil`, `:bool`, `:i8` to `:i64`, `:u8` to `:u64`, `:f32`, `:f64`, `:text`, `:function`, `:any`, `:list(type)`, `:record(layout)` or `:object(class)` |
| Build a script | `script.define`, and in a body `let`, `set`, `set_item`, `set_field`, `push`, `run`, `if`, `if_else`, `while` and `return`. script.stet lists the expressions |
| Run it | `machine.call`, or `call_held` with a handle. Each returns `:done(value)`, `:request(request)` or `:failed(fault)` |
| Serve a request | `args`, and then `answer` or `reject`, which return the same |
| Stop a runaway script | `Machine(host, script, check_ins: CheckIns { tag, interval })`, and `reject` a request that has that tag |
| Find a lost request | `innermost_request`, which is none if nothing waits |
| Read a value | `text`; `parts` for a converted list or record; `size`, `item` and `field` for one as it is now; `convert` to check a result against a type |
| Make a value | `new_text`, `new_list`, `new_record`, `function`; `copy_as` to copy one as a type |
| Use your own objects | `wrap`, `class_of`, `id_of`, `is_revoked`, `revoke`; `collect` and `take_dropped` for the reports |
| Decide how long a handle lasts | `open_scope`, `close_scope`, `close_scope_except`, `keep`, `release` |

A handle belongs to the innermost open scope. Each request has a scope that closes with its answer, so `keep` a handle that you need later. With no scope open, a handle lasts as long as the machine, so open one around calls that return texts, lists, records, objects or functions, or `release` each result. Only closing a scope frees the `parts` of what was converted in it.

A script's mistake is a `:failed` step. The host's own mistake is a failure: a `BuildError` for a name, a `Misfit` with a path for a value, or a `Misuse` such as an expired handle. The machine can carry on after any of them. But answer or reject every request, even when your own code fails, since those outside it wait until you do. If a handler has lost some, `innermost_request` gives them back. This rejects everything inside a request of your own that's still waiting, so that you can answer it:
```stet
fn reject_inside(edit machine: Machine<Call>, own: Request<Call>) {
  while machine.innermost_request() is some(inner) and inner != own {
    _ = machine.reject(inner, "its handler failed")
  }
}
```
At the top level, leave out `and inner != own` to reject them all.

A plain number that you give to `answer` or `new_record` becomes its declared type. But a list or a record is shared with the script and never changed, so it's refused unless it already has a float wherever `:f32` or `:f64` is declared, and an integer wherever an integer type is. `:any` takes both. To hand back what a script gave you, answer with `machine.copy_as(value, type)`. Each list and record that the type describes is then new, once for each place where it appears, and each number is of its declared kind. What's under an `:any` is shared.

Of the overloads that can take a call's arguments, the one that's at least as good for every argument is chosen. From best to worst, an argument fits exactly (a script's integers are i64, its floats f64, and an object is of its class), as another size of the same kind of number, as the other kind, or as `:any`. Each item of a list and each field of a record counts as an argument does. If no overload is the best for all of them, the call is refused as ambiguous.

It isn't a sandbox. `max_call_depth` stops a runaway recursion in the script, and `max_host_depth` one that goes through the host. Check-ins let you stop a script that runs too long, but nothing limits its heap. A conversion's size is unlimited too, as is a copy's, and a list is converted once for each place where it appears: one that holds itself 300 times takes 1.3 GB as a list of lists of lists.

## Speed
bench/main.stet makes ten million of each kind of crossing. On a shared Xeon server, a pass of its loop took about 10 ns with no crossing, 50 to 65 ns with a request for two numbers and its answer, 70 to 90 ns through an overload, and 75 to 105 ns with a record.

A machine without check-ins counts nothing. Turning them on added about 1 ns to a pass with no crossing, and a check-in and its answer took about 25 ns.

A new machine has room for 64 nested crossings of 16 values each. Past that its stacks grow, and stay grown. A `convert` whose parts fit in that room allocates nothing, and nor does checking an answer that fits its type, however long it is.

Passing an existing object, reading it and wrapping it again allocate nothing either. Wrapping a million new objects took 0.3 s, revoking half of them 0.15 s, freeing them 0.2 s, and taking their reports 25 ms. Thirty million took about 35 times as long in all.

Adding to the end of a text again and again, as in `t = join(t, line)`, takes time in proportion to its final length, wherever the text is kept and whoever holds its earlier versions. 250,000 lines of 40 bytes took about 40 ms. Every join copies its second text, and these copy the first too, so they're slow in a loop:
- Adding to the front, as in `t = join(line, t)`.
- Adding to a text that has already been added to. That includes trying `join(t, word)` in each pass, dropping it, and then adding something else to `t`.
- Adding straight to a literal, or to a text from `new_text`. The result can then be added to quickly.

A collection's time depends on what's alive and what it frees, and not on how many values or handles there once were. With one list alive, it took under a microsecond, even after a million.

## What's proved
The proofs are about calls that return, so they don't rule out a panic. An index or a sum that isn't proved safe is checked at run time.

Many of the rules below rely on three things that are only tested:
- The machine records the types, tags and limits that you give it, and each name leads to the right function, class, layout or field.
- A handle that you pass as a value is accepted, if it hasn't expired and is of the kind that you say.
- The machine keeps track of a script's values while it runs or waits. That includes finding a call's arguments, and telling the collector what the script still has.

**Numbers.**
- A request has the script's own arguments, as their declared types. No number in them changes, however deep in lists and records it is. The same goes for what `convert` returns.
- A script's call of your function is refused only if an argument doesn't fit, or no overload is the best. A number fits an integer type or an f64 whenever that type has its equal, and an f32 whenever the nearest f32 equals it.
- The arguments of `call` and `call_held`, and your answers, are handed to the interpreter with their values unchanged.
- An answer that reaches a script fits its function's result type, and every number in it is an integer or a float as declared, however deep. So is every number in the fields that `new_record` accepts.
- An answer to the innermost request is accepted if it fits and its numbers are already of the declared kinds, unless it's a u64 of 2^63 or more.
- Checking, converting or copying a value, and working out how well it fits, all end, even if it has a cycle.

In these proofs a float equals an integer if each converts to the other, or from 2^63 up, if the float converts to it. The two zeros are equal, and so are all NaNs.

Only tested: that this is true equality, that an f32 refuses nothing that it has room for, that the request or the refusal is then passed on to you, the paths in refusals, and the values that pass through `:done`, `item`, `field`, `new_list` and `new_record`.

**Copies.**
- In what `copy_as` makes, each list and record that the type describes is new, each number is of its declared kind and equals the original's, and the rest is shared.
- The copy passes the check that an answer of that type gets.
- A value is refused if `convert` would refuse it, and otherwise only for a u64 of 2^63 or more.
- Making a copy changes no text, list, record or object that's in use.

These are proved of the copying itself. They assume that no part of the original has been freed, and that a layout stores each field in a place of its own.

Only tested: those two assumptions, that `copy_as` copies with your type and returns that copy, that the misfit is the same as `convert`'s, that a list or record that appears twice is copied twice, and that at most one handle is left.

**Overloads.**
- A request is for the first overload that's at least as good, for every argument, item and field, as each other one that could be called.
- No argument, item or field is converted if one of those would take it exactly.
- A call that matches an overload exactly is never ambiguous.

Only tested: that two layouts' fields are paired by name.

**Handles.**
- No call of the machine brings back an expired handle or a closed scope, points a handle at another value, or changes its `parts`.
- Only `release`, `close_scope`, `close_scope_except`, `answer` and `reject` make a handle expire. `release` ends just the one that it's given. The others end just those of the scope that closes and of the scopes inside it, and never a kept one.
- You can close a scope just when it's open and no request is waiting inside it. `close_scope_except` also needs a handle that hasn't expired.
- `keep` and `close_scope_except` return a handle to the value that they were given.
- A `call` or `call_held` that's refused or returns `:failed` leaves the handles, scopes and requests as they were. So does a refused `answer`, `reject`, `convert`, `copy_as`, `new_list`, `new_record` or closing of a scope.

When a released handle's room is used again, the machine checks each time that it's empty and in the right scope.

Only tested: that the room is used again, the lookups that say what a handle reaches and whether a scope is open, which scope each call gives its new handles to, and refusing another machine's handles.

**Objects.**
- `wrap` returns an object with the class and the id that you gave, and no other unrevoked object that you hold has both. While a handle to it lasts, `class_of` and `id_of` return those, until you revoke it.
- `revoke` leaves no unrevoked object of that class and id, and changes no other that you hold. While a handle to a revoked object lasts, `id_of` refuses it.
- In a request's argument, an answer or a conversion, an object fits a class just when it's of that class and hasn't been revoked, however deep it is. Among overloads, that's an exact fit.
- When you take a report, the machine has no unrevoked object of that class and id.
- From a `wrap` until you revoke that class and id or take its report, either its object exists or its report waits. After that there's no report until you wrap it again. `take_dropped` returns none only if none waits.

Only tested: that an object keeps its id and isn't reported while only a script has it, `is_revoked`, equality and faults in scripts, which reason a refusal gives, and the time that all this takes.

**Texts.**
- While a handle to a text lasts, no call of the machine changes what `text` returns for it, whatever is joined to it.
- A join makes a new text with the bytes of its first and then its second, and changes no text that's in use.

These assume that the texts hadn't already been freed.

Only tested: that assumption, that the interpreter joins the right two, the time that joining takes, and that the bytes of a dropped text are freed.

**The collector.**
- It never frees or changes a value that can be reached from a handle, or from what it's told that the scripts have.
- A new value never takes the place of one that's in use.

Only tested: that it does free garbage, and so that a dropped object is ever reported, and the time that it takes.

**Requests.**
- Only the innermost waiting request can be answered or rejected, and only once. It's never refused as out of turn.
- A call or an answer leaves the outer requests waiting in the same order, and a refused answer leaves its own waiting too.
- `innermost_request` returns that request as it was first given, or none just when nothing waits. Rejecting what it returns, again and again, ends every request.
- No more than `max_host_depth` requests wait at once.
- An answer only ever resumes the place that was saved with its request.

Only tested: that the script then carries on where it stopped, and that `args` stays the same while you make other calls.

**Check-ins.** The rule is that scripts never take more than N steps without a check-in, and start none without one once you've rejected one. A step counts when its check-in is made, even if you answer much later. So answering an outer check-in lets a step go ahead that was counted earlier.

These parts of the rule are proved:
- The compiled code has an instruction to count a step before every call of a script function or of one of yours, and on every way around a loop.
- The count starts at 0 and never goes back. It moves only in a `call`, `call_held` or `answer` that isn't refused, and then by N at most.
- A script stops for a check-in just when the count reaches a multiple of N, or first moves after you've rejected a check-in. You then get a request with your tag and no arguments. What's proved of requests holds for it too.

Only tested: that the interpreter follows that code and counts once at each such instruction, that nothing else is counted, a rejection's fault, that only nil is an answer, and that a script can't ask for a check-in.

**Allocation.** Converting a number, looking up a handle and `innermost_request` never allocate. Nor does the interpreter's inner loop, which leaves out making or growing a value, growing the stacks and making a request.

Only tested, by counting the bytes: that a whole crossing, a check-in or a `convert` allocates nothing.

## What's tested
The compiler and the interpreter have no proofs of what they compute. They're tested against a plain interpreter on random programs, with a collection before every allocation, and with and without check-ins. Numbers, nested conversions, answers, copies, overloads and objects' lives each have a model too. So does a host that mixes handles, scopes, requests and refusals, and after each of its moves the test reads every handle and counts what hasn't been freed.

The limit on nesting is only tested. Every kind of operand, statement and block is tried at 500 levels and past them, natively, as JavaScript and as WebAssembly. The scripts in test/ also time collections and long texts.
