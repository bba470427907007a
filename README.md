# hostcall
A bytecode machine to embed in a Stet program. It never calls its host, and stores no callbacks. When a script needs the host, the machine returns a typed request whose arguments are already checked and converted. The host may call other script functions before it answers, and holds a script's values through checked handles.

Add it with `stet add DIR local/hostcall`, where DIR is this folder, and write `may use Random` on an indented line below its entry in your package.stet. Each machine draws one random number, so that it can tell its own handles from another machine's.

```stet
import local/hostcall { Host, Machine, Script }

type Call = length

fn main() {
  var host = Host<Call>()
  host.layout("Point", [("x", :f32), ("y", :f32)])
  host.declare(:length, "length", [("point", :record("Point"))], :f32)

  var script = Script()
  script.define("main", ["y"], (edit body) => {
    body.return(:host("length", [:record([("x", :int(3)), ("y", :local("y"))])]))
  })

  var machine = Machine(host, script)
  for y in [4.0, 0.1] {
    var step = machine.call("main", [:f64(y)])
    while step is :request(request) {
      match (request.tag, machine.args(request)) {
        (:length, [:record(point)]) => {
          [:f32(a), :f32(b)] = machine.parts(point) else panic("as declared")
          step = machine.answer(request, :f32((a * a + b * b).sqrt()))
        }
        else => panic("as declared")
      }
    }

    if step is :done(value) { Console.print("{value}") }
    if step is :failed(fault) { Console.print("{fault}") }
  }
}
```
It prints:
```text
f64(5)
in main: length refused point.y: no f32 equals 0.1
```
demo/main.stet is a longer host, with overloads, calls back into the script, and a listener that it keeps.

## The calls
| To | Call |
|-|-|
| Declare what the host offers | `host.layout`, `host.declare`. A type is `:nil`, `:bool`, `:i8` to `:i64`, `:u8` to `:u64`, `:f32`, `:f64`, `:text`, `:function`, `:any`, `:list(type)` or `:record(layout)` |
| Build a script | `script.define`, and in a body `let`, `set`, `set_item`, `set_field`, `push`, `run`, `if`, `if_else`, `while` and `return`. script.stet lists the expressions |
| Run it | `machine.call`, or `call_held` with a handle. Each returns `:done(value)`, `:request(request)` or `:failed(fault)` |
| Serve a request | `args`, and then `answer` or `reject`, which return the same |
| Read a value | `text`; `parts` for a converted list or record; `size`, `item` and `field` for one as it is now; `convert` to check a result against a type |
| Make a value | `new_text`, `new_list`, `new_record`, `function` |
| Decide how long a handle lasts | `open_scope`, `close_scope`, `close_scope_except`, `keep`, `release` |

A handle belongs to the innermost open scope. Each request has a scope that closes with its answer, so `keep` a handle that you need later. With no scope open, a handle lasts as long as the machine, so open one around calls that return texts, lists, records or functions.

A script's mistake is a `:failed` step. The host's own mistake is a failure: a `BuildError` for a name, a `Misfit` with a path for a value, or a `Misuse` such as an expired handle. The machine can carry on after any of them.

Of the overloads that can take a call's arguments, the one that's at least as good for every argument is chosen. From best to worst, an argument fits exactly (a script's integers are i64 and its floats f64), as another size of the same kind of number, as the other kind, or as `:any`.

It isn't a sandbox. `max_call_depth` stops a runaway recursion, but nothing limits a script's time or heap.

## Speed
bench/main.stet makes ten million of each kind of crossing. On a shared Xeon server, a pass of its loop took about 10 ns with no crossing, 50 to 65 ns with a request for two numbers and its answer, 70 to 90 ns through an overload, and 75 to 105 ns with a record.

A new machine has room for 64 nested crossings of 16 values each. Past that its stacks grow, and stay grown.

## What's proved
- A script's integer converts to an integer type exactly when it's in that type's range, and is unchanged. A host's integer reaches a script unchanged, unless it's a u64 that's too large, which is refused. Conversions that involve a float, and the paths in refusals, are only tested.
- Given how well each argument fits each overload, the chosen one never converts an argument that another would take exactly, and one that's exact throughout is never met with a refusal. Working out those fits is only tested.
- In the table of handles, a handle from a closed scope never reaches a value again, and any other refers to the same value until it's released or its scope closes. That the machine's calls use the table rightly, and that the collector spares what's held, are only tested.
- Only the innermost waiting request can be answered or rejected, and it's never refused as out of turn. No call or answer disturbs the list of outer requests, and a refused answer leaves its own request waiting. That each answer resumes the right script, and that a request can't be answered twice, are only tested.
- The interpreter's inner loop, the conversion of a number and the lookup of a handle never allocate. That a whole crossing allocates nothing is only tested, by counting the bytes.

The compiler, the interpreter and the collector are tested against a plain interpreter on random programs, with a collection before every allocation. Numbers, nested conversions, overloads, handles and requests each have a model too. Indexes and sums inside the machine are checked at run time where they aren't proved.
