# Notes

## Rules that must always hold
1. A number never changes as it crosses. One that would is refused, and I'm told the path to it. When a script gets my answer, every number in it is of the kind that I declared, however deep.
2. Among my overloads, an exact match always beats a conversion, inside lists and records too.
3. A value that I hold is never freed or swapped for another until I let it go, and a handle from a closed scope never reaches another value.
4. Requests are answered innermost first, and once each. A refused answer leaves its request waiting. However many I lose, I can end them all and carry on.
5. A refusal leaves no handle or scope behind.
6. A simple crossing allocates nothing. That's a request and its answer, or a call of mine and its result, that makes no new script value. Passing an existing object either way, wrapping it again and reading it are simple crossings too. The machine's stacks still grow when they're needed deeper or wider than ever before, `keep` may allocate when more is kept than ever before, and releasing a kept handle may allocate.
7. A copy made as a type is accepted as an answer of that type, until I revoke an object in it, and making it changes no value that already exists.
8. An id that I read is the one that I wrapped that object with, and I haven't revoked it.
9. When I take a report, no script or handle can reach an unrevoked object of that class and id. No object is reported twice.
10. With check-ins at an interval of N, scripts never take more than N steps without one, and once I reject one, no script starts another step before I get another. A step that gets a check-in counts when that's made, even if I answer much later.
11. A text never changes, whatever is joined to it.
12. With the default `max_nesting`, no script is so deep that making a machine ends my program.

## Other rules

### Numbers and conversions
- NaN and the infinities convert to f32 and f64, and to no integer type. -0.0 is exactly the integer 0. Any other number converts to each type that has its equal.
- My u64 of 2^63 or more is always refused, even where a float was declared. So is a float that large, if I give it where a u64 was declared. A script's 2^63 can thus reach me as a u64 that I can't hand back.
- A record with more fields than its layout is refused.
- A refusal names the first wrong part, in item order and the layout's field order, though a record's missing or extra field comes before what's in its fields. A number of the wrong kind inside an answer or a new record's field is refused as inexact if its type has no equal number, and otherwise as the wrong kind. `any` takes both kinds.
- Checking an answer that fits allocates nothing, however long it is. Nor does a `convert` whose parts the stacks have room for. Checking, converting, copying and choosing an overload all end, even if the value has a cycle.

### Copies
- In a copy, each list and record that the type describes is new, once for each time that it appears, and each number is of its declared kind. Objects are shared, and so is what's under an `any`.
- `copy_as` refuses what `convert` refuses, with the same misfit. Only if there's none does it refuse a float of 2^63 or more as a u64, as inexact: "no i64 equals" it, as for a plain answer.
- `copy_as` leaves one handle at most, with no converted parts. A plain number comes back as the case that its type names, as from `convert`.

### Overloads
- From best to worst, a value fits exactly, as another size of the same kind of number, as the other kind, or as `any`. A script's integers are exactly i64, its floats f64, and an object is exactly of its class.
- A list or record type beats a plain `any`, even if it has an `any` inside. An empty list fits all list types equally.
- Of equally good overloads, the first that was declared wins. One that would change a number is never a candidate, so the choice can depend on the value.

### Handles and scopes
- A list's or a record's converted parts are a snapshot, and belong to the handle from that conversion. A handle from `keep` or `close_scope_except` has none until it's converted again. Releasing a handle doesn't release the handles among its parts.
- Answering or rejecting a request closes the scopes that were left open inside it. A scope can't be closed while a request inside it is waiting.
- A handle, a scope or a request from another machine is refused as expired. That rests on a random 62-bit start, so it could fail by a very remote chance.

### Classes and objects
- A layout can only use layouts and classes that were declared before it. Classes and layouts share one set of names, but neither can stand for the other. Wrapping or revoking with a class that wasn't declared is a build error.
- An object equals only itself. Wrapping a class and id again gives the same object until that's revoked or freed, even if nothing could reach it.
- An object fits only its own class and `any`. Where another class was wanted, the reason names both, as in `:wrong_kind(:object_of("Entity"), "File")`.
- A revoked object stays where it is, its handles don't expire, and it still fits `any`. Its class refuses it as `:revoked`, but if its class is wrong as well, that's named instead. `id_of` fails with `:revoked_object`, even for an argument that was converted earlier.
- An unrevoked object is reported when it's freed, even if no script ever had it. Once I've collected with no request waiting, every object that no handle can reach has been freed.

### Check-ins
- A pass of a loop is a step once its condition has been found true. A script's call is one once its arguments have been worked out, even if it then faults, is refused or is stopped by `max_call_depth`. Its check-in comes first, before the arguments are checked and converted. My own calls aren't steps.
- There's one count of steps, which runs on through all my calls, nested or not. A rejected step stays in it, and steps N, 2N and so on always get a check-in. The extra one after a rejection comes even in a later call.
- No step gets two check-ins. So if I reject one while an outer one waits, answering that still lets its own step go ahead, and the step after it gets the new check-in.
- Scripts can't ask for a check-in, and I can still declare a function named "check-in".
- An interval below 1 is a build error, which comes before any mistake in the script.

### Scripts and their limits
- Integer overflow and integer division by zero are faults, and so is `less` or `at_most` between a float and an integer that no float equals. Conditions have to be bools, a local can't shadow another, and lists count from 0.
- A fault or a rejection ends my innermost call of a script. Scripts can't catch one.
- `max_call_depth` is a million by default, and counts the script calls in all waiting requests together.
- `max_host_depth` is 1,000 by default. While that many requests or check-ins are waiting, another call of mine is a fault, even one that wouldn't ask for anything. It's checked before `max_call_depth`.
- For `max_nesting`, each expression is a level, even a literal or a local, and its operands, items, fields and arguments are one deeper. Each block of an `if` or a `while` is a level too, the same one as its condition. A function's body and a statement aren't levels. So `1 + x + x` is three deep, and each `if` inside an `otherwise` is one deeper, but a long block or list isn't deep.
- A script that nests too deep is refused as `:nested_too_deep`, naming the first such function, whatever other mistakes it has.
