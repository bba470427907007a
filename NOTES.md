# Notes

## Open questions about the spec
None.

## Rules that must always hold
1. A number never changes as it crosses. One that would is refused, and I'm told the path to it.
2. Among my overloads, an exact match always beats a conversion, inside lists and records too.
3. A handle from a closed scope never reaches another value.
4. A value that I hold is never freed or swapped for another until I let it go.
5. Requests are answered innermost first, and once each. A refused answer leaves its request waiting.
6. A simple crossing allocates nothing. That's a request and its answer, or a call of mine and its result, that makes no new script value. Passing an existing object either way, wrapping it again and reading it are simple crossings too. The machine's stacks still grow when they're needed deeper or wider than ever before, `keep` may allocate when more is kept than ever before, and releasing a kept handle may allocate.
7. A refusal leaves no handle or scope behind.
8. When a script gets my answer, every number in it is of the kind that I declared, however deep, and equals the one that I gave.
9. A copy made as a type is accepted as an answer of that type, until I revoke an object in it, and making it changes no value that already exists.
10. However many requests I lose, I can end them all, innermost first, and carry on.
11. An id that I read is the one that I wrapped that object with, and I haven't revoked it.
12. When I take a report, no script or handle can reach an unrevoked object of that class and id. No object is reported twice.
13. With check-ins on, scripts never take more than N steps without one. A step that gets a check-in counts when that's made, even if I answer much later.
14. Once I reject a check-in, no script starts another step before I get another check-in.
15. A text never changes, whatever is joined to it.
16. With the default `max_nesting`, no script is so deep that making a machine ends my program.

## Other rules
- NaN and the infinities convert to f32 and f64, and to no integer type.
- -0.0 is exactly the integer 0.
- My u64 of 2^63 or more is always refused, even where a float was declared. So is a float that large, if I give it where a u64 was declared. A script's 2^63 can thus reach me as a u64 that I can't hand back.
- A record with more fields than its layout is refused.
- A call is refused as ambiguous if no overload is the best for every argument, item and field, such as `[1, 2.0]` between a list of i64 and a list of f64.
- Of equally good overloads, the first that was declared wins. One that would change a number is never a candidate, so the choice can depend on the value.
- Among overloads, a list or record type beats a plain `any`, even if it has an `any` inside. An empty list fits all list types equally.
- A list's or a record's converted parts are a snapshot, and belong to the handle from that conversion. A handle from `keep` or `close_scope_except` has none until it's converted again. Releasing a handle doesn't release the handles among its parts.
- A list or a record that the host passes is shared with the script.
- A refusal names the first wrong part, in item order and the layout's field order, though a record's missing or extra field comes before what's in its fields. A number of the wrong kind inside an answer or a new record's field is refused as inexact if its type has no equal number, and otherwise as the wrong kind.
- `copy_as` refuses what `convert` refuses, with the same misfit. Only if there's none does it refuse a float of 2^63 or more as a u64, as inexact: "no i64 equals" it, as for a plain answer.
- `copy_as` leaves one handle at most, in the innermost scope, with no converted parts. A plain number comes back as the case that its type names, as from `convert`.
- A layout can only use layouts and classes that were declared before it.
- Classes and layouts share one set of names, but neither can stand for the other. Wrapping or revoking with a class that wasn't declared is a build error.
- An object fits only its own class, which is an exact fit, and `any`. A revoked one fits only `any`. If its class is wrong as well, that's named instead.
- An object that nothing can reach is still the same object if I wrap it again before it's freed, and it isn't reported.
- An unrevoked object is reported when it's freed, even if no script ever had it. Wrapping or revoking its class and id withdraws the report.
- Once I've collected with no request waiting, every object that no handle can reach has been freed.
- Closing a scope, or answering a request, also closes the scopes that were left open inside it. A scope can't be closed while a request inside it is waiting.
- A handle, a scope or a request from another machine is refused as expired. That rests on a random 62-bit start, so it could fail by a very remote chance.
- A fault or a rejection ends the host's innermost call of a script. Scripts can't catch one.
- `max_call_depth` is a million by default, and counts the script calls in all waiting requests together.
- `max_host_depth` is 1,000 by default. While that many requests are waiting, another call of mine is a fault, even one that wouldn't ask for anything.
- An N below 1 is a build error, which comes before any mistake in the script.
- A script that nests too deep is refused for that, naming the first such function, whatever other mistakes it has.
- No step gets two check-ins. So if I reject one while an outer one waits, answering that still lets its own step go ahead, and the step after it gets the new check-in.
- A waiting check-in counts toward `max_host_depth`, as any request does. A call that `max_call_depth` stops is still a step, and any check-in for it comes before the fault.
- In a script, integer overflow and integer division by zero are faults, and so is `less` or `at_most` between a float and an integer that no float equals. Conditions have to be bools, a local can't shadow another, and lists count from 0.
