# Reviews

## 2027-01-08, at 6cf5f49
No bug found. The first two points for the owner matter most, since each weakens what check-ins are for.

### Tried
All from a separate project that imports the package:
- 20,000 random scripts against a new plain interpreter, with N from 1 to 7. They had nested blocks, calls by value, objects, calls back from requests and check-ins, rejections, both depth limits, and a collection at every request. Every request, result, fault and count of reports agreed.
- 249,480 pairs of an edge number and a type, through `convert` and `copy_as`, against exact arithmetic. All agreed.
- Empty and odd names, another machine's handles and requests, and depth limits of 0, 1 and 2^56.
- 100,000 functions, layouts, locals or `else if`s, 3,000 overloads, a list nested five million deep, a million kept handles, and a million ids spaced by powers of two. Each took under a second.
- Four slips in a scratch copy, which together left all 288 claims proved: refusing every text handle, recording a declared f32 as an f64, storing the tags in reverse, and raising `max_host_depth`. README.md now says that those jobs are only tested.

### For the owner to decide
1. **Scripts can take more than N steps without a check-in, if you call one while a check-in waits.** N is 3, and `run(n)` is a loop of n passes. Call `run(3)`, and at its check-in call `run(5)`. Answer every check-in. The order is pass, pass, check-in, pass, pass, check-in, and then four passes. The ticket's "must hold" allows three. NOTES.md has this as its open question, and counts the last of those passes at the first check-in. Should the rule allow one more step for each outer check-in that's waiting?
2. **Rejecting every check-in after a deadline may never stop a runaway script.** N is 1,000, main is `while true { notify(listener) }`, and `listener` calls one empty script function. The host's `notify` calls the listener and answers nil even if it failed, as the demo's `repeat` does. With README.md's deadline of 100 ms, main was still running after 5 s and 85,480 rejections, since every check-in fell in the listener. With an N of 999 it stopped on time. This follows the ticket. Should README.md tell a host to reject the outer requests too?
3. **A recursion through the host gets no check-in.** With that `notify` and an N of 1, `twice() { notify(twice); notify(twice) }` made 48 million requests in 5 s with no check-in, and hadn't ended. `max_host_depth` fails only the innermost calls. This follows the ticket too. Should README.md tell a host to look at the clock on every request?
4. **Checking an answer can take minutes, with no check-in.** A script passes a list that holds itself 2,000 times as `any`, and the host hands it back as a list of lists of lists of `any`. That one `answer` took 27 s, against 3.5 s for 1,000, so it grows as the cube. README.md warns of this for conversions and copies, but not for answers.
5. **A runaway recursion can take gigabytes before the default `max_call_depth` stops it.** A function with 100 locals took 0.9 GB, and one with 300 took 2.6 GB.
6. **A script that's nested too deeply ends the host's program.** `1 + x + x + …` with a million terms overflows the stack in `Machine(…)`, with no BuildError. With 200,000 it runs. Only a generated or hostile script would be that deep.
7. **These gaps are in README.md, and are real.**
   - Doubling a text 29 times took 1.3 GB, with no check-in at an N of 1,000.
   - With no scope open, converting a list of 100 and releasing the result, 200,000 times, took 326 MB.
   - Without `collect`, a loop that opens and drops files got its first report after 4,096 of them. With a million lists alive, that was after 972,791.

## 2027-01-08, a second review, at 4284a28
No bug found. The first review ran scripts and plain numbers, so this one tried nested values, overloads, handles, long runs and other targets. The first two points for the owner matter most.

### Tried
All from a separate project that imports the package, or a scratch copy:
- 40,000 random hosts, with 6.3 million calls in all, against a new model in Python. They had overloads whose layouts list the same fields in different orders, ties, cycles, copies, values changed or revoked while a request waits, expired handles, and scopes and requests ended out of turn. Every choice, part, path, reason, report and count of live values agreed.
- 3,000 of those hosts again as JavaScript, and as WebAssembly. All agreed.
- 50 million passes that make garbage, 5 million nested faults and rejections, and 10 million objects that were revoked or whose reports were taken. Each ran in 13 MB or less.
- A million open scopes, two overloads of 100,000 fields, eleven overloads that all take a list of a million, and 100,000 `or`s. Each took under a second.
- Eight machines in tasks, each stopped by `max_host_depth`. README.md's three programs print what it says, and the demo, the benchmark and `stet release` work.

### For the owner to decide
1. **Building a long text a piece at a time takes minutes.** A loop of `t = join(t, line)`, with a line of 40 bytes, took 0.08 s for 10,000 lines, 5 s for 50,000, 46 s for 100,000 and over six minutes for 250,000, which is 10 MB. Nothing promises better, and other languages whose texts never change have the same trap, so it isn't listed as a bug. Should appending be fast, or should README.md warn of it?
2. **A lost scope keeps its objects for good.** With no scope open, open one, wrap Entity 1, pass it to a script that makes a request, and lose the scope, as a failure in your own code would. Reject every request, as README.md shows, and collect. There's no report. `innermost_request` gives back a lost request, but nothing gives back a lost scope. Should README.md tell a host to open a scope outside the code that may fail?
3. **Reports pile up if you never take them.** After a script had dropped 10 million objects, the program had used 359 MB, though `object_count` was 4. README.md doesn't say that a host with no use for reports still has to take them, or revoke.
4. **`collect` stays slow once the heap has been large.** With four values alive, it took 2.3 ms if a million lists had been alive earlier, and under a microsecond if not. That matters to a host that collects after every call, to get its files back.
5. **As JavaScript or WebAssembly, a sum of 2,000 terms panics in `Machine(…)`.** One of 1,000 runs. This is point 6 of the first review, at a depth that a generated script could well reach.
6. **Two crossings allocate where a reader of README.md might not expect it.**
   - The room for 64 nested crossings runs out at the 33rd if each script asks through one helper function, or each handler opens a scope. That allocated 512 and 2,080 bytes, once. Rule 6 in NOTES.md allows it.
   - Passing `class_of(object)` to `wrap`, or `args(request)` to `call`, compiles only with a copy. That allocated 6 bytes each time for "Entity", and 24 for one argument.
