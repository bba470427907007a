# Reviews

## 2027-01-08, at 6cf5f49
No bug found. The first two points for the owner matter most, since each weakens what check-ins are for.

### Tried
All from a separate project that imports the package:
- 20,000 random scripts against a new plain interpreter, with N from 1 to 7. They had nested blocks, calls by value, objects, calls back from requests and check-ins, rejections, both depth limits, and a collection at every request. Every request, result, fault and count of reports agreed.
- 249,480 pairs of an edge number and a type, through `convert` and `copy_as`, against exact arithmetic. All agreed.
- Empty and odd names, another machine's handles and requests, and depth limits of 0, 1 and 2^56.
- 100,000 functions, layouts, locals or `else if`s, 3,000 overloads, a list nested five million deep, a million kept handles, and a million ids spaced by powers of two. Each took under a second.
- Four slips in a scratch copy, which together left all 288 claims proved: refusing every text handle, recording a declared f32 as an f64, storing the tags in reverse, and raising `max_host_depth`. README.md now says that those jobs are only tested.

### For the owner to decide
1. **Scripts can take more than N steps without a check-in, if you call one while a check-in waits.** N is 3, and `run(n)` is a loop of n passes. Call `run(3)`, and at its check-in call `run(5)`. Answer every check-in. The order is pass, pass, check-in, pass, pass, check-in, and then four passes. The ticket's "must hold" allows three. NOTES.md has this as its open question, and counts the last of those passes at the first check-in. Should the rule allow one more step for each outer check-in that's waiting?
2. **Rejecting every check-in after a deadline may never stop a runaway script.** N is 1,000, main is `while true { notify(listener) }`, and `listener` calls one empty script function. The host's `notify` calls the listener and answers nil even if it failed, as the demo's `repeat` does. With README.md's deadline of 100 ms, main was still running after 5 s and 85,480 rejections, since every check-in fell in the listener. With an N of 999 it stopped on time. This follows the ticket. Should README.md tell a host to reject the outer requests too?
3. **A recursion through the host gets no check-in.** With that `notify` and an N of 1, `twice() { notify(twice); notify(twice) }` made 48 million requests in 5 s with no check-in, and hadn't ended. `max_host_depth` fails only the innermost calls. This follows the ticket too. Should README.md tell a host to look at the clock on every request?
4. **Checking an answer can take minutes, with no check-in.** A script passes a list that holds itself 2,000 times as `any`, and the host hands it back as a list of lists of lists of `any`. That one `answer` took 27 s, against 3.5 s for 1,000, so it grows as the cube. README.md warns of this for conversions and copies, but not for answers.
5. **A runaway recursion can take gigabytes before the default `max_call_depth` stops it.** A function with 100 locals took 0.9 GB, and one with 300 took 2.6 GB.
6. **A script that's nested too deeply ends the host's program.** `1 + x + x + …` with a million terms overflows the stack in `Machine(…)`, with no BuildError. With 200,000 it runs. Only a generated or hostile script would be that deep.
7. **These gaps are in README.md, and are real.**
   - Doubling a text 29 times took 1.3 GB, with no check-in at an N of 1,000.
   - With no scope open, converting a list of 100 and releasing the result, 200,000 times, took 326 MB.
   - Without `collect`, a loop that opens and drops files got its first report after 4,096 of them. With a million lists alive, that was after 972,791.
