# Notes

## Open questions about the spec
- **Which overload wins when each is exact in a different argument?** Either choice would let a conversion beat an exact match, so the call is refused as ambiguous.
- **Is -0.0 exactly the integer 0?** It's taken to be, since the two are equal.
- **What is a simple crossing?** It's taken to be a request and its answer, or a call from the host and its result, that makes no new script value. The machine's stacks still grow when they're needed deeper than ever before.

## Rules that must always hold
1. A number never changes as it crosses. One that would is refused, and I'm told the path to it.
2. Among my overloads, an exact match always beats a conversion.
3. A handle from a closed scope never reaches another value.
4. A value that I hold stays as it is until I let it go, whatever is collected meanwhile.
5. Requests are answered innermost first, and once each. A refused answer leaves its request waiting.
6. A simple crossing allocates nothing.
