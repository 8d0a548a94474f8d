# Notes

## Open questions about the spec
- Does "a window a week should not make a long replay much slower" cover thousands of jobs of *different* sizes that fit between no two stops, when the stops are announced one by one? Each announcement displaces some, and R10 then really moves the rest, many times over, so it takes over a minute (README.md, Speed). It's taken to be one of the long queues that have no time limit.

## Rules that must always hold
1. My job is promised the earliest start at which it fits (P1).
2. Freed time never makes my reservation later, and never overbooks the machine (P2).
3. An outage or a window takes my reservation only if it no longer fits (P3).
4. Unless it's displaced, my job starts between its submission and its promise. It's only displaced in a second when an outage begins or a window is announced (P4).
5. Every job ends, and running jobs never use more cores than outages and open windows leave (P5).
6. Skipping idle seconds changes nothing: the output is what stepping through each would give (P6).
7. A faulty input gets one line of error, and no output.
8. A window never kills my job. Jobs are killed only in a second when an outage begins (P7).
9. My window never opens before its START. Once it's booked, it never moves earlier, and only an outage can delay it (P8).
10. An `extend` never lowers my job's estimate, and never stops or restarts it (P9).
11. An `extend` takes only cores that nobody holds. What it gets doesn't depend on later `extend` records, or on outages and windows that become known in its second (P10).
12. An `extend` that gains no time changes no output (P11).
13. Input without `extend` gives the same output as it did before that record was added, at least as fast.

## Other rules that a user would notice
- A byte outside ASCII is ignored inside a comment. Anywhere else it's `syntax`, and so is a byte-order mark.
- An ID of over 64 characters is `syntax`.
- `cores` counts toward the 100,000 records.
- Output that can't be written is `error: cannot write output`, with exit 3, even if it's only that a pipe's reader has gone, as with `| head`.
- A CR ends a line only before an LF. Any other CR outside a comment is `syntax`.
- Apart from `-` and `--plan`, any argument that starts with a dash is an unknown option. That includes `--help`, `--` and `--plan=3`.
- If standard input can't be read, the error calls it `-`. Control characters in a file's name are escaped, so that the error stays on one line.
