# Notes

## Open questions about the spec
- How long may a long queue take? The spec limits neither the queue nor the time. Here 10,000 mixed jobs that are queued at once and end early take about 8 minutes, and README.md has more timings. Remembering the earliest gap for each size and estimate could make that about ten times faster, but only where many jobs are alike, and the time would still grow with the square of the queue.
- Is a byte outside ASCII a fault inside a comment? Here it isn't, since everything from `#` on is ignored. Anywhere else it's `syntax`, and so is a byte-order mark.
- Is an ID of over 64 characters `syntax` or `range`? Here it's `syntax`, since its length is part of an ID's form and isn't under Limits.
- Does `cores` count toward the 100,000 records? Here it does.
- What if the output can't be written? Here that's `error: cannot write output`, with exit 3, even if it's only that a pipe's reader has gone, as with `| head`.

## Rules that must always hold
1. My job is promised the earliest start at which it fits (P1).
2. Freed time never makes my reservation later, and never overbooks the machine (P2).
3. An outage takes my reservation only if it no longer fits (P3).
4. Unless an outage displaces it, my job starts between its submission and its promise (P4).
5. Every job ends, and running jobs never use more cores than are working (P5).
6. Skipping idle seconds changes nothing: the output is what stepping through each would give (P6).
7. A faulty input gets one line of error, and no output.

## Other rules that a user would notice
- A CR ends a line only before an LF. Any other CR outside a comment is `syntax`.
- Apart from `-` and `--plan`, any argument that starts with a dash is an unknown option. That includes `--help`, `--` and `--plan=3`.
- If standard input can't be read, the error calls it `-`. Control characters in a file's name are escaped, so that the error stays on one line.
