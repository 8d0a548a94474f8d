# Notes

## Rules that must always hold
1. My job is promised the earliest start at which it fits. Unless it's displaced, it starts between its submission and that promise (P1, P4).
2. My job is only displaced if it's killed or its reservation no longer fits, and only in a second when an outage begins or a window is announced. Freed time never makes my reservation later (P2, P3, P4).
3. The machine is never overbooked. Freed time and an `extend` use only cores that nobody holds, and running jobs never use more than outages and open windows leave (P2, P5, P10).
4. Every job ends. It's killed only in a second when an outage begins, and never by a window (P5, P7).
5. My window never opens before its START. Once it's booked, it never moves earlier, and only an outage can delay it (P8).
6. An `extend` never lowers my job's estimate, and never stops or restarts it. What it gets doesn't depend on later `extend` records, or on outages and windows that become known in its second. If it gains no time, it changes no output (P9, P10, P11).
7. Skipping idle seconds changes nothing: the output is what stepping through each would give (P6).
8. A faulty input gets one line of error, and no output.

## Other rules that a user would notice
- A byte outside ASCII, or a CR that isn't just before an LF, is ignored inside a comment. Anywhere else it's `syntax`, and so is a byte-order mark.
- Apart from `-` and `--plan`, any argument that starts with a dash is an unknown option. That includes `--help`, `--` and `--plan=3`.
- If standard input can't be read, the error calls it `-`. Control characters in a file's name are escaped, so that the error stays on one line.
- Output that can't be written is `error: cannot write output`, with exit 3, even if it's only that a pipe's reader has gone, as with `| head`.
