# Reviews

## 2027-01-09, at 8d3b09c

Two bugs, and neither gives a call a wrong result. Costs are the defaults, with no jitter.

### Bugs

**1. A `close` that's refused at once can cost minutes of real time on a large machine.**
```text
0: p = spawn
0: h = open p 7 rw
0: close h
wait
0: close h      # and the same on every other core, up to 4095
```
This should run in seconds. The last 4,096 calls are each refused after one look at a table, and send
nothing. With `use h r` in their place, the run has the same messages and simulated time. `run`, by
fitted trees, gave the right answers but took:

| Machine | With `close h` | With `use h r` |
|-|-|-|
| `Machine.sockets(64, 64, near: 40, far: 300)` | 66 s | 3 s |
| A 64 by 64 mesh, whose delays are 20 ns and 5 more for each hop | 415 s | 2 s |

By direct contact, the `close` script takes 3 s on those sockets.

**2. A crowd can retry more often than NOTES.md allows.** It says that n cores that change one process
make up to n(n - 1) / 2 retries, which is 10 for five. Give `Machine.measured` these rows:
```text
[0, 900, 900, 300, 300], [900, 0, 40, 100, 100], [900, 40, 0, 300, 900],
[300, 100, 300, 0, 300], [300, 100, 900, 300, 0]
```
Run `0: p = spawn`, `wait`, and then `open p 7 r` on each core. By fitted trees they retry 0, 1, 3, 3
and 4 times, which is 11. With random delays, costs and starts, 3 cores reached 5 retries and 5 cores
reached 21. No machine from `Machine.sockets` that I tried went over. It's minor, and the note may be
what's wrong.

### For the owner to decide

- **May a refusal cause a retry by taking up its core's time?** The ticket and rule 11 say that it never
  makes another call retry, but the ticket also charges it the cost of a call. On
  `Machine.sockets(1, 4, near: 40, far: 300)`, follow bug 1's first four lines with `3: open p 8 r`,
  `0 +550: open p 9 r` and `2 +270: open p 10 r`. Nothing retries. Add `1 +120: use h r`, which is
  refused at once, and core 0 retries and takes 1,230 ns in place of 830. The two rules can't both hold
  to the letter.
- **Is the time that fitting takes acceptable?** README.md gives the memory for large machines, but not
  this. When every core spawns once, the 4,096 cores above take 107 s by trees and 15 s directly. On
  1,024 cores in a line, 100 ns for each hop, it's 76 s against 2 s, for the same simulated time.
- **The exception to refusing at once,** which NOTES.md asks about, works as it says. The ticket's case 5
  with `p0.0/h0` for the wrong id gives `object 7` at 1,190, and not `no such handle` at 930. I saw no
  harm in it.
- **Does a share that returns after its handle's removal count as using it?** NOTES.md allows it. With
  direct contact on four cores, 40 ns apart but for 900 between cores 0 and 3, race `0: share h q r`
  with `1: close h`. The close returns `done`, and the share returns a new handle 310 ns later. One
  shared table could have given those answers.

### What else I tried, and found right

- README.md's two programs, from another project.
- 200,000 random `Kernel` runs, of 5 million calls, on one to six cores and all four ways. They had
  guessed ids, jitter, many ties, and delays and costs from 0 to the largest. Every call returned, the
  answers fit the tests' model of one shared table, and the tables ended identical.
- 20,000 random scripts with each kind of lock, against a new model written from README.md and NOTES.md.
  Every result, time, transfer and skip agreed.
- 20,000 random machines. A lone change took what its tree predicts and was never slower by the fitted
  tree, and equal sockets shared the relaying equally.
- Scripts that are empty or malformed, or have CR LF, odd names, the largest object or the latest start.
  Scripts of 200,000 handles, waits, chained shares or skips, and a million lookups on 4,096 cores.
