# Reviews

## 2027-01-09, at 8d3b09c

Two bugs, and neither gives a call a wrong result. Costs are the defaults, with no jitter.

### Bugs

**1. A `close` that's refused at once can cost minutes of real time on a large machine.**
```text
0: p = spawn
0: h = open p 7 rw
0: close h
wait
0: close h      # and the same on every other core, up to 4095
```
This should run in seconds. The last 4,096 calls are each refused after one look at a table, and send
nothing. With `use h r` in their place, the run has the same messages and simulated time. `run`, by
fitted trees, gave the right answers but took:

| Machine | With `close h` | With `use h r` |
|-|-|-|
| `Machine.sockets(64, 64, near: 40, far: 300)` | 66 s | 3 s |
| A 64 by 64 mesh, whose delays are 20 ns and 5 more for each hop | 415 s | 2 s |

By direct contact, the `close` script takes 3 s on those sockets.

**2. A crowd can retry more often than NOTES.md allows.** It says that n cores that change one process
make up to n(n - 1) / 2 retries, which is 10 for five. Give `Machine.measured` these rows:
```text
[0, 900, 900, 300, 300], [900, 0, 40, 100, 100], [900, 40, 0, 300, 900],
[300, 100, 300, 0, 300], [300, 100, 900, 300, 0]
```
Run `0: p = spawn`, `wait`, and then `open p 7 r` on each core. By fitted trees they retry 0, 1, 3, 3
and 4 times, which is 11. With random delays, costs and starts, 3 cores reached 5 retries and 5 cores
reached 21. No machine from `Machine.sockets` that I tried went over. It's minor, and the note may be
what's wrong.

### For the owner to decide

- **May a refusal cause a retry by taking up its core's time?** The ticket and rule 11 say that it never
  makes another call retry, but the ticket also charges it the cost of a call. On
  `Machine.sockets(1, 4, near: 40, far: 300)`, follow bug 1's first four lines with `3: open p 8 r`,
  `0 +550: open p 9 r` and `2 +270: open p 10 r`. Nothing retries. Add `1 +120: use h r`, which is
  refused at once, and core 0 retries and takes 1,230 ns in place of 830. The two rules can't both hold
  to the letter.
- **Is the time that fitting takes acceptable?** README.md gives the memory for large machines, but not
  this. When every core spawns once, the 4,096 cores above take 107 s by trees and 15 s directly. On
  1,024 cores in a line, 100 ns for each hop, it's 76 s against 2 s, for the same simulated time.
- **The exception to refusing at once,** which NOTES.md asks about, works as it says. The ticket's case 5
  with `p0.0/h0` for the wrong id gives `object 7` at 1,190, and not `no such handle` at 930. I saw no
  harm in it.
- **Does a share that returns after its handle's removal count as using it?** NOTES.md allows it. With
  direct contact on four cores, 40 ns apart but for 900 between cores 0 and 3, race `0: share h q r`
  with `1: close h`. The close returns `done`, and the share returns a new handle 310 ns later. One
  shared table could have given those answers.

### What else I tried, and found right

- README.md's two programs, from another project.
- 200,000 random `Kernel` runs, of 5 million calls, on one to six cores and all four ways. They had
  guessed ids, jitter, many ties, and delays and costs from 0 to the largest. Every call returned, the
  answers fit the tests' model of one shared table, and the tables ended identical.
- 20,000 random scripts with each kind of lock, against a new model written from README.md and NOTES.md.
  Every result, time, transfer and skip agreed.
- 20,000 random machines. A lone change took what its tree predicts and was never slower by the fitted
  tree, and equal sockets shared the relaying equally.
- Scripts that are empty or malformed, or have CR LF, odd names, the largest object or the latest start.
  Scripts of 200,000 handles, waits, chained shares or skips, and a million lookups on 4,096 cores.

## 2027-01-09, a second review, at a06a0d7

Two more bugs, and neither gives a call a wrong result. The code hasn't changed since the review above,
so its bugs are still open. Costs are the defaults, with no jitter.

### Bugs

**1. On a large machine, a few conflicts can cost minutes of real time, with no more messages to
simulate.** Take `Machine.sockets(n / 16, 16, near: 40, far: 300)`, and let two cores share each process:
```text
0: p0 = spawn       # and so on, with core i spawning pi, for the first n / 2 cores
wait
0: open p0 7 r      # and so on, with core i opening in p(i mod n / 2), for all n cores
```
Only n / 2 proposals are retried, and the run sends fewer messages than one in which every core spawns
and opens its own process. So it should take about as long as that one. `run`, by fitted trees, took:

| Cores | Two cores to a process | A process each |
|-|-|-|
| 1,024 | 17 s, for 8.3 million messages | 4 s, for 8.4 million |
| 2,048 | 153 s, for 33 million | 19 s, for 34 million |
| 4,096 | 18 minutes, for 128 million | 103 s, for 134 million |

Direct contact has it too. On `Machine.sockets(64, 64, near: 40, far: 300)`, run `0: p = spawn`,
`0: h = open p 7 rw`, `wait`, and then `close h` on every core. That takes 89 s, against 9 s with `spawn`
in place of each `close h`, though both send 67,125,240 messages. README.md only warns of conflicts that
make the messages grow. This isn't the first review's bug 1, since no call here is refused at once.

**2. A waiting lookup's latency includes the messages of the changes that waited with it.** NOTES.md says
that it's "answered as soon as the change in its way ends, before any change that's waiting there". Use
direct contact on 32 cores that are 40 ns apart, but for 5,000 each way between cores 0 and 1:
```text
0: p = spawn
0: h = open p 7 rw
wait
0: close h          # done, 40,520 to 60,780
31 +4000: use h r   # no such handle, 44,520 to 51,690
```
Now add `2 +10: close h`, and the same on cores 3 to 30. They all lose, and wait for core 0's close, whose
times don't change. So the `use` should still return at 51,690. It returns at 52,560, which is one send
later for each loser: one loser gives 51,720, and ten give 51,990. It's minor, but it raises the worst
lookup latency that a summary sets beside locks. If a lookup is meant to return only after all else that
the commit lets go on, then the note is what's wrong.

### For the owner to decide

- **Should a skipped call keep its `+NS`?** In `1 +50000: use h r` and then `1: spawn`, where h's `open`
  was refused, the spawn doesn't wait for the 50,000 ns. So if a race skips a call in just one of the
  runs that are compared, that core's later calls start at quite different times. No document says.
- **Should `Tree.children` panic for a core that the machine lacks?** On four cores, `children(4)` stops
  the program with "The index is out of range". `Kernel.tree(4)` and `Kernel.tables(4)` give none, and
  `Machine.delay` states its range. It's the caller's mistake, so I haven't counted it.

### What else I tried, and found right

- 10,000 random scripts on 2 to 40 cores, all four ways, with uneven links, odd costs and jitter. The
  answers fit a new model of one shared table, no id was given twice, and the tables ended identical.
  Every skip and every call's start was as expected, and the messages fit the retries.
- The same scripts, with other numbers on the delays' diagonal, and started up to nearly 10^18 ns later
  or just short of a power of 512. Nothing changed but the shift in time.
- The same scripts on the code from before the ticket, at ea12fdb. Runs with locks were identical, and
  runs with replicas only differed if a handle was refused with no messages or retries.
- 20,000 `Kernel` runs by `drain`, against the same by `call` and by `next_outcome`, after refused
  submits, with the trees built first, and copied halfway. All gave the same outcomes.
- Crowds of opens, and rings and random pairs of shares, on 32 and 128 cores in five layouts, with and
  without jitter. All ended, and none went over n(n - 1) / 2 retries.
- A machine that takes no time, and locks with a call cost of zero, in small races. I saw no harm.
- README.md's figures for memory and for the demo, the benchmark, 100,000 spawns and kills, and 100,000
  lists of a process that has closed 100,000 handles.
- The demo with a missing file, a folder, a link, a pipe, its own output, a line cut short, a byte order
  mark, bad UTF-8, terminal escapes, and names such as `wait` and `spawn`.
