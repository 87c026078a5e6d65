# multikernel

This Stet package simulates a kernel whose cores share no tables, so that you can see what it costs
them to exchange messages in place of taking locks. Each core has its own copy, or replica, of the
process and handle tables, so a lookup sends no messages. A change is prepared and committed along a
broadcast tree that is fitted to the machine's link delays, and conflicts are settled by age.

You describe a machine and write a script of system calls. You get each call's result, messages and
latency, and can compare them with contacting every core directly, or with one copy of the tables that
all the cores share behind locks.

## Run a script

Make a Stet program, and add the package to it. DIR is this folder.

    stet new race tool empty
    cd race
    stet add DIR lab/multikernel

Put this in src/main.stet, and start it with `stet run`. Its machine has four sockets of eight cores,
which are 40 ns apart within a socket and 300 ns apart otherwise. Two of them race to close a handle.

```stet
import lab/multikernel { Machine, Script }

fn main() {
  machine = Machine.sockets(4, 8, near: 40, far: 300)
  script = Script.parse("""
    0: shell = spawn
    0: log = open shell 7 rw
    31: use log r
    wait
    8: close log
    24 +10: close log
    """)

  Console.print("{multikernel.compare(machine, script)}")
}
```

It prints:

```text
line  core  call                   result          retries  messages  at caller           ns
   1     0  shell = spawn          p0.0                  0       124   48 | 124  2340 | 3740
   2     0  log = open shell 7 rw  p0.0/h0               0       124   48 | 124  2340 | 3740
   3    31  use log r              object 7              0         0          0           20
   5     8  close log              done                  0       124   48 | 124  3150 | 4270
   6    24  close log              no such handle        1       124   48 | 124  3140 | 4080

Where the runs differ, a cell shows fitted | direct.
Fitted trees: 496 messages in 7,850 ns
Direct:       496 messages in 11,770 ns
```

Core 8's close is the older, so it wins. Core 24's is retried, and finds the handle gone. `p0.0` is the
process in core 0's first slot, and `p0.0/h0` is its first handle.

"At caller" counts the messages that the calling core sent or received itself. A change that meets no
other takes four messages for each other core, whatever the routing. The tree wins by sharing that
work, and by going around slow links. A call or a result of more than 80 characters, such as a long
`list`, is printed below the table.

`compare` returns both runs, as `fitted` and `direct`, with an `Outcome` for each call.
`run(machine, script, options)` does just one.

## Write a script

A script's line is `CORE: CALL`, and `#` starts a comment.

| Call | What it does |
|-|-|
| `NAME = spawn` | Makes a process. `NAME =` is always optional. |
| `kill PROCESS` | Removes a process and all of its handles. |
| `NAME = open PROCESS OBJECT RIGHTS` | Gives a process a handle. OBJECT is any 64-bit number, and RIGHTS is `r`, `w` or `rw`. |
| `NAME = share HANDLE PROCESS RIGHTS` | Gives a process its own handle to the same object, with the same rights or fewer. |
| `close HANDLE` | Removes one handle. Any that were shared from it stay open. |
| `use HANDLE RIGHTS` | Looks up the handle's object, if the handle has those rights. |
| `list PROCESS` | Looks up a process's handles. |

The cores run at the same time, and each makes its own calls in order. A call also waits for the calls
that make its names, and is skipped if one of those was refused. A line that says `wait` lets every
call above it return first. `CORE +NS: CALL` begins no sooner than NS nanoseconds after the last
`wait`, or after the start.

## Compare messages with locks

`multikernel.summarize(machine, script)` runs a script four ways, with the same `jitter` and `seed` if
you give them. For the script above it prints as:

```text
way            lookups  median  99th  worst  changes  median  99th  worst  messages  transfers  elapsed
fitted trees         1      20    20     20        4    2340  3150   3150       496          0     7850
direct               1      20    20     20        4    3740  4270   4270       496          0    11770
big lock             1     620   620    620        4      20  1230   1230         0          3     1900
process locks        1     620   620    620        4      20  1230   1230         0          3     1900
Times are in nanoseconds.
```

Lookups are `use` and `list`, and the other calls are changes. Refused calls count, and skipped ones
don't. A percentile is the smallest latency that at least that share of the calls don't exceed, and the
median is the 50th. A kind with no calls shows `-`.

The summary has `Figures` for `fitted`, `direct`, `big_lock` and `process_locks`, and `Run.figures()`
gives a single run's. Each has `messages`, `transfers` and `elapsed`, and its `lookups` and `changes`
have `calls`, `median`, `percentile_99` and `worst`. Those three are none if there were no calls. So
`summary.big_lock.lookups.median` is 620 here.

To use locks in one run or in a `Kernel`, pass `Options { locking: :big_lock }` or `:process_locks`.
Calls, refusals, ids and scripts mean what they do with replicas, but there are no messages, retries or
trees, so `routing` has no effect. Every core shows the one copy as its tables.

The locks are simpler than real ones, so read "How locks are modeled" before you rely on a comparison.

## Make calls yourself

A `Kernel` takes calls without a script, so that each can depend on what came before. This one runs on
measured delays. You pass those in, since the package doesn't probe the computer that it runs on.

```stet
import lab/multikernel { Costs, Kernel, Machine, Options }

fn main() {
  // Your measurements, in nanoseconds from each core to each other.
  delays: List<List<u32>> = [[0, 40, 900], [40, 0, 50], [900, 50, 0]]
  machine = Machine.measured(delays, Costs { send: 25, receive: 35, call: 20 })
  var kernel = Kernel.new(machine, Options { jitter: 15, seed: 1 })
  :process(pid) = kernel.call(0, :spawn).reply else panic("a spawn succeeds")

  // These two race.
  kernel.submit(0, :kill(pid))
  kernel.submit(2, :kill(pid), at: kernel.now() + 5)
  for outcome in kernel.drain() {
    Console.print("core {outcome.core}: {outcome.reply} after {outcome.latency()} ns")
  }

  Console.print("identical: {kernel.tables(0)?.bytes() == kernel.tables(2)?.bytes()}")
}
```

`call` makes one call and waits for it. `submit` only queues one, and then `next_outcome()` runs until
one call returns, or `drain()` until all have. `tree(core)` gives a core's tree.

## The demo and the benchmark

    stet build demo/main.stet -o tmp/demo && tmp/demo      # or: tmp/demo SCRIPT
    stet build bench/main.stet -o tmp/bench && tmp/bench

The demo tours the calls, shows a tree, and times a change on 8 to 256 cores. On 64, it takes 2,620 ns
by the tree and 7,580 ns directly. That's for a change by itself. When all 64 spawn at once, the trees
take 15,220 ns and direct contact 15,180 ns.

It ends with two summaries on 32 cores. When each looks up one handle ten times, replicas win, with
4,880 ns by the trees against 52,240 ns with either kind of lock. When each spawns a process and opens a
handle in it, locks win: 40 ns with process locks and 9,960 ns with the big lock, against 14,920 ns.

Trees can still lose on a busy machine. Where several cores are equally near, different roots pick
different relays, but each tree is fitted as if its change ran alone, so they all use a core that's
better placed. If one of 64 cores is 40 ns from the rest, which are 300 ns from each other, that crowd
takes 161,370 ns by the trees and 15,440 ns directly.

The benchmark times the simulator itself on large runs.

## Limits

**Cores.** A machine has at most 4,096 cores, and `Machine.sockets` and `Machine.measured` fail with
`too_many_cores` if they're asked for more. `Tree.children` panics for a core that the machine lacks,
while `Kernel.tree` and `Kernel.tables` give none.

**Simulated time.** A delay or a cost has to fit in 32 bits, and no call can be set to begin after
`latest_start`, which is 10^18 ns.

**Memory.** A kernel's memory grows with the square of the cores. With 4,096 it needs 2 GB for one
change, and about 7 GB when they all make a change at once, against 450 MB for 1,024. `compare` keeps
two kernels, so it needs twice as much, while `summarize` keeps one at a time. A run with locks has no
replicas or trees. When 4,096 cores all spawn it needs 140 MB, nearly all for the machine's delays.

**Real time for calls.** The simulator handles about 10 million messages a second on 64 cores. A message
takes about as much real time with conflicts as without. It does take up to four times as long once the
cores are out of step, as they are after many conflicts or if they begin at different times. If every
core changes the same process, retries make the messages grow with about the cube of the cores: 512 that
each open a handle send 268 million by direct contact, which takes over a minute. With locks, a million
lookups on 4,096 cores take under a second.

**Real time for trees.** Each core's tree is fitted when it first proposes a change, even one that then
loses, so a call that's refused before that costs none. Fitting takes about 9 ms a core on 64 sockets of
64, or 36 s for all. That time depends greatly on the machine's shape. These are whole runs in which
each of 1,024 cores spawns once:

| Machine | By fitted trees | By direct contact |
|-|-|-|
| 64 sockets of 16 | 2 s | 0.4 s |
| A 32 by 32 mesh, with 20 ns and 5 more for each hop | 6 s | 1.5 s |
| A line, with 100 ns for each hop | 50 s | 1.5 s |

## What's proved and what's tested

In short, it's proved that the replicas are the same once messages drain, that at most one of two
conflicting proposals in progress commits, and that a handle can't be used once its removal has
returned. It's only tested that every call returns, and that the times and counts are right.
`stet prove --thorough` checks the proofs, and `stet test --thorough --scripts` runs the tests.

**Proved across cores,** in src/network.stet. It covers the real cores and trees on two or more cores,
for any calls, ages and order of messages, as long as each link delivers once and in order.
- Once messages drain, every core's tables are equal, and so are their bytes.
- When a proposal commits, no other that touches one of its processes is in progress. So of two that
  conflict, at most one commits. That doesn't stop the loser from committing on a retry, as the second
  of two racing opens does. NOTES.md says what "in progress" means.
- A call keeps its age until it returns, and every `prepare` for it carries that age.
- When a close or a kill returns `done`, no core has the handles that it removed. None ever has them
  again, even in a reused slot. From then on, a `use` or a `share` of one can only give
  `no such handle`. But a share that committed before the removal may still return its new handle.
- A `use` gives its object exactly when its core's tables have the handle with those rights as it's
  answered. A `share` only commits while they do, and proposes that object with just the rights that it
  asked for.
- Apart from the exception under "Bad handles", a call on a bad handle is refused as it begins. It has no
  retries, and changes no tables, locks or messages. It does take its core's time, which can change how
  other calls race. The exception never applies to a handle that the core has seen removed.
- No call is told `no such handle` as it begins if the changes that have committed leave its handle
  open, even if they have yet to reach its core.

**Proved of the shared, locked tables,** in src/fair_locks.stet and src/locked_tables.stet, for any
calls and ages.
- A call asks for the big lock, or for just the locks of the slots that it names or spawns into. No two
  calls hold one lock at once.
- A call is never given its locks while an older one is waiting for any of them.
- The queue for the locks can't deadlock. If any waiting call has no holder or older waiter in its way,
  the queue has a call to go next.
- Once a close or a kill has returned `done`, a `use` or a `share` of a handle that it removed can only
  give `no such handle`, even in a reused slot.
- A `use` or a `share` never succeeds without the handle's rights.

**Proved of the parts:**
- No machine has more than 4,096 cores. Asking for more fails with the number asked for, and any
  other machine is accepted, if it has a core and a delay for each link.
- A tree reaches every core exactly once, and a fitted tree's predicted time, `round_trip`, is never
  above the direct one's.
- A core only says yes to a change, or commits its own, once all its children in the tree have said yes.
  It only says that it's done, or returns its own change, once all the children that it asked are done.
  src/protocol.stet has the exact rules.
- If the tables could take either of two writes to different processes, both orders give the same
  tables. That isn't so of calls, since a `share` reads one process and writes another.
- A new handle wasn't in use, and every other handle keeps its meaning.
- Beginning or answering a lookup sends nothing. The check for whether a lookup has to wait holds it
  back while its core has said yes to a change that would alter the answer.
- `Tables.handles` has just a process's open handles.
- With replicas, each core has its own locks on processes. Two changes never hold one of them at once,
  and none is taken from its holder. A change only queues for a lock behind younger changes, and the
  oldest is never refused one or put out of its queue.
- `Run.elapsed` is the latest time at which one of the run's calls returned.
- The median, 99th percentile and worst of a list of latencies are as defined above. Collecting those
  lists from a run is only tested.

**Where the proofs stop.** They say what never happens, so cores that stalled or panicked would satisfy
them. They don't cover `Kernel`, which keeps the clock and runs the cores or the locked tables. These
are only tested:
- A running core always goes by the check for whether a lookup has to wait.
- `Kernel` delivers each message once and in order, after its link's delay and at most `jitter` more,
  and reports what the cores did. A lone change takes the time that its tree predicts, so without
  jitter it's never slower by the fitted tree. That tree may not be the best there is.
- The trees of different roots share the relaying, and none depends on which calls came first. A tree
  is only fitted once its core proposes a change, and the proofs across cores start with all of them.
- The changes that are waiting on a core, and the losers there, go on as soon as they can and in the
  order that they came. test/speed.stet times conflicts and refusals against runs that have none.
- A call's age and latency count from when it's due and its core has no earlier call. One that's
  refused at once takes just the cost of a call, once its core is free.
- Every call returns and messages do drain. Only an older call causes a retry, and a waiting lookup
  goes before a waiting change. Its latency includes none of the messages that its core sends after
  answering it.
- With locks, `Kernel` queues all the calls that begin together before it grants any, and grants each as
  soon as it can. Every call returns, with the time and the transfers that the model above gives it.
- All four ways, calls get the answers that one shared table would have given, in an order that fits
  when they ran. That includes what a `list` shows, and that a valid change succeeds.
- A killed process's slot is reused, and tables that differ have different bytes.
- A script's call begins as soon as its names are known, its core has no earlier call, and every `+NS`
  on that core since the last `wait`, up to its own, has passed.
- A machine with one core, and the rest of scripts, reports and summaries.

The tests try every order of messages in several races on two to four cores, and random orders of
crowds on up to 15, checking the rules after each step. They also run crowds through `Kernel` on up
to 12, with replicas and with locks.

**Checked at run time:** each core checks that a change fits its own tables before applying it, and
panics if it doesn't. The locked tables do that too, and check that a call holds its locks when it
takes effect.

## The fine print

NOTES.md has the rules that must always hold, and some smaller ones that this page leaves out.

### How replicas are timed

A core does one thing at a time, and `Costs` says how long it takes to begin a call, send a message and
receive one. By default those take 20, 30 and 30 ns. Links deliver in order, lose nothing and have no
limit on their bandwidth. `jitter` adds a random delay to each message, and the same seed repeats a run.
A change returns once its core has sent everything from its last step.

A lookup waits while its core has prepared a change that could alter its answer. It's answered as soon
as that change ends, before any change that's waiting there. It returns once the core has received the
commit or abort, and has passed it on to its children in that tree. After a commit, a core with no
children first says `done`. Whatever else the core then sends doesn't count in the lookup's latency. It
does keep the core busy, though the core's next call can begin as soon as the lookup returns.

### How locks are modeled

- The **big lock** covers everything. With **process locks**, each slot of the process table has a lock,
  which covers its handles too. A call needs the lock of each process that it names, alive or not, so a
  share may need two. A spawn picks its slot as it begins, and needs that slot's lock.
- Every call takes its locks, even a lookup or a call that's then refused. It gets them all together, as
  soon as they're free and no older waiting call needs any of them. Calls that begin in the same
  nanosecond go by core.
- A lock stays with the core that last held it. Fetching it from another core is one **transfer**, and
  takes the delay there and back, with jitter in each direction. Two locks are fetched side by side, so
  the slower sets the time. A lock that has never been held needs no transfer.
- A call holds its locks through the fetch and then the cost of a call. At that moment it takes effect,
  frees them and returns.

**The model leaves out** several things that real locks do. Readers never share a lock, as they would
with a reader-writer lock or RCU, so lookups of one process queue up. That favors replicas. On the other
hand, only the lock moves between cores, and the table entries that it covers cost nothing to fetch.
Waiting makes no traffic, sending and receiving cost nothing, and the core that gives up a lock isn't
held up. Those favor locks. Locks also go strictly by age, and never to a nearer core first.

### Skipped calls

A call is skipped as soon as its names, and those of its core's earlier calls, are settled, even if those
earlier calls haven't run. A name is settled once the call that makes it has returned or been skipped.

A skipped call keeps its `+NS`, so its core's later calls, up to the next `wait`, begin no sooner than
that. No other core waits for that time, nor does a `wait`, and it doesn't itself count as elapsed. If it
puts a later call past the latest start, 10^18 ns, the run fails at that later call's line.

### Bad handles

With replicas, a `use`, a `close` or a `share` is **refused at once** with `no such handle` if its handle
isn't open in its own core's tables as it begins. The handle may have been closed, or gone with its
process, or be a wrong id. That takes just the cost of a call, after whatever the core is already busy
with. It waits for no other change, and has no messages or retries.

There's one exception. If the core has said yes to an `open` or a `share` that would give out that very
handle, the call goes on as if the handle might be good, and waits. Another core may have committed the
change already, and shown the handle in a `list`. A script never meets this, since it only learns a
handle once every core has it.

A call whose handle is open as it begins isn't refused at once, even if the handle is removed while it
waits, as on line 6 of the first example. Nor is a `spawn`, a `kill`, an `open`, a `list` or any
call with locks.

## Where things are in the code

multikernel.stet lists all that a user can import. These are the main modules in src/:

| Job | Modules |
|-|-|
| Reading and running scripts, and summing them up | script, runner, results, report, summary |
| Queuing calls and reporting outcomes | kernel, call_queues |
| Replicas | replica_simulator keeps the time, links carries the messages, and core follows the protocol, which its first comment describes. locks and standby settle a core's conflicts, and routes and tree fit the trees. |
| Locked tables | lock_simulator keeps the time, locked_tables makes the calls, and fair_locks queues them. |
| What both ways share | machine, tables, calls, jobs, requests, agenda, jitter, ending |
| Proofs, which no build runs | network, replicas, rounds, protocol, laws, and the folder proofs/ |

A module's tests are beside it, and tests/ has those that go by topic and use the package as a user
does. src/message_orders.tests tries the orders of messages, and src/clock_model.tests checks the times
against a model. Shared helpers are in samples.stet, kernels.tests and timelines.tests, all in tests/.
