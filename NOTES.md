# Notes

## Rules that must always hold
1. Once messages drain, every core's tables are byte for byte identical.
2. Of two conflicting changes in progress, at most one commits. A change is only ever turned back by an older one.
3. Every call returns in the end, whichever locks it needs. A retried change keeps its original age.
4. Once a handle's removal has returned, no core can use it or share it, even after its slot has been reused. A share takes effect when it commits, so one that committed before the removal succeeds, even if it returns after it.
5. A lookup sends no messages. If it has to wait, its latency never includes a message that its core sends after answering it.
6. With replicas or with either kind of lock, calls get the answers that one shared table would have given, in an order that fits when they ran.
7. With no other traffic and no jitter, a change is never slower along the fitted tree than by contacting every core directly.
8. No machine has more than 4,096 cores.
9. With shared tables, no two calls hold one lock at once, and a waiting call is never passed by a younger one that needs one of its locks.
10. A call that's refused at once sends no messages, changes no tables, and conflicts with no call. It does take its core's time, and so may change who wins a race.
11. No call begins before the `+NS` of an earlier call on its core since the last `wait`, skipped or not.

## Other rules

### Calls
- A process has no parent, and any core may act for any process.
- A killed process's slot goes to the next process that its home core spawns, the latest freed first.
- A share is refused for a missing handle first, then for its rights, and then for a missing process.
- Of two calls that begin in the same nanosecond, the one on the lower core is the older. A call's age and latency count even while its core is busy with other cores' messages.

### With replicas
- Two changes conflict if they touch the same process, even through different handles. A share touches two. Processes that have had the same slot count as one, so a spawn only conflicts with a change that names its slot.
- "In progress" is about attempts. One is in progress from when its core proposes it until that core decides it. The loser is checked again against the winner's result, and commits later if it still makes sense. So two racing opens both commit, in turn, and of two racing closes only one does.
- The losers of a conflict retry once no older change is in their way, and may then conflict with each other. One call can lose to another more than once, and no bound on retries is promised. `retries` counts aborted proposals, and waiting behind another change on the call's own core isn't one.
- A change that isn't refused at once keeps its place among its process's changes, even if its handle is removed meanwhile, or the change that would have given it out is aborted. If it's then refused at its first check, as a kill of a dead process is, it sends no messages, and costs about as little real time as a refused `use`.
- Apart from fitting trees, including the losers', a run with conflicts takes at most about twice the real time of one with as many messages and none, if the cores are as far out of step in both.
- On equal sockets every core has the same number of children over all the trees, however the cores are numbered. On other machines the shares may be uneven, and a relay that's nearer by even 1 ns is always preferred.
- While calls are running, `Kernel.tables` can show a step that a busy core has been handed but whose time hasn't come yet.

### With locks
- Each nanosecond goes in this order: calls return, in the order that they got their locks; calls begin; and locks are handed out, oldest call first. So a spawn can reuse a slot that's freed in the nanosecond when it begins.
- With a call cost of zero, a call can return in the nanosecond when it gets its locks. A call that was waiting for its result only then begins, and doesn't get back a lock that was handed out earlier in that nanosecond, even to a higher core.
- A lock belongs to a slot of the process table, and outlives the slot's processes. So a share within one slot needs one lock, and an id that was never given out names a lock like any other.
- Two locks that are fetched from the same core are two transfers, each with its own jitter.

### Machines and reports
- A machine with too many cores is refused at once, before any delays are stored or a ragged row is looked for.
- A machine whose delays and costs are all zero is accepted. There, calls that begin together never move the clock, so their ages all tie. A core's change can then wait until a lower core has run out of conflicting calls.
- A report shows each call with one space between its words, whatever blanks the script had there.
- A summary fails if any of its four runs would, with the first such run's error. A late call can be past the clock's limit in a slow way alone.
