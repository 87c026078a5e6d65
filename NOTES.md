# Notes

## Open questions
- Does "about twice as long" for a run with conflicts include fitting the losers' trees? A core's first message depends on its whole tree, so every core that proposes pays for one, even if it's turned back after a few messages. So 4,096 racing closes by fitted trees take 36 s, nearly all in fitting, where 284 spawns send as many messages in 4 s. Closing that gap would take trees that are about 15 times quicker to fit.

## Rules that must always hold
1. Once messages drain, every core's tables are byte for byte identical.
2. Of two conflicting changes in progress, at most one commits. A change is only ever turned back by an older one.
3. Every call returns in the end, whichever locks it needs. A retried change keeps its original age.
4. Once a handle's removal has returned, no core can use it or share it, even after its slot has been reused. A share that committed before the removal may still return after it.
5. A lookup sends no messages.
6. With replicas or with either kind of lock, calls get the answers that one shared table would have given, in an order that fits when they ran.
7. With no other traffic and no jitter, a change is never slower along the fitted tree than by contacting every core directly.
8. No machine has more than 4,096 cores.
9. With shared tables, no two calls hold one lock at once.
10. With shared tables, a waiting call is never passed by a younger one that needs one of its locks.
11. A call that's refused at once sends no messages, changes no tables, and conflicts with no call. It does take its core's time, and so may change who wins a race.
12. No call begins before the `+NS` of an earlier call on its core since the last `wait`, skipped or not.
13. A waiting lookup's latency never includes a message that its core sends after answering it.

## Other rules
- "In progress" is about attempts. One is in progress from when its core proposes it until that core decides it. The loser is checked again against the winner's result, and commits later if it still makes sense. So two racing opens both commit, in turn, and of two racing closes only one does.
- The losers of a conflict retry once no older change is in their way, and may then conflict with each other. One call can lose to another more than once, and no bound on retries is promised.
- Two changes conflict if they touch the same process, even through different handles. A share touches two. Processes that have had the same slot count as one, so a spawn only conflicts with a change that names its slot.
- A call's age and latency count from when it's due and its core has no earlier call, even if that core is then busy with other cores' messages. Of two calls of the same age, the one on the lower core is the older.
- The caller measures the link delays, and passes them in. The package doesn't probe the computer that it runs on.
- A machine whose delays and costs are all zero is accepted. There, calls that begin together never move the clock, so their ages all tie. A core's change can then wait until a lower core has run out of conflicting calls.
- A core's tree depends only on the machine and that core, never on which calls came first.
- Where several cores would do equally well as relays, the trees of different roots share that work, however the cores are numbered. On equal sockets every core has the same number of children over all the trees. On other machines the shares may be uneven, and a core that's nearer by even 1 ns is always preferred.
- With replicas, a `use`, `close` or `share` is refused at once if its handle isn't open in its core's tables as it begins, unless that core has said yes to a change that would give out that very handle. Rule 6 comes first there, since another core may already have listed the handle. A refusal takes just the cost of a call, after whatever the core is busy with.
- A call that isn't refused as it begins is never refused "at once" later. So a `close` or a `share` keeps its place among its process's changes, even if its handle is removed meanwhile, or the change that would have given it out is aborted.
- A change that's refused at its first check, such as a kill of a dead process, sends no messages, and costs about as little real time as a refused `use`.
- Apart from fitting trees, a run with conflicts takes at most about twice the real time of one with as many messages and none, if the cores are as far out of step in both.
- With replicas, a lookup waits while its core has prepared a change that could alter its answer, but sends nothing.
- A lookup that has to wait is answered as soon as the change in its way ends, before any change that's waiting there. README.md says when it returns.
- A killed process's slot goes to the next process that its home core spawns, the latest freed first.
- `retries` counts aborted proposals. Waiting behind another change on the call's own core isn't one.
- With replicas, a share takes effect when it commits. One that commits before its source handle is removed succeeds, even if the removal is the first to return.
- A share is refused for a missing handle first, then for its rights, and then for a missing process.
- A process has no parent, and any core may act for any process.
- While calls are running on replicas, `Kernel.tables` can show a step that a busy core has been handed but whose time hasn't come yet.
- A machine with too many cores is refused at once, before any delays are stored or a ragged row is looked for.
- A call can't be set to begin later than 10^18 ns, and a delay or a cost has to fit in 32 bits, so that the clock has room.
- A report shows each call with one space between its words, whatever blanks the script had there.
- With locks, each nanosecond goes in this order: calls return, in the order that they got their locks; calls begin; and locks are handed out, oldest call first. So a spawn can reuse a slot that's freed in the nanosecond when it begins.
- With locks and a call cost of zero, a call can return in the nanosecond when it gets its locks. A call that was waiting for its result only then begins, and doesn't get back a lock that was handed out earlier in that nanosecond, even to a higher core.
- A share within one slot of the process table needs one lock, and so at most one transfer. Two locks that are fetched from the same core are two transfers, each with its own jitter.
- A slot's lock outlives its processes, and stays with the core that last held it. An id that was never given out names a slot, and so a lock, like any other.
- With locks, `routing` has no effect.
- A summary fails if any of its four runs would, with the first such run's error. A late call can be past the clock's limit in a slow way alone.
