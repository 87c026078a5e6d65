// The calls that have been submitted to each core, and have yet to return.

import ./calls { Call }

// `at` is the earliest time at which it may begin.
internal data Submitted { id: Size, call: Call, at: Int }

// There's a queue for each core. Its first call is the one that's scheduled or under way.
internal type CallQueues = List<Deque<Submitted>>
