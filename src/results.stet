// What a script's run gave: each call's outcome, and the figures that sum them up.

import ./kernel { Kernel, Outcome }
import ./latencies { Latencies }

// `outcomes` has an entry for each of the script's calls, in the order written. It's none for a
// call that was skipped, because it uses a name whose own call was refused or skipped. `kernel` is
// as the script left it.
pub data Run { outcomes: List<Outcome?>, kernel: Kernel }

// The messages that the whole script sent.
pub fn Run.messages(self) -> Int { @outcomes.sum(outcome => outcome?.messages else 0) }

// The locks that the whole script fetched from other cores.
pub fn Run.transfers(self) -> Int { @outcomes.sum(outcome => outcome?.transfers else 0) }

// The nanoseconds until its last call returned, or 0 if it has none.
pub fn Run.elapsed(self) -> Int {
  claim every outcome in @outcomes {
    if outcome is some(made) { made.returned <= result }
  }

  claim result == 0 or @outcomes.any(outcome => outcome?.returned == result)

  @outcomes.filter_map(outcome => outcome?.returned).max() else 0
}

// A whole run in a few numbers. Refused calls count among the latencies, and skipped ones don't.
pub data Figures {
  messages: Int,
  transfers: Int,
  elapsed: Int,
  lookups: Latencies,
  changes: Latencies,
}

pub fn Run.figures(self) -> Figures {
  var lookups = List<Int>(), changes = List<Int>()
  for outcome in @outcomes {
    some(made) = outcome else continue
    if made.call.is_lookup() { lookups.push(made.latency()) } else { changes.push(made.latency()) }
  }

  Figures {
    messages: @messages(),
    transfers: @transfers(),
    elapsed: @elapsed(),
    lookups: Latencies.of(lookups),
    changes: Latencies.of(changes),
  }
}
