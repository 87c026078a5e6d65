// Sets a script's figures with replicas beside its figures with shared, locked tables.

import unicode
import ./kernel { Options }
import ./machine { Machine }
import ./results { Figures }
import ./runner { run }
import ./script { Script, ScriptError }

// As text, it's a table with a row for each way.
pub data Summary { fitted: Figures, direct: Figures, big_lock: Figures, process_locks: Figures }

pub fn summarize(machine: Machine, script: Script, jitter: u32, seed: u64) -> Summary
    fails ScriptError {
  Summary {
    fitted: measure(machine, script, Options { routing: :fitted, jitter, seed }),
    direct: measure(machine, script, Options { routing: :direct, jitter, seed }),
    big_lock: measure(machine, script, Options { locking: :big_lock, jitter, seed }),
    process_locks: measure(machine, script, Options { locking: :process_locks, jitter, seed }),
  }
}

// Only the figures are kept, so that each run's memory is free for the next.
fn measure(machine: Machine, script: Script, options: Options) -> Figures {
  run(machine, script, options).figures()
}

const headings: List<Text> = [
  "way", "lookups", "median", "99th", "worst", "changes", "median", "99th", "worst", "messages",
  "transfers", "elapsed",
]

pub Summary is Shown {
  fn text(self) -> Text {
    rows: List<List<Text>> = [
      headings,
      row("fitted trees", @fitted),
      row("direct", @direct),
      row("big lock", @big_lock),
      row("process locks", @process_locks),
    ]

    alignments = List.filled_by(headings.size, column => {
      if column == 0 { unicode.Align.left } else { :right }
    })

    "{unicode.format_table(rows, alignments)}Times are in nanoseconds."
  }
}

fn row(way: Str, figures: Figures) -> List<Text> {
  var cells: List<Text> = [way]
  for kind in [figures.lookups, figures.changes] {
    cells.push("{kind.calls}")
    for latency in [kind.median, kind.percentile_99, kind.worst] {
      cells.push(latency.map(it => "{it}") else "-")
    }
  }

  cells + [figures.messages, figures.transfers, figures.elapsed].map(total => "{total}")
}
