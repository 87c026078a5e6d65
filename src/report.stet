// Sets a script's run along fitted trees beside its run with every core contacted directly.

import unicode
import ./kernel { Options, Outcome }
import ./machine { Machine }
import ./results { Run }
import ./runner { run }
import ./script { Script, ScriptError }

// As text, it's a table with a row for each call. Calls that race may be settled differently in the
// two runs, since their timing differs, and then the row shows both results.
pub type Comparison { script: Script, pub readonly fitted: Run, pub readonly direct: Run }

pub fn compare(machine: Machine, script: Script, jitter: u32, seed: u64) -> Comparison
    fails ScriptError {
  Comparison {
    script,
    fitted: run(machine, script, Options { routing: :fitted, jitter, seed }),
    direct: run(machine, script, Options { routing: :direct, jitter, seed }),
  }
}

const headings: List<Text> = [
  "line", "core", "call", "result", "retries", "messages", "at caller", "ns",
]

pub Comparison is Shown {
  fn text(self) -> Text {
    var rows: List<List<Text>> = [headings]
    for index, step in @script.steps {
      fitted = @fitted.outcomes[index]
      direct = @direct.outcomes[index]
      rows.push([
        "{step.line}",
        "{step.core}",
        step.text,
        both(result_text(fitted), result_text(direct)),
        measure(fitted, direct, outcome => outcome.retries),
        measure(fitted, direct, outcome => outcome.messages),
        measure(fitted, direct, outcome => outcome.caller_messages),
        measure(fitted, direct, outcome => outcome.latency()),
      ])
    }

    long_cells = take_long_cells(edit rows)
    listing =
      unicode.format_table(rows, [:right, :right, :left, :left, :right, :right, :right, :right])
    """
      {listing}{unicode.format_table(long_cells, [])}
      Where the runs differ, a cell shows fitted | direct.
      Fitted trees: {totals(@fitted)}
      Direct:       {totals(@direct)}
      """
  }
}

// Every row is padded to a column's widest cell, so a longer one than this goes below the table.
const longest_cell = 80

// Takes the long cells out of a table, and returns a row for each that says where it was.
fn take_long_cells(edit rows: List<List<Text>>) -> List<List<Text>> {
  var taken = List<List<Text>>()
  for edit row in rows {
    for column, heading in headings {
      if row[column].char_count() > longest_cell {
        taken.push(["Line {row[0]}'s {heading}:", replace(edit row[column], "see below")])
      }
    }
  }

  taken
}

fn result_text(outcome: Outcome?) -> Text {
  if outcome is some(made) { "{made.reply}" } else { "skipped" }
}

fn measure(fitted: Outcome?, direct: Outcome?, count: fn(Outcome) -> Int) -> Text {
  both(fitted.map(it => "{count(it)}") else "-", direct.map(it => "{count(it)}") else "-")
}

fn both(fitted: Str, direct: Str) -> Text {
  if fitted == direct { fitted } else { "{fitted} | {direct}" }
}

fn totals(finished: Run) -> Text {
  "{finished.messages().with_noun("message", "messages")} in {finished.elapsed().with_commas()} ns"
}
