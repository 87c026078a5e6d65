// Puts outcomes into words, so that a test can say in one line what it expects of a call.

import multikernel { Machine, Options, Outcome, Script }

// Gives a call's result, when it began and returned, and each of its counts that isn't zero.
pub fn described(outcome: Outcome?) -> Text {
  made = outcome else return "skipped"
  expect 0 <= made.caller_messages <= made.messages
  var text: Text = "{made.reply}, {made.began} to {made.returned}"
  if made.messages != 0 {
    text.add(", {made.messages.with_noun("message", "messages")}")
  }

  if made.retries != 0 { text.add(", {made.retries.with_noun("retry", "retries")}") }
  if made.transfers != 0 {
    text.add(", {made.transfers.with_noun("transfer", "transfers")}")
  }

  text
}

// Runs a script, and describes each of its calls.
pub fn timeline(machine: Machine, options: Options, script: Str) -> List<Text> {
  multikernel.run(machine, Script.parse(script), options).outcomes.map(described)
}
