// Reads a script of system calls. The README describes the lines.

import ./kernel { SubmitError, latest_start }
import ./tables { Capability, Rights }

// A call whose processes and handles aren't known yet. Each is the index of the step that makes it.
internal type Action =
  | spawn
  | kill(Size)
  | open(Size, Capability)
  | share(Size, Size, Rights)
  | close(Size)
  | use(Size, Rights)
  | list(Size)

// `text` is the call as written, with one space between its words. `delay` is the least time from
// the last `wait`, or from the start, until the call begins.
internal data Step { line: Size, text: Text, core: Int, delay: Int, action: Action }

// `waits` has the number of steps that come before each `wait` line.
pub type Script { internal readonly steps: List<Step>, internal readonly waits: List<Size> }

pub type Problem =
  | expected(Text)  // The line doesn't have this form.
  | bad_number(Text)
  | bad_rights(Text)
  | no_process_named(Text)
  | no_handle_named(Text)
  | name_taken(Text)
  | nothing_to_name
  | rejected(SubmitError)  // This one comes from running the script, and the rest from reading it.

// Lines are numbered from 1.
pub data ScriptError { line: Size, problem: Problem }

ScriptError is Shown {
  fn text(self) -> Text {
    reason: Text = match @problem {
      :expected(form) => "expected {form}"
      :bad_number(word) => "`{word}` isn't a whole number in range"
      :bad_rights(word) => "rights are r, w or rw, and not `{word}`"
      :no_process_named(name) => "no earlier line names a process `{name}`"
      :no_handle_named(name) => "no earlier line names a handle `{name}`"
      :name_taken(name) => "an earlier line has taken the name `{name}`"
      :nothing_to_name => "only spawn, open and share have a result to name"
      :rejected(error) => "{error}"
    }

    "line {@line}: {reason}"
  }
}

pub fn Script.parse(text: Str) -> Script fails ScriptError {
  var steps = List<Step>(), waits = List<Size>(), names = Names {}
  for index, whole_line in text.lines() {
    line = whole_line.cut('#').0.trim()
    if line == "wait" {
      waits.push(steps.size)
    } else if not line.is_empty() {
      step = parse_step(line, index + 1, steps.size, edit names) catch problem {
        fail ScriptError { line: index + 1, problem }
      }

      steps.push(step)
    }
  }

  Script { steps, waits }
}

// The step that each name stands for.
data Names { processes: Map<Text, Size> = Map(), handles: Map<Text, Size> = Map() }

fn Names.process(self, name: Str) -> Size {
  @processes.get(name) else fail Problem.no_process_named(name)
}

fn Names.handle(self, name: Str) -> Size {
  @handles.get(name) else fail Problem.no_handle_named(name)
}

fn Names.define(edit self, name: Str, action: Action, step: Size) {
  if @processes.has(name) or @handles.has(name) { fail Problem.name_taken(name) }
  match action {
    :spawn => @processes[name] = step
    :open(_, _) | :share(_, _, _) => @handles[name] = step
    :kill(_) | :close(_) | :use(_, _) | :list(_) => fail Problem.nothing_to_name
  }
}

fn parse_step(text: Str, line: Size, index: Size, edit names: Names) -> Step {
  (start, some(rest)) = text.cut(':') else fail Problem.expected("`CORE: CALL` or `wait`")
  (core, delay) = start.cut('+')
  (left, right) = rest.cut('=')
  step = Step {
    line,
    text: rest.words().list().join(" "),
    core: parse_number(core.trim(), Int.max_value()),
    delay: if delay is some(word) { parse_number(word.trim(), latest_start) } else { 0 },
    action: parse_action((right else left).words().list(), names),
  }

  if right is not none {
    [name] = left.words().list() else fail Problem.expected("one name before `=`")
    names.define(name, step.action, index)
  }

  step
}

const forms: List<Text> = [
  "spawn",
  "kill PROCESS",
  "open PROCESS OBJECT RIGHTS",
  "share HANDLE PROCESS RIGHTS",
  "close HANDLE",
  "use HANDLE RIGHTS",
  "list PROCESS",
]

fn parse_action(words: [Str], names: Names) -> Action {
  match words {
    ["spawn"] => :spawn
    ["kill", process] => :kill(names.process(process))
    ["open", process, number, rights] => {
      object = number.to_u64() else fail Problem.bad_number(number)
      :open(names.process(process), Capability { object, rights: parse_rights(rights) })
    }
    ["share", handle, process, rights] => {
      :share(names.handle(handle), names.process(process), parse_rights(rights))
    }
    ["close", handle] => :close(names.handle(handle))
    ["use", handle, rights] => :use(names.handle(handle), parse_rights(rights))
    ["list", process] => :list(names.process(process))
    else => {
      meant = forms.first_where(form => words.first() == form.cut(' ').0)
      fail Problem.expected(
        if meant is some(form) { "`{form}`" } else { "one of {forms.join(", ")}" }
      )
    }
  }
}

fn parse_number(word: Str, limit: Int) -> Int {
  word.parse_digits_max(10, limit) else fail Problem.bad_number(word)
}

fn parse_rights(word: Str) -> Rights {
  match word {
    "r" => :read_only
    "w" => :write_only
    "rw" => :read_write
    else => fail Problem.bad_rights(word)
  }
}
