const sample = """
  # Every kind of line.
  0: shell = spawn
  1: file = open shell 7 rw  # A comment can follow a call.

  wait
  2 +150: copy=share file shell r
  3: use copy w
  3: list shell
  0: close file
  0: kill shell
  """

test "a script's names become the steps that define them" {
  script = Script.parse(sample)
  expect script.waits == [2]
  expect script.steps.map(step => step.action) == [
    :spawn,
    :open(0, Capability { object: 7, rights: :read_write }),
    :share(1, 0, :read_only),
    :use(2, :write_only),
    :list(0),
    :close(1),
    :kill(0),
  ]

  expect script.steps[1].text == "file = open shell 7 rw"
  expect script.steps[2] is Step { line: 6, core: 2, delay: 150, .. }
}

// What's said of a line that follows two good ones.
fn complaint(line: Str) -> Text {
  _ = Script.parse("0: p = spawn\r\n0: h = open p 1 r\n{line}") catch e { return "{e}" }
  "nothing"
}

test complaint {
  "spawn"                            => "line 3: expected `CORE: CALL` or `wait`"
  "0: open p 1"                      => "line 3: expected `open PROCESS OBJECT RIGHTS`"
  "0: a b = spawn"                   => "line 3: expected one name before `=`"
  "0: = spawn"                       => "line 3: expected one name before `=`"
  "-1: spawn"                        => "line 3: `-1` isn't a whole number in range"
  "0 +1000000000000000001: spawn"    => "line 3: `1000000000000000001` isn't a whole number in range"
  "0: open p 18446744073709551616 r" => "line 3: `18446744073709551616` isn't a whole number in range"
  "0: open p 18446744073709551615 r" => "nothing"
  "0: use h x"                       => "line 3: rights are r, w or rw, and not `x`"
  "0: kill h"                        => "line 3: no earlier line names a process `h`"
  "0: close p"                       => "line 3: no earlier line names a handle `p`"
  "0: g = share g p r"               => "line 3: no earlier line names a handle `g`"
  "0: h = spawn"                     => "line 3: an earlier line has taken the name `h`"
  "0: x = close h"                   => "line 3: only spawn, open and share have a result to name"
}

expect complaint("0: fork").starts_with("line 3: expected one of spawn, kill PROCESS, ")
expect complaint("0:").starts_with("line 3: expected one of ")
