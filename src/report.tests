import ./machine { Costs }
import /tests/samples { odd_machine }

// On this machine, core 0's tree goes through core 1. A round trip takes 40 ns that way, and 200 ns
// directly.
fn report(text: Str) -> Text {
  rows: List<List<u32>> = [[0, 10, 100], [10, 0, 10], [100, 10, 0]]
  machine = Machine.measured(rows, Costs { send: 0, receive: 0, call: 1 })
  "{compare(machine, Script.parse(text), 0, 0)}"
}

test "the table has each call's result and what it cost in both runs" {
  expect report("""
    0: p = spawn
    0: h = open p 7 r
    0: close h
    0: g = open p 8 r
    2: use g w
    2: list p
    """)
    == """
      line  core  call            result       retries  messages  at caller        ns
         1     0  p = spawn       p0.0               0         8      4 | 8  81 | 401
         2     0  h = open p 7 r  p0.0/h0            0         8      4 | 8  81 | 401
         3     0  close h         done               0         8      4 | 8  81 | 401
         4     0  g = open p 8 r  p0.0/h0'1          0         8      4 | 8  81 | 401
         5     2  use g w         not allowed        0         0          0         1
         6     2  list p          [p0.0/h0'1]        0         0          0         1

      Where the runs differ, a cell shows fitted | direct.
      Fitted trees: 32 messages in 326 ns
      Direct:       32 messages in 1,606 ns
      """
}

test "a race that the two runs settle differently shows both results" {
  text = report("""
    0: p = spawn
    wait
    0: spawn
    0: h = open p 7 r
    2 +200: kill p
    1: close h
    """)

  expect text.contains("p0.0/h0 | no such process") and text.contains("done | skipped")
}

test "both runs get the same jitter and seed" (seed: u64) {
  machine = odd_machine(5, seed)
  script = Script.parse("0: p = spawn\n1: open p 7 r\n4: kill p")
  comparison = compare(machine, script, 500, seed)
  expect comparison.fitted.outcomes
    == run(machine, script, Options { routing: :fitted, jitter: 500, seed }).outcomes
  expect comparison.direct.outcomes
    == run(machine, script, Options { routing: :direct, jitter: 500, seed }).outcomes
}

// A script that opens that many handles for one process, and then lists them.
fn opening_and_listing(handles: Size) -> Text {
  "0: p = spawn\n{"0: open p 7 r\n".repeat(handles)}0: list p\n"
}

test "listing a thousand handles doesn't widen the other rows" {
  expect report(opening_and_listing(1000)).lines()[1].size < 100
}

type Handles = Int where 0 <= it <= 300
type Letters = Int where 1 <= it <= 3000

test "a report has every call and result, and little else" (handles: Handles, letters: Letters) {
  script = Script.parse("1: {"n".repeat(letters)} = spawn\n{opening_and_listing(handles)}")
  comparison = compare(odd_machine(3, 0), script, 0, 0)
  text = "{comparison}"
  var allowed = 1000
  for index, step in script.steps {
    result = "{comparison.fitted.outcomes[index]?.reply else panic("no call is skipped")}"
    expect text.contains(step.text) and text.contains(result)
    allowed += step.text.size + result.size + 250
  }

  expect text.size <= allowed
}

test "a cell of more than 80 characters is printed below the table" {
  name = "é".repeat(72)
  lines = report("1: {name} = spawn\n2: {name}s = spawn\n{opening_and_listing(10)}").lines()
  expect lines[1].contains("{name} = spawn") and lines[2].contains("see below")
  expect lines[14].contains("list p") and lines[14].contains("see below")
  expect lines[15..18] == [
    "Line 2's call:     {name}s = spawn",
    "Line 14's result:  [{List.filled_by(10, slot => "p0.0/h{slot}").join(", ")}]",
    "",
  ]
}

test "a script that's laid out with tabs reads the same in the report" {
  expect report("0:\tp\t= spawn\n1:\th\t= open\tp\t7\tr\t# a file")
    == report("0: p = spawn\n1: h = open p 7 r")
}
