import random
import ./calls { Reply }
import ./kernel { latest_start }
import /tests/samples { evenly_spaced, four_ways, odd_machine }

fn run_on_four(text: Str) -> Run {
  run(Machine.sockets(2, 2, near: 40, far: 300), Script.parse(text), Options {})
}

fn Run.made(self, index: Int) -> Outcome { @outcomes[index] else panic("that call was made") }

test "a call waits for the names that it uses, and holds up its own core alone" {
  result = run_on_four("""
    0: p = spawn
    1: h = open p 7 rw
    1: spawn
    2: spawn
    3: use h r
    """)

  expect result.made(1).began == result.made(0).returned
  expect result.made(2).began == result.made(1).returned
  expect result.made(3).began == 0
  expect result.made(4).began == result.made(1).returned and result.made(4).reply == :object(7)
  expect result.messages() == 4 * 12 and result.elapsed() == result.made(2).returned
}

test "a delay counts from when everything before the last wait has returned" {
  result = run_on_four("""
    0: p = spawn
    1 +100: q = spawn
    wait
    wait
    2 +50: kill p
    3: kill q
    """)

  resumed = max(result.made(0).returned, result.made(1).returned)
  expect [1, 2, 3].map(index => result.made(index).began) == [100, resumed + 50, resumed]
}

test "calls that need a refused call's result are skipped, and the rest go on" {
  result = run_on_four("""
    0: p = spawn
    0: kill p
    0: h = open p 7 rw
    1: g = share h p r
    2: use g r
    2: list p
    """)

  replies: List<Reply?> = [:done, :no_such_process, none, none, :no_such_process]
  expect result.outcomes[1..].map(outcome => outcome?.reply) == replies
}

// Calls on four cores, some with delays. Its kills get opens refused, and so later calls skipped.
fn random_script(seed: u64) -> Script {
  var rng = random.new(seed), text: Text = "0: p0 = spawn\n0: h0 = open p0 7 rw\n"
  var processes = 1, handles = 1
  for _ in 0..60 {
    (process, handle) = ("p{rng.below(processes)}", "h{rng.below(handles)}")
    call: Text = match rng.below(8) {
      0 => "p{processes} = spawn"
      1 => "kill {process}"
      2..=3 => "h{handles} = open {process} 7 rw"
      4 => "h{handles} = share {handle} {process} r"
      5 => "close {handle}"
      else => "use {handle} r"
    }

    processes += Int(call.starts_with("p"))
    handles += Int(call.starts_with("h"))
    text.add("{rng.below(4)} +{if rng.chance(0.7) { 0 } else { rng.below(100_000) }}: {call}\n")
    if rng.chance(0.1) { text.add("wait\n") }
  }

  Script.parse(text)
}

// The steps that make the names which a step uses.
fn inputs_of(action: Action) -> List<Size> {
  match action {
    :spawn => []
    :kill(input) | :open(input, _) | :close(input) | :use(input, _) | :list(input) => [input]
    :share(handle, process, _) => [handle, process]
  }
}

test "a call begins just when its names, its core and that core's delays allow" (seed: u64) {
  script = random_script(seed)
  options = each(four_ways)
  outcomes = run(odd_machine(4, seed), script, options).outcomes

  // When each step's result was known, or that it would have none.
  var ended = List<Int>(), first = 0, resumed = 0
  for index, step in script.steps {
    if script.waits.has(index) { (first, resumed) = (index, ended.max() else 0) }
    var named = resumed, due = resumed, free = resumed
    for earlier in first..=index {
      if script.steps[earlier].core != step.core { continue }
      for input in inputs_of(script.steps[earlier].action) { named = max(named, ended[input]) }
      due = max(due, resumed + script.steps[earlier].delay)
      if earlier < index and outcomes[earlier] is some(made) { free = made.returned }
    }

    if outcomes[index] is some(made) { expect made.began == max(named, max(due, free)) }
    ended.push(outcomes[index]?.returned else named)
  }
}

test "an empty script does nothing" {
  result = run_on_four("")
  expect result.outcomes.is_empty() and result.elapsed() == 0 and result.messages() == 0
}

test "a script can't go past the machine's cores or the clock's range" {
  expect run_on_four("0: spawn\n4: spawn") fails ScriptError {
    line: 2,
    problem: :rejected(:no_such_core(4)),
  }

  expect run_on_four("0 +{latest_start}: spawn\nwait\n0 +{latest_start}: spawn") fails ScriptError {
    line: 3,
    problem: :rejected(:too_late(_)),
  }
}

test "a call's latency includes the time that its core is busy with another's change" {
  // Core 1 is busy with core 0's prepare from 150 to 210.
  script = Script.parse("0: spawn\n1 +160: spawn")
  second = run(evenly_spaced(2), script, Options { routing: :direct }).made(1)
  expect second.began == 160 and second.returned == 880 and second.latency() == 720
}

test "the call that was due first wins, even if its core was busy for longer" {
  script = Script.parse("""
    0: p = spawn
    0: h = open p 7 rw
    wait
    0: spawn
    1 +170: close h
    2 +175: close h
    """)

  result = run(evenly_spaced(3), script, Options { routing: :direct })
  (older, younger) = (result.made(3), result.made(4))
  expect older.began == 1610 and older.reply == :done and older.retries == 0
  expect younger.began == 1615 and younger.reply == :no_such_handle and younger.retries == 1
}

test "a use needs the handle's rights, and a removed handle can't be shared" {
  script = Script.parse("""
    0: p = spawn
    0: q = spawn
    0: h = open p 7 r
    wait
    1: use h w
    wait
    0: close h
    wait
    1: share h q r
    1: list q
    """)

  result = run(evenly_spaced(2), script, Options { routing: each(:fitted, :direct) })
  replies: List<Reply> = [:not_allowed, :no_such_handle, :handles([])]
  expect [3, 5, 6].map(index => result.made(index).reply) == replies
  expect [3, 5, 6].all(index => result.made(index).messages == 0)
}
