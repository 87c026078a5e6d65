// Which calls on a handle that isn't open are refused at once, and which still wait.

import multikernel {
  Call, Handle, Kernel, Locking, Machine, Options, Outcome, Pid, Routing, Script,
}
import ./samples { disk, evenly_spaced, on_cores }

const first = Pid { home: 0, slot: 0, generation: 0 }
const closed = "0: p = spawn\n0: h = open p 7 rw\n0: close h\nwait\n"

// Gives a call's result, when it began and returned, and its messages and retries.
fn described(made: Outcome) -> Text {
  "{made.reply}, {made.began} to {made.returned}, {made.messages} sent, {made.retries} retries"
}

// Describes a script's last two calls, on two cores with each routing.
fn ending(script: Str) -> List<Text> {
  options = Options { routing: each(Routing.all) }
  run = multikernel.run(evenly_spaced(2), Script.parse(script), options)
  run.outcomes.last_items(2).map(outcome => described(outcome else panic("no call is skipped")))
}

test "a closed handle is refused at once while its slot is being reused" {
  call = each("use h r", "close h", "share h p r")
  expect ending("{closed}0: open p 8 r\n1 +250: {call}") == [
    "p0.0/h0'1, 1980 to 2640, 4 sent, 0 retries",
    "no such handle, 2230 to 2250, 0 sent, 0 retries",
  ]
}

test "a refusal comes after what its core is busy with" {
  expect ending("{closed}0: open p 8 r\n1 +160: use h r")[1]
    == "no such handle, 2140 to 2210, 0 sent, 0 retries"
}

test "a killed process's handle is refused at once while its slot is being reused" {
  expect ending("""
    0: p = spawn
    0: h = open p 7 rw
    0: kill p
    wait
    0: spawn
    1 +250: close h
    """)
    == [
      "p0.0'1, 1980 to 2640, 4 sent, 0 retries",
      "no such handle, 2230 to 2250, 0 sent, 0 retries",
    ]
}

test "a share of a closed handle doesn't wait for the process that would get it" {
  expect ending("{closed}0: q = spawn\nwait\n0: open q 8 r\n1 +250: share h q r")[1]
    == "no such handle, 2890 to 2910, 0 sent, 0 retries"
}

test "a wrong id is refused at once while another handle is being opened" {
  var kernel = Kernel.new(evenly_spaced(2), Options { routing: each(Routing.all) })
  wrong = each(
    Handle { process: first, slot: 9, generation: 0 },
    Handle { process: first, slot: 0, generation: 1 },
    Handle { process: first, slot: 0, generation: -1 },
    Handle { process: Pid { ..first, generation: 1 }, slot: 0, generation: 0 },
    Handle { process: Pid { ..first, home: 99 }, slot: 0, generation: 0 },
  )

  kernel.submit(0, :spawn)
  kernel.submit(0, :open(first, disk))
  kernel.submit(1, :use(wrong, :read_only), at: 910)
  expect kernel.drain()[1..].map(described)
    == ["no such handle, 910 to 930, 0 sent, 0 retries", "p0.0/h0, 660 to 1320, 4 sent, 0 retries"]
}

test "a close of a closed handle doesn't queue behind a crowd" {
  opens = on_cores(31, _ => "open p 8 r")
  script = Script.parse("{closed}{opens}31 +5000: close h")
  run = multikernel.run(Machine.sockets(4, 8, near: 40, far: 300), script)
  refused = run.outcomes[34] else panic("no call is skipped")
  expect described(refused) == "no such handle, 12020 to 12040, 0 sent, 0 retries"
  expect run.messages() == 27_020 and run.elapsed() == 107_680
}

test "a call whose handle is open as it begins waits for the removal" {
  call = each("use h r", "close h")
  expect ending("0: p = spawn\n0: h = open p 7 rw\nwait\n0: close h\n1 +250: {call}")
    == ["done, 1320 to 1980, 4 sent, 0 retries", "no such handle, 1570 to 1850, 0 sent, 0 retries"]
}

test "with locks, a call on a closed handle still takes its lock" {
  script = Script.parse("{closed}0: open p 8 r\n1 +250: use h r")
  run = multikernel.run(evenly_spaced(2), script, Options { locking: each(Locking.all) })
  refused = run.outcomes[4] else panic("no call is skipped")
  expect described(refused) == "no such handle, 310 to 530, 0 sent, 0 retries"
  expect refused.transfers == 1
}

test "a summary counts a refused close or share as a change" {
  script = Script.parse("{closed}0: open p 8 r\n1 +250: use h r\n1: close h\n1: share h p r")
  figures = multikernel.summarize(evenly_spaced(2), script).fitted
  expect figures.lookups.calls == 1 and figures.lookups.worst == 20
  expect figures.changes.calls == 6
}

test "a handle that one core has listed works on a core that the commit has yet to reach" {
  var kernel = Kernel.new(Machine.measured([[0, 100, 1000], [100, 0, 1000], [1000, 1000, 0]]))
  expect kernel.call(0, :spawn).reply == :process(first)
  kernel.submit(0, :open(first, disk))
  kernel.submit(1, :list(first), at: kernel.now() + 500)
  some(:handles([handle])) = kernel.next_outcome()?.reply else panic("the list sees the open")
  expect kernel.tables(2) is some(tables) and tables.capability(handle) is none

  (call, expected) = each(
    (Call.use(handle, :read_only), "object 7, 6620 to 7490, 0 sent, 0 retries"),
    (Call.close(handle), "done, 6620 to 11790, 8 sent, 0 retries"),
    (Call.share(handle, first, :read_only), "p0.0/h1, 6620 to 11790, 8 sent, 0 retries"),
  )

  expect described(kernel.call(2, call)) == expected
}
