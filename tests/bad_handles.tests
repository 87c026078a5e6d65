// Which calls on a handle that isn't open are refused at once, and which still wait.

import multikernel { Call, Handle, Kernel, Locking, Machine, Options, Pid, Routing, Script }
import ./samples { disk, evenly_spaced, four_ways, on_cores }
import ./timelines { described, timeline }

const first = Pid { home: 0, slot: 0, generation: 0 }
const closed = "0: p = spawn\n0: h = open p 7 rw\n0: close h\nwait\n"

// Describes a script's last two calls, on two cores with each routing.
fn ending(script: Str) -> List<Text> {
  timeline(evenly_spaced(2), Options { routing: each(Routing.all) }, script).last_items(2)
}

test "a closed handle is refused at once while its slot is being reused" {
  call = each("use h r", "close h", "share h p r")
  expect ending("{closed}0: open p 8 r\n1 +250: {call}")
    == ["p0.0/h0'1, 1980 to 2640, 4 messages", "no such handle, 2230 to 2250"]
}

test "a refusal comes after what its core is busy with" {
  expect ending("{closed}0: open p 8 r\n1 +160: use h r")[1] == "no such handle, 2140 to 2210"
}

test "a killed process's handle is refused at once while its slot is being reused" {
  expect ending("""
    0: p = spawn
    0: h = open p 7 rw
    0: kill p
    wait
    0: spawn
    1 +250: close h
    """)
    == ["p0.0'1, 1980 to 2640, 4 messages", "no such handle, 2230 to 2250"]
}

test "a share of a closed handle doesn't wait for the process that would get it" {
  expect ending("{closed}0: q = spawn\nwait\n0: open q 8 r\n1 +250: share h q r")[1]
    == "no such handle, 2890 to 2910"
}

test "a wrong id is refused at once while another handle is being opened" {
  var kernel = Kernel.new(evenly_spaced(2), Options { routing: each(Routing.all) })
  wrong = each(
    Handle { process: first, slot: 9, generation: 0 },
    Handle { process: first, slot: 0, generation: 1 },
    Handle { process: first, slot: 0, generation: -1 },
    Handle { process: Pid { ..first, generation: 1 }, slot: 0, generation: 0 },
    Handle { process: Pid { ..first, home: 99 }, slot: 0, generation: 0 },
  )

  kernel.submit(0, :spawn)
  kernel.submit(0, :open(first, disk))
  kernel.submit(1, :use(wrong, :read_only), at: 910)
  expect kernel.drain()[1..].map(outcome => described(outcome))
    == ["no such handle, 910 to 930", "p0.0/h0, 660 to 1320, 4 messages"]
}

test "a close of a closed handle doesn't queue behind a crowd" {
  opens = on_cores(31, _ => "open p 8 r")
  script = Script.parse("{closed}{opens}31 +5000: close h")
  run = multikernel.run(Machine.sockets(4, 8, near: 40, far: 300), script)
  expect described(run.outcomes[34]) == "no such handle, 12020 to 12040"
  expect run.messages() == 27_020 and run.elapsed() == 107_680
}

test "a call whose handle is open as it begins waits for the removal" {
  call = each("use h r", "close h")
  expect ending("0: p = spawn\n0: h = open p 7 rw\nwait\n0: close h\n1 +250: {call}")
    == ["done, 1320 to 1980, 4 messages", "no such handle, 1570 to 1850"]
}

test "with locks, a call on a closed handle still takes its lock" {
  script = "{closed}0: open p 8 r\n1 +250: use h r"
  expect timeline(evenly_spaced(2), Options { locking: each(Locking.all) }, script)[4]
    == "no such handle, 310 to 530, 1 transfer"
}

test "a summary counts a refused close or share as a change" {
  script = Script.parse("{closed}0: open p 8 r\n1 +250: use h r\n1: close h\n1: share h p r")
  figures = multikernel.summarize(evenly_spaced(2), script).fitted
  expect figures.lookups.calls == 1 and figures.lookups.worst == 20
  expect figures.changes.calls == 6
}

test "a handle that one core has listed works on a core that the commit has yet to reach" {
  var kernel = Kernel.new(Machine.measured([[0, 100, 1000], [100, 0, 1000], [1000, 1000, 0]]))
  expect kernel.call(0, :spawn).reply == :process(first)
  kernel.submit(0, :open(first, disk))
  kernel.submit(1, :list(first), at: kernel.now() + 500)
  some(:handles([handle])) = kernel.next_outcome()?.reply else panic("the list sees the open")
  expect kernel.tables(2) is some(tables) and tables.capability(handle) is none

  (call, expected) = each(
    (Call.use(handle, :read_only), "object 7, 6620 to 7490"),
    (Call.close(handle), "done, 6620 to 11790, 8 messages"),
    (Call.share(handle, first, :read_only), "p0.0/h1, 6620 to 11790, 8 messages"),
  )

  expect described(kernel.call(2, call)) == expected
}

test "a share is refused for its handle first, then its rights, and then its process" {
  script = Script.parse("""
    0: p = spawn
    0: q = spawn
    0: h = open p 7 r
    0: kill q
    0: share h q rw
    0: share h q r
    0: close h
    0: share h q rw
    """)

  options = each(four_ways)
  run = multikernel.run(evenly_spaced(2), script, options)
  expect run.outcomes[4]?.reply == :not_allowed
  expect run.outcomes[5]?.reply == :no_such_process
  expect run.outcomes[7]?.reply == :no_such_handle
  expect (run.messages(), run.elapsed())
    == if options.locking is none { (20, 3360) } else { (0, 160) }
}
