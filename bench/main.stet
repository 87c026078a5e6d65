// Times the simulator itself on large runs, and checks that the replicas agree after each one.

import multikernel { Call, Kernel, Locking, Machine, Options, Pid, Routing, Script }
import /tests/samples { disk, on_cores }

data Disagreement { core: Int }

fn machine_with(sockets: u16) -> Machine { Machine.sockets(sockets, 16, near: 40, far: 300) }

fn spawn(edit kernel: Kernel, core: Int) -> Pid {
  :process(pid) = kernel.call(core, :spawn).reply else panic("a spawn succeeds")
  pid
}

// Has every core open and close handles until `changes` have returned. The cores are spread over
// `processes`, so with fewer processes than cores they conflict. Returns the messages that were
// sent.
fn churn(edit kernel: Kernel, processes: Int, changes: Int) -> Int {
  pids = List.filled_by(processes, core => spawn(edit kernel, core))
  var submitted = kernel.machine.cores, messages = 0
  for core in 0..submitted { kernel.submit(core, :open(pids[core % processes], disk)) }
  while kernel.next_outcome() is some(outcome) {
    messages += outcome.messages
    if submitted >= changes { continue }
    submitted += 1
    pid = pids[outcome.core % processes]
    call: Call = if outcome.reply is :handle(handle) { :close(handle) } else { :open(pid, disk) }
    kernel.submit(outcome.core, call)
  }

  messages
}

fn check_agreement(kernel: Kernel) {
  first = kernel.tables(0)?.bytes()
  for core in 1..kernel.machine.cores {
    if kernel.tables(core)?.bytes() != first { fail Disagreement { core } }
  }
}

fn time_churn(sockets: u16, processes: Int, changes: Int, routing: Routing) {
  start = Clock.monotonic()
  var kernel = Kernel.new(machine_with(sockets), Options { routing })
  messages = churn(edit kernel, processes, changes)
  took = Clock.monotonic() - start
  check_agreement(kernel)
  load = "{kernel.machine.cores} cores, {processes} processes, {changes} changes, {routing.name}"
  Console.print(
    "{load}: {messages} messages in {took.ms()} ms, {took.micros() * 1000 / messages} ns each"
  )
}

// A script in which every core looks up a handle as soon as it's opened.
fn time_script(handles: Int) {
  var text: Text = "0: p = spawn\n"
  for handle in 0..handles {
    text.add("{handle % 64}: h{handle} = open p {handle} rw\n")
    text.add(on_cores(64, _ => "use h{handle} r"))
  }

  start = Clock.monotonic()
  comparison = multikernel.compare(machine_with(4), Script.parse(text))
  report = "{comparison}"
  took = Clock.monotonic() - start
  check_agreement(comparison.fitted.kernel)
  check_agreement(comparison.direct.kernel)
  calls = comparison.fitted.outcomes.size
  Console.print("a script of {calls} calls: a report of {report.size} bytes in {took.ms()} ms")
}

// The largest machine, with every core queueing to look up one handle.
fn time_queue(lookups_each: Size, locking: Locking) {
  machine = machine_with(256)
  uses = on_cores(machine.cores, _ => "use h r", times: lookups_each)
  script = Script.parse("0: p = spawn\n0: h = open p 7 rw\nwait\n{uses}")
  start = Clock.monotonic()
  figures = multikernel.run(machine, script, Options { locking }).figures()
  took = Clock.monotonic() - start
  load = "{machine.cores} cores, {figures.lookups.calls} lookups, {locking.name}"
  Console.print("{load}: {figures.transfers} transfers in {took.ms()} ms")
}

fn main() {
  for routing in Routing.all {
    time_churn(4, processes: 64, changes: 50_000, routing)
    time_churn(4, processes: 1, changes: 5000, routing)
    time_churn(64, processes: 1024, changes: 1024, routing)
  }

  time_script(4000)
  for locking in Locking.all { time_queue(250, locking) }
}
