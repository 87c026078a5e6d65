// The README's examples, which see only what a user of the package does.

import multikernel { Costs, Kernel, Machine, Options, Script }
import ./samples { on_cores }

const race = """
  0: shell = spawn
  0: log = open shell 7 rw
  31: use log r
  wait
  8: close log
  24 +10: close log
  """

test "a script gives the README's totals, whether it's compared or run" {
  machine = Machine.sockets(4, 8, near: 40, far: 300)
  script = Script.parse(race)
  comparison = multikernel.compare(machine, script)
  expect comparison.fitted.messages() == 496 and comparison.fitted.elapsed() == 7850
  expect comparison.direct.messages() == 496 and comparison.direct.elapsed() == 11_770
  expect multikernel.run(machine, script).outcomes == comparison.fitted.outcomes
  expect multikernel.run(machine, script, Options { routing: :direct }).outcomes
    == comparison.direct.outcomes
}

test "jitter only slows a lone change, and each seed does so in its own way" {
  machine = Machine.sockets(4, 8, near: 40, far: 300)
  script = Script.parse("0: spawn")
  one = multikernel.compare(machine, script, jitter: 100, seed: 1)
  other = multikernel.compare(machine, script, jitter: 100, seed: 2)
  expect one.fitted.elapsed() > 2340 and one.direct.elapsed() >= 3740
  expect one.fitted.elapsed() != other.fitted.elapsed()
}

test "of two racing kills, the older succeeds" {
  delays: List<List<u32>> = [[0, 40, 900], [40, 0, 50], [900, 50, 0]]
  machine = Machine.measured(delays, Costs { send: 25, receive: 35, call: 20 })
  var kernel = Kernel.new(machine, Options { jitter: 15, seed: 1 })
  :process(pid) = kernel.call(0, :spawn).reply else panic("a spawn succeeds")
  kernel.submit(0, :kill(pid))
  kernel.submit(2, :kill(pid), at: kernel.now() + 5)
  expect kernel.drain().map(it => "{it.core}: {it.reply}") == ["2: no such process", "0: done"]
  expect kernel.tables(0)?.bytes() == kernel.tables(2)?.bytes()
}

test "when all 64 cores spawn at once, the trees just lose to direct contact" {
  script = Script.parse(on_cores(64, _ => "spawn"))
  comparison = multikernel.compare(Machine.sockets(8, 8, near: 40, far: 300), script)
  expect comparison.fitted.elapsed() == 15_220 and comparison.direct.elapsed() == 15_180
}

test "the trees lose by far more if one core is the best relay for all of them" {
  rows = List.filled_by(64, from => {
    List.filled_by(64, to => u32(if from == 0 or to == 0 { 40 } else { 300 }))
  })

  script = Script.parse(on_cores(64, _ => "spawn"))
  comparison = multikernel.compare(Machine.measured(rows), script)
  expect comparison.fitted.elapsed() == 161_370 and comparison.direct.elapsed() == 15_440
}

test "the script's summary is as the README prints it" {
  machine = Machine.sockets(4, 8, near: 40, far: 300)
  summary = multikernel.summarize(machine, Script.parse(race))
  expect summary.big_lock.lookups.median == 620
  expect "{summary}" == """
    way            lookups  median  99th  worst  changes  median  99th  worst  messages  transfers  elapsed
    fitted trees         1      20    20     20        4    2340  3150   3150       496          0     7850
    direct               1      20    20     20        4    3740  4270   4270       496          0    11770
    big lock             1     620   620    620        4      20  1230   1230         0          3     1900
    process locks        1     620   620    620        4      20  1230   1230         0          3     1900
    Times are in nanoseconds.
    """
}
