// Runs a script on a machine with four sockets of eight cores. With no argument it runs tour.txt,
// and also shows a fitted tree, how a change's latency grows with the machine, and when replicas
// do better than locks.

import io
import multikernel { Kernel, Machine, Options, Routing, Script }

const tour: Str = embed "tour.txt"

fn machine_with(sockets: u16) -> Machine { Machine.sockets(sockets, 8, near: 40, far: 300) }

fn print_comparison(script: Str) {
  Console.print("{multikernel.compare(machine_with(4), Script.parse(script))}")
}

fn print_tree() {
  var kernel = Kernel.new(machine_with(4))
  tree = kernel.tree(0) else panic("every machine has a core 0")
  Console.print("\nCore 0's tree, where cores 0 to 7 share a socket:\n{tree}")
}

fn spawn_latency(machine: Machine, routing: Routing) -> Int {
  var kernel = Kernel.new(machine, Options { routing })
  kernel.call(0, :spawn).latency()
}

fn print_scaling() {
  Console.print("\nNanoseconds for one change:\n  cores fitted direct")
  for sockets in [u16(1), 2, 4, 8, 16, 32] {
    machine = machine_with(sockets)
    cells = [machine.cores, spawn_latency(machine, :fitted), spawn_latency(machine, :direct)]
    Console.print(cells.map(cell => "{cell}".pad_start(7)).join(""))
  }
}

// Repeats some lines for each of the 32 cores.
fn on_every_core(lines: fn(Int) -> Text) -> Text { List.filled_by(32, lines).join("") }

fn print_summary(title: Str, script: Str) {
  Console.print("\n{title}\n{multikernel.summarize(machine_with(4), Script.parse(script))}")
}

fn print_workloads() {
  uses = on_every_core(core => "{core}: use h r\n".repeat(10))
  print_summary(
    "Replicas win when every core looks up one handle ten times:",
    "0: p = spawn\n0: h = open p 7 rw\nwait\n{uses}",
  )

  print_summary(
    "Locks win when every core spawns a process and opens a handle in it:",
    on_every_core(core => "{core}: p{core} = spawn\n{core}: open p{core} 7 rw\n"),
  )
}

fn main() -> u8 {
  match Env.args() {
    [] => {
      print_comparison(tour)
      print_tree()
      print_scaling()
      print_workloads()
    }
    [path] => print_comparison(io.read_text("{path}"))
    else => {
      Log.line("expected the path of one script, or no arguments")
      return 2
    }
  }

  0
}
