// Runs a script on a machine with four sockets of eight cores. With no argument it runs tour.txt,
// and also shows a fitted tree and how a change's latency grows with the machine.

import io
import multikernel { Kernel, Machine, Options, Routing, Script }

const tour: Str = embed "tour.txt"

fn machine_with(sockets: u16) -> Machine { Machine.sockets(sockets, 8, near: 40, far: 300) }

fn print_comparison(script: Str) {
  Console.print("{multikernel.compare(machine_with(4), Script.parse(script))}")
}

fn print_tree() {
  var kernel = Kernel.new(machine_with(4))
  tree = kernel.tree(0) else panic("every machine has a core 0")
  Console.print("\nCore 0's tree, where cores 0 to 7 share a socket:\n{tree}")
}

fn spawn_latency(machine: Machine, routing: Routing) -> Int {
  var kernel = Kernel.new(machine, Options { routing })
  kernel.call(0, :spawn).latency()
}

fn print_scaling() {
  Console.print("\nNanoseconds for one change:\n  cores fitted direct")
  for sockets in [u16(1), 2, 4, 8, 16, 32] {
    machine = machine_with(sockets)
    cells = [machine.cores, spawn_latency(machine, :fitted), spawn_latency(machine, :direct)]
    Console.print(cells.map(cell => "{cell}".pad_start(7)).join(""))
  }
}

fn main() -> u8 {
  match Env.args() {
    [] => {
      print_comparison(tour)
      print_tree()
      print_scaling()
    }
    [path] => print_comparison(io.read_text("{path}"))
    else => {
      Log.line("expected the path of one script, or no arguments")
      return 2
    }
  }

  0
}
