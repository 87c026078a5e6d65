// The simulated hardware: how many cores there are, and how long messages take between them.

// The nanoseconds for which a core is busy with each job. A core does one job at a time, which is
// why it pays to share the sending of a broadcast.
pub data Costs { send: u32 = 30, receive: u32 = 30, call: u32 = 20 }

// A kernel's memory grows with the square of its cores, and is several gigabytes for this many.
const most_cores = 4096

pub type MachineError = no_cores | ragged_row(Size) | too_many_cores(Size)

MachineError is Shown {
  fn text(self) -> Text {
    match self {
      :no_cores => "a machine needs at least one core"
      :ragged_row(row) => "row {row} doesn't have one delay for each core"
      :too_many_cores(cores) => "a machine can have at most {most_cores} cores, not {cores}"
    }
  }
}

// Cores are numbered from 0. The delays are stored a row at a time, with a row for each sender.
pub type Machine { pub readonly cores: Size, pub readonly costs: Costs, delays: List<u32> }
  where cores >= 1
  claim @cores <= 4096

// A machine on which a message takes `rows[from][to]` nanoseconds to arrive. The two directions of
// a link may differ. The diagonal isn't used, since a core never sends to itself.
pub fn Machine.measured(rows: [List<u32>], costs: Costs = Costs {}) -> Machine fails MachineError {
  claim if rows.size > 4096 { fails :too_many_cores(asked) and asked == rows.size }
  claim if 1 <= rows.size <= 4096 and rows.all(row => row.size == rows.size) {
    succeeds and result.cores == rows.size
  }

  check_cores(rows.size)
  if rows.find_where(row => row.size != rows.size) is some(row) {
    fail MachineError.ragged_row(row)
  }

  var delays = List<u32>()
  for row in rows { delays.extend(row) }
  Machine { cores: rows.size, costs, delays }
}

// A machine with `near` nanoseconds between the cores of a socket, and `far` between sockets.
pub fn Machine.sockets(
  sockets: u16,
  cores_each: u16,
  near: u32,
  far: u32,
  costs: Costs = Costs {},
) -> Machine fails MachineError {
  spec wanted = Int(sockets) * Int(cores_each)
  claim if wanted > 4096 { fails :too_many_cores(asked) and asked == wanted }
  claim if 1 <= wanted <= 4096 { succeeds and result.cores == wanted }

  cores = Int(sockets) * Int(cores_each)

  // This can't be left to `measured`, since the rows alone could use up the memory.
  check_cores(cores)
  rows = List.filled_by(cores, from => {
    List.filled_by(cores, to => if from / cores_each == to / cores_each { near } else { far })
  })

  Machine.measured(rows, costs)
}

fn check_cores(cores: Size) fails MachineError {
  if cores == 0 { fail MachineError.no_cores }
  if cores > most_cores { fail MachineError.too_many_cores(cores) }
}

// The nanoseconds from when one core has sent a message until it reaches another.
pub fn Machine.delay(self, from: Int, to: Int) -> Int {
  require 0 <= from < @cores, 0 <= to < @cores

  @delays[from * @cores + to]
}

// The nanoseconds that a message and its answer spend on the links between two cores.
internal fn Machine.there_and_back(self, a: Int, b: Int) -> Int { @delay(a, b) + @delay(b, a) }
