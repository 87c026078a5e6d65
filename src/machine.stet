// The simulated hardware: how many cores there are, and how long messages take between them.

// The nanoseconds for which a core is busy with each job. A core does one job at a time, which is
// why it pays to share the sending of a broadcast.
pub data Costs { send: u32 = 30, receive: u32 = 30, call: u32 = 20 }

pub type MachineError = no_cores | ragged_row(Size)

MachineError is Shown {
  fn text(self) -> Text {
    match self {
      :no_cores => "a machine needs at least one core"
      :ragged_row(row) => "row {row} doesn't have one delay for each core"
    }
  }
}

// Cores are numbered from 0. The delays are stored a row at a time, with a row for each sender.
pub type Machine { pub readonly cores: Size, pub readonly costs: Costs, delays: List<u32> }
  where cores >= 1
  // A kernel's memory grows with the square of the cores, so no machine may be larger than this.
  claim @cores <= 4096

// A machine on which a message takes `rows[from][to]` nanoseconds to arrive. The two directions of
// a link may differ. The diagonal isn't used, since a core never sends to itself.
pub fn Machine.measured(rows: [List<u32>], costs: Costs = Costs {}) -> Machine fails MachineError {
  if rows.is_empty() { fail MachineError.no_cores }
  if rows.find_where(row => row.size != rows.size) is some(row) {
    fail MachineError.ragged_row(row)
  }

  var delays = List<u32>()
  for row in rows { delays.extend(row) }
  Machine { cores: rows.size, costs, delays }
}

// A machine with `near` nanoseconds between the cores of a socket, and `far` between sockets.
pub fn Machine.sockets(
  sockets: u16,
  cores_each: u16,
  near: u32,
  far: u32,
  costs: Costs = Costs {},
) -> Machine fails MachineError {
  cores = Int(sockets) * Int(cores_each)
  rows = List.filled_by(cores, from => {
    List.filled_by(cores, to => if from / cores_each == to / cores_each { near } else { far })
  })

  Machine.measured(rows, costs)
}

// The nanoseconds from when one core has sent a message until it reaches another.
pub fn Machine.delay(self, from: Int, to: Int) -> Int {
  require 0 <= from < @cores, 0 <= to < @cores

  @delays[from * @cores + to]
}

// The nanoseconds that a message and its answer spend on the links between two cores.
internal fn Machine.there_and_back(self, a: Int, b: Int) -> Int { @delay(a, b) + @delay(b, a) }
