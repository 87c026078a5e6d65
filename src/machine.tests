test "each direction of a link keeps its own delay" {
  machine = Machine.measured([[0, 5], [9, 0]])
  expect machine.cores == 2 and machine.delay(0, 1) == 5 and machine.delay(1, 0) == 9
}

test "the cores of a socket are numbered together" {
  machine = Machine.sockets(2, 3, near: 40, far: 300)
  expect machine.cores == 6
  expect machine.delay(0, 2) == 40 and machine.delay(5, 3) == 40
  expect machine.delay(2, 3) == 300 and machine.delay(5, 0) == 300
}

test "measurements have to make a square" {
  expect Machine.measured([]) fails :no_cores
  expect Machine.sockets(2, 0, near: 1, far: 1) fails :no_cores
  expect Machine.measured([[0, 1], [1]]) fails :ragged_row(1)
}

// Why a machine was refused, or none if it wasn't.
fn refusal(make: fn() -> Machine fails MachineError) -> Text? {
  _ = make() catch error { return "{error}" }
  none
}

test "a machine has at most 4,096 cores" {
  expect Machine.sockets(256, 16, near: 40, far: 300).cores == 4096

  too_many: Text = "a machine can have at most 4096 cores, not 4097"
  expect refusal(() => Machine.sockets(241, 17, near: 40, far: 300)) == too_many
  expect refusal(() => Machine.measured(List.filled(4097, List<u32>()))) == too_many
}

test "the largest size that can be asked for is refused before any delays are stored" {
  expect refusal(() => Machine.sockets(65_535, 65_535, near: 40, far: 300))
    == "a machine can have at most 4096 cores, not 4294836225"
}
