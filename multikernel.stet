// A simulated multikernel. Each core has its own copy of the process and handle tables, and the
// copies are kept in agreement by messages that travel along trees fitted to the machine.

pub module

import ./src/machine

pub type Machine = machine.Machine
pub type Costs = machine.Costs
pub type MachineError = machine.MachineError
