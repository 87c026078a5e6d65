// A simulated multikernel. Each core has its own copy of the process and handle tables, and the
// copies are kept in agreement by messages that travel along trees fitted to the machine. For
// comparison, the cores can instead share one copy behind locks.

pub module

import ./src/calls
import ./src/kernel
import ./src/latencies
import ./src/locked_tables
import ./src/machine
import ./src/report
import ./src/results
import ./src/runner
import ./src/script
import ./src/summary
import ./src/tables
import ./src/tree

pub type Machine = machine.Machine
pub type Costs = machine.Costs
pub type MachineError = machine.MachineError
pub type Routing = tree.Routing
pub type Tree = tree.Tree

pub type Tables = tables.Tables
pub type Pid = tables.Pid
pub type Handle = tables.Handle
pub type Rights = tables.Rights
pub type Capability = tables.Capability

pub type Call = calls.Call
pub type Reply = calls.Reply

pub type Kernel = kernel.Kernel
pub type Options = kernel.Options
pub type Locking = locked_tables.Locking
pub type Outcome = kernel.Outcome
pub type SubmitError = kernel.SubmitError
pub const latest_start = kernel.latest_start

pub type Script = script.Script
pub type ScriptError = script.ScriptError
pub type Problem = script.Problem
pub type Run = results.Run
pub type Figures = results.Figures
pub type Latencies = latencies.Latencies
pub type Comparison = report.Comparison
pub type Summary = summary.Summary

// Runs a script on a kernel that has just started. It fails if a line names a core that the machine
// doesn't have, or a time after `latest_start`.
pub fn run(machine: Machine, script: Script, options: Options = Options {}) -> Run
    fails ScriptError {
  runner.run(machine, script, options)
}

// Runs a script twice, once with each routing. `jitter` and `seed` are as in Options.
pub fn compare(machine: Machine, script: Script, jitter: u32 = 0, seed: u64 = 0) -> Comparison
    fails ScriptError {
  report.compare(machine, script, jitter, seed)
}

// Runs a script four ways, one after another: by fitted trees, by direct contact, with the big lock
// and with process locks. It keeps each run's figures, and fails if any run does.
pub fn summarize(machine: Machine, script: Script, jitter: u32 = 0, seed: u64 = 0) -> Summary
    fails ScriptError {
  summary.summarize(machine, script, jitter, seed)
}
