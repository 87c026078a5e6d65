// Runs a script on a new kernel.

import ./calls { Call }
import ./kernel { Kernel, Options, Outcome }
import ./machine { Machine }
import ./results { Run }
import ./script { Action, Script, ScriptError }
import ./tables { Handle, Pid }

pub fn run(machine: Machine, script: Script, options: Options) -> Run fails ScriptError {
  if script.steps.first_where(step => step.core >= machine.cores) is some(step) {
    fail ScriptError { line: step.line, problem: :rejected(:no_such_core(step.core)) }
  }

  var runner = Runner {
    kernel: Kernel.new(machine, options),
    outcomes: List.filled_by(script.steps.size, _ => none),
    has_ended: List.filled(script.steps.size, false),
    queues: List.filled(machine.cores, Deque<Size>()),
    not_before: List.filled(machine.cores, 0),
  }

  var start = 0
  for end in script.waits + [script.steps.size] {
    runner.run_section(script, start, end)
    start = end
  }

  Run { outcomes: take runner.outcomes, kernel: take runner.kernel }
}

// Steps are known by their indexes in the script.
type Runner {
  kernel: Kernel,
  outcomes: List<Outcome?>,
  has_ended: List<Bool>,
  // Each core's steps that haven't been submitted.
  queues: List<Deque<Size>>,
  // The latest time that each core's steps have asked for since the last wait, skipped or not.
  not_before: List<Int>,
  // A core whose queue isn't empty is either ready, or listed under a step whose result it needs.
  ready: Deque<Size> = Deque(),
  waiting_for: Map<Size, List<Size>> = Map(),
  step_of_call: List<Size> = [],
}

// Runs the steps between two waits. A step only needs earlier ones, so they can't block each other.
fn Runner.run_section(edit self, script: Script, start: Size, end: Size) {
  started_at = @kernel.now()
  for index in start..end {
    core = script.steps[index].core
    if @queues[core].is_empty() { @ready.push_back(core) }
    @queues[core].push_back(index)
    @not_before[core] = started_at
  }

  loop {
    while @ready.pop_front() is some(core) { @submit_steps(script, core, started_at) }
    outcome = @kernel.next_outcome() else return
    index = @step_of_call[outcome.id]
    @outcomes[index] = outcome
    @end_step(index)
  }
}

// Submits a core's steps, up to the first that needs a result that isn't known yet.
fn Runner.submit_steps(edit self, script: Script, core: Size, started_at: Int) {
  while @queues[core].first() is some(index) {
    step = script.steps[index]
    if @missing_input(step.action) is some(input) {
      return @waiting_for.get_or_insert(input, []).push(core)
    }

    @not_before[core] = max(@not_before[core], started_at + step.delay)
    if @call_for(step.action) is some(call) {
      _ = @kernel.submit(core, call, at: @not_before[core]) catch error {
        fail ScriptError { line: step.line, problem: :rejected(error) }
      }

      @step_of_call.push(index)
    } else {
      @end_step(index)
    }

    _ = @queues[core].pop_front()
  }
}

fn Runner.end_step(edit self, index: Size) {
  @has_ended[index] = true
  for core in @waiting_for.swap_remove(index) else return { @ready.push_back(core) }
}

// A step whose result the action needs, and that has yet to end.
fn Runner.missing_input(self, action: Action) -> Size? {
  match action {
    :spawn => none
    :kill(input) | :open(input, _) | :close(input) | :use(input, _) | :list(input) =>
      @if_pending(input)
    :share(handle, process, _) => @if_pending(handle) else @if_pending(process)
  }
}

fn Runner.if_pending(self, index: Size) -> Size? {
  if @has_ended[index] { none } else { index }
}

// Returns none if one of the action's inputs was never made.
fn Runner.call_for(self, action: Action) -> Call? {
  match action {
    :spawn => :spawn
    :kill(process) => :kill(try @process(process))
    :open(process, capability) => :open(try @process(process), capability)
    :share(handle, process, rights) => :share(try @handle(handle), try @process(process), rights)
    :close(handle) => :close(try @handle(handle))
    :use(handle, rights) => :use(try @handle(handle), rights)
    :list(process) => :list(try @process(process))
  }
}

fn Runner.process(self, index: Size) -> Pid? {
  if (try @outcomes[index]).reply is :process(pid) { pid } else { none }
}

fn Runner.handle(self, index: Size) -> Handle? {
  if (try @outcomes[index]).reply is :handle(handle) { handle } else { none }
}
