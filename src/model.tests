// A kernel with one shared table, written from the README's list of calls. It uses the real types,
// but none of the real code.

import ./calls { Call, Reply }
import ./tables { Capability, Handle, Pid, Rights }

// The real kernel may choose any ids, as long as it has never given them out before.
pub data Model {
  processes: Set<Pid> = Set(),
  handles: Map<Handle, Capability> = Map(),
  past_processes: Set<Pid> = Set(),
  past_handles: Set<Handle> = Set(),
}

// Makes the call, and says whether the reply is right.
pub fn accepts(edit model: Model, call: Call, reply: Reply) -> Bool {
  match call {
    :spawn => {
      :process(pid) = reply else return false
      if model.past_processes.has(pid) { return false }
      model.past_processes.add(pid)
      model.processes.add(pid)
      true
    }
    :kill(pid) => {
      if not model.processes.has(pid) { return reply is :no_such_process }
      model.processes.retain(other => other != pid)
      model.handles.retain((handle, _) => handle.process != pid)
      reply is :done
    }
    :open(pid, capability) => accepts_handle(edit model, pid, capability, reply)
    :share(handle, pid, rights) => {
      held = model.handles.get(handle) else return reply is :no_such_handle
      if lacks(held.rights, rights) { return reply is :not_allowed }
      accepts_handle(edit model, pid, Capability { object: held.object, rights }, reply)
    }
    :close(handle) => {
      reply == if model.handles.swap_remove(handle) is none { :no_such_handle } else { :done }
    }
    :use(handle, rights) => {
      held = model.handles.get(handle) else return reply is :no_such_handle
      reply == if lacks(held.rights, rights) { :not_allowed } else { :object(held.object) }
    }
    :list(pid) => {
      if not model.processes.has(pid) { return reply is :no_such_process }
      expected = model.handles.keys().filter(handle => handle.process == pid)
      reply is :handles(listed) and listed == expected.sorted_by(handle => handle.slot)
    }
  }
}

fn accepts_handle(edit model: Model, pid: Pid, capability: Capability, reply: Reply) -> Bool {
  if not model.processes.has(pid) { return reply is :no_such_process }
  :handle(handle) = reply else return false
  if handle.process != pid or model.past_handles.has(handle) { return false }
  model.past_handles.add(handle)
  model.handles[handle] = capability
  true
}

fn lacks(held: Rights, wanted: Rights) -> Bool {
  (held is :write_only and wanted is not :write_only)
    or (held is :read_only and wanted is not :read_only)
}

pub data Observed { call: Call, reply: Reply, began: Int, returned: Int }

// Whether the calls could have taken effect one at a time, each at some moment while it ran.
// There's a list of them for each core, in the order that it made them.
pub fn is_linearizable(start: Model, by_core: [List<Observed>]) -> Bool {
  // What the model holds depends only on which calls it has accepted, and not on their order.
  var seen = Set<List<Int>>()
  var stack: List<(List<Int>, Model)> = [(List.filled(by_core.size, 0), start)]
  while stack.pop() is some((taken, model)) {
    var first_return = Int.max_value()
    for core, calls in by_core {
      if calls.get(taken[core]) is some(next) { first_return = min(first_return, next.returned) }
    }

    if first_return == Int.max_value() { return true }
    for core, calls in by_core {
      next = calls.get(taken[core]) else continue
      var now_taken = copy taken
      now_taken[core] += 1
      if next.began > first_return or seen.has(now_taken) { continue }
      var after = copy model
      if accepts(edit after, next.call, next.reply) {
        seen.add(now_taken)
        stack.push((now_taken, after))
      }
    }
  }

  false
}

test "the model lets a handle be used during its removal, and not after" {
  handle = Handle { process: Pid { home: 0, slot: 0, generation: 0 }, slot: 0, generation: 0 }
  start = Model { handles: Map.of_pairs([(handle, Capability { object: 7, rights: :read_only })]) }
  closing = Observed { call: :close(handle), reply: :done, began: 0, returned: 10 }
  during = Observed { call: :use(handle, :read_only), reply: :object(7), began: 9, returned: 12 }
  expect is_linearizable(start, [[closing], [during]])
  expect not is_linearizable(start, [[closing], [Observed { ..during, began: 11 }]])
  expect not is_linearizable(start, [[closing], [closing]])
}
