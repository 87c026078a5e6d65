// The system calls, and what each one means for a single copy of the tables.

import ./tables { Capability, Change, Handle, Pid, Rights, Tables }

// Any core can make any call. `use` and `list` are lookups, and the rest are changes.
pub type Call =
  | spawn                       // Replies with `process`.
  | kill(Pid)                   // Removes a process and its handles, and replies with `done`.
  | open(Pid, Capability)       // Replies with `handle`.
  | share(Handle, Pid, Rights)  // Gives a process its own `handle` to the same object.
  | close(Handle)               // Removes a handle, and replies with `done`.
  | use(Handle, Rights)         // Replies with `object`, if the handle has those rights.
  | list(Pid)                   // Replies with `handles`.

pub type Reply =
  | process(Pid)
  | handle(Handle)
  | object(u64)
  | handles(List<Handle>)
  | done
  | no_such_process
  | no_such_handle
  | not_allowed

pub Reply is Shown {
  fn text(self) -> Text {
    match self {
      :process(pid) => "{pid}"
      :handle(handle) => "{handle}"
      :object(object) => "object {object}"
      :handles(handles) => "[{handles.map(handle => "{handle}").join(", ")}]"
      :done => "done"
      :no_such_process => "no such process"
      :no_such_handle => "no such handle"
      :not_allowed => "not allowed"
    }
  }
}

pub fn Call.is_lookup(self) -> Bool { self is :use(_, _) | :list(_) }

// The process that the call changes or looks at. A spawn's core has to choose one.
internal fn Call.subject(self) -> Pid? {
  match self {
    :spawn => none
    :kill(pid) | :open(pid, _) | :share(_, pid, _) | :list(pid) => pid
    :close(handle) | :use(handle, _) => handle.process
  }
}

internal type Plan = propose(Change) | answer(Reply)

// Works out the change that a call asks for, or answers it if it changes nothing.
internal fn plan(tables: Tables, call: Call, subject: Pid) -> Plan {
  // A handle only works while it's in the tables, and only for what it allows.
  claim if call is :use(handle, wanted) {
    if tables.capability(handle) is some(held)
        and (held.rights is :read_write or held.rights == wanted) {
      result is :answer(:object(object)) and object == held.object
    } else {
      result is :answer(:no_such_handle | :not_allowed)
    }
  }

  // Sharing never gives a right that the shared handle lacks.
  claim if call is :share(handle, _, _) and result is :propose(change) {
    change is :insert(_, given)
      and tables.capability(handle) is some(held)
      and given.object == held.object
      and (held.rights is :read_write or held.rights == given.rights)
  }

  // A removal proposes just what it names, and only a change that's carried out is reported as one.
  claim if result is :propose(change) {
    call.asks_for(change) and change.target() == (call.subject() else subject)
  }

  claim if result is :answer(reply) {
    not reply.reports_change() and (reply is not :object(_) or call is :use(_, _))
  }

  match call {
    :spawn => :propose(:create(subject))
    :kill(pid) => if_alive(tables, :destroy(pid))
    :open(pid, capability) => if_alive(tables, :insert(pid, capability))
    :share(handle, pid, rights) => {
      held = tables.capability(handle) else return :answer(:no_such_handle)
      if not held.rights.allows(rights) { return :answer(:not_allowed) }
      if_alive(tables, :insert(pid, Capability { object: held.object, rights }))
    }
    :close(handle) => {
      if tables.capability(handle) is none { return :answer(:no_such_handle) }
      :propose(:remove(handle))
    }
    :use(handle, wanted) => {
      held = tables.capability(handle) else return :answer(:no_such_handle)
      :answer(if held.rights.allows(wanted) { :object(held.object) } else { :not_allowed })
    }
    :list(pid) => :answer(:handles(tables.handles(pid) else return :answer(:no_such_process)))
  }
}

fn if_alive(tables: Tables, change: Change) -> Plan {
  if tables.is_alive(change.target()) { :propose(change) } else { :answer(:no_such_process) }
}

// Makes a change, and returns the reply for the call that asked for it.
internal fn carry_out(edit tables: Tables, change: Change) -> Reply {
  claim tables.results_from(old tables, change) and result.reports_change()

  if tables.apply(change) is some(handle) { return :handle(handle) }
  if change is :create(pid) { :process(pid) } else { :done }
}

// Whether a change that may already have committed on another core could alter a lookup's answer.
internal fn could_alter(change: Change, lookup: Call, tables: Tables) -> Bool {
  if lookup.subject() != change.target() { return false }
  :use(handle, _) = lookup else return true
  change.removes(handle) or tables.capability(handle) is none
}

// A lookup that doesn't wait for a change gets the same answer before it and after it.
internal fn answer_stands(tables: Tables, change: Change, lookup: Call) -> Bool {
  require tables.accepts(change), lookup.is_lookup(), not could_alter(change, lookup, tables)
  claim result

  subject = lookup.subject() else return false
  var after = copy tables
  _ = after.apply(change)
  plan(after, lookup, subject) == plan(tables, lookup, subject)
}

internal spec fn Reply.reports_change(self) -> Bool { self is :process(_) | :handle(_) | :done }

internal spec fn Call.asks_for(self, change: Change) -> Bool {
  match self {
    :spawn => change is :create(_)
    :kill(pid) => change == :destroy(pid)
    :open(pid, capability) => change == :insert(pid, capability)
    :share(_, pid, _) => change is :insert(target, _) and target == pid
    :close(handle) => change == :remove(handle)
    :use(_, _) | :list(_) => false
  }
}

internal spec fn Call.removes(self, handle: Handle) -> Bool {
  self == :close(handle) or self == :kill(handle.process)
}
