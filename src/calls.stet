// The system calls, and what each one means for a single copy of the tables.

import ./tables { Capability, Change, Handle, Pid, Rights, Tables }

// Any core can make any call. `use` and `list` are lookups, and the rest are changes.
pub type Call =
  | spawn                       // Replies with `process`.
  | kill(Pid)                   // Removes a process and its handles, and replies with `done`.
  | open(Pid, Capability)       // Replies with `handle`.
  | share(Handle, Pid, Rights)  // Gives a process its own `handle` to the same object.
  | close(Handle)               // Removes a handle, and replies with `done`.
  | use(Handle, Rights)         // Replies with `object`, if the handle has those rights.
  | list(Pid)                   // Replies with `handles`.

pub type Reply =
  | process(Pid)
  | handle(Handle)
  | object(u64)
  | handles(List<Handle>)
  | done
  | no_such_process
  | no_such_handle
  | not_allowed

pub Reply is Shown {
  fn text(self) -> Text {
    match self {
      :process(pid) => "{pid}"
      :handle(handle) => "{handle}"
      :object(object) => "object {object}"
      :handles(handles) => "[{handles.map(handle => "{handle}").join(", ")}]"
      :done => "done"
      :no_such_process => "no such process"
      :no_such_handle => "no such handle"
      :not_allowed => "not allowed"
    }
  }
}

pub fn Call.is_lookup(self) -> Bool { self is :use(_, _) | :list(_) }

// The process that the call changes or looks at. A spawn's core has to choose one.
internal fn Call.subject(self) -> Pid? {
  match self {
    :spawn => none
    :kill(pid) | :open(pid, _) | :share(_, pid, _) | :list(pid) => pid
    :close(handle) | :use(handle, _) => handle.process
  }
}

// The handle that has to be open for the call to succeed.
internal fn Call.handle(self) -> Handle? {
  match self {
    :use(handle, _) | :close(handle) | :share(handle, _, _) => handle
    :spawn | :kill(_) | :open(_, _) | :list(_) => none
  }
}

internal type Plan = propose(Change) | answer(Reply)

// Works out the change that a call asks for, or answers it if it changes nothing.
internal fn plan(tables: Tables, call: Call, subject: Pid) -> Plan {
  // A handle only works while it's in the tables, and only for what it allows.
  claim if call is :use(handle, wanted) {
    if tables.capability(handle) is some(held)
        and (held.rights is :read_write or held.rights == wanted) {
      result is :answer(:object(object)) and object == held.object
    } else {
      result is :answer(:no_such_handle | :not_allowed)
    }
  }

  // Sharing never gives a right that the shared handle lacks.
  claim if call is :share(handle, _, _) and result is :propose(change) {
    change is :insert(_, given)
      and tables.capability(handle) is some(held)
      and given.object == held.object
      and (held.rights is :read_write or held.rights == given.rights)
  }

  // A removal proposes just what it names, and only a change that's carried out is reported as one.
  claim if result is :propose(change) {
    call.asks_for(change) and change.target() == (call.subject() else subject)
  }

  claim if result is :propose(change) { call.may_make(change, tables) }
  claim if result is :answer(reply) { call.may_answer(reply, tables) }

  match call {
    :spawn => :propose(:create(subject))
    :kill(pid) => if_alive(tables, :destroy(pid))
    :open(pid, capability) => if_alive(tables, :insert(pid, capability))
    :share(handle, pid, rights) => {
      held = tables.capability(handle) else return :answer(:no_such_handle)
      if not held.rights.allows(rights) { return :answer(:not_allowed) }
      if_alive(tables, :insert(pid, Capability { object: held.object, rights }))
    }
    :close(handle) => {
      if tables.capability(handle) is none { return :answer(:no_such_handle) }
      :propose(:remove(handle))
    }
    :use(handle, wanted) => {
      held = tables.capability(handle) else return :answer(:no_such_handle)
      :answer(if held.rights.allows(wanted) { :object(held.object) } else { :not_allowed })
    }
    :list(pid) => :answer(:handles(tables.handles(pid) else return :answer(:no_such_process)))
  }
}

fn if_alive(tables: Tables, change: Change) -> Plan {
  if tables.is_alive(change.target()) { :propose(change) } else { :answer(:no_such_process) }
}

// Makes a change, and returns the reply for the call that asked for it.
internal fn carry_out(edit tables: Tables, change: Change) -> Reply {
  claim tables.results_from(old tables, change) and result.reports_change()

  if tables.apply(change) is some(handle) { return :handle(handle) }
  if change is :create(pid) { :process(pid) } else { :done }
}

// Whether a change that may already have committed on another core could alter a lookup's answer.
internal fn could_alter(change: Change, lookup: Call, tables: Tables) -> Bool {
  if lookup.subject() != change.target() { return false }
  :use(handle, _) = lookup else return true
  change.removes(handle) or tables.capability(handle) is none
}

internal spec fn Reply.reports_change(self) -> Bool { self is :process(_) | :handle(_) | :done }

internal spec fn Call.asks_for(self, change: Change) -> Bool {
  match self {
    :spawn => change is :create(_)
    :kill(pid) => change == :destroy(pid)
    :open(pid, capability) => change == :insert(pid, capability)
    :share(_, pid, _) => change is :insert(target, _) and target == pid
    :close(handle) => change == :remove(handle)
    :use(_, _) | :list(_) => false
  }
}

internal spec fn Call.removes(self, handle: Handle) -> Bool {
  self == :close(handle) or self == :kill(handle.process)
}

// The handle that a `use` or a `share` goes through, and the rights that it needs there.
internal spec fn Call.needs(self) -> (Handle, Rights)? {
  match self {
    :use(handle, rights) | :share(handle, _, rights) => (handle, rights)
    else => none
  }
}

// The reply that a call has to get if the tables lack that handle or those rights.
internal spec fn Call.refusal(self, tables: Tables) -> Reply? {
  (handle, rights) = try @needs()
  held = tables.capability(handle) else return :no_such_handle
  if held.rights is :read_write or held.rights == rights { none } else { :not_allowed }
}

// Whether a call may end with this reply, having changed nothing.
internal spec fn Call.may_answer(self, reply: Reply, tables: Tables) -> Bool {
  if @refusal(tables) is some(refusal) { return reply == refusal }
  match self {
    :use(handle, _) => reply is :object(object) and tables.capability(handle)?.object == object
    :share(_, pid, _) => reply is :no_such_process and not tables.is_alive(pid)
    :close(handle) => reply is :no_such_handle and tables.capability(handle) is none
    else => not reply.reports_change() and reply is not :object(_) | :no_such_handle
  }
}

// Whether the tables allow a call to make this change. A share has to pass on its handle's object,
// with just the rights that it asked for.
internal spec fn Call.may_make(self, change: Change, tables: Tables) -> Bool {
  :share(handle, _, rights) = self else return true
  @refusal(tables) is none
    and change is :insert(_, given)
    and tables.capability(handle)?.object == given.object
    and given.rights == rights
}
