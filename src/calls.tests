const first = Pid { home: 0, slot: 0, generation: 0 }
const second = Pid { home: 0, slot: 1, generation: 0 }
const unborn = Pid { home: 0, slot: 2, generation: 0 }
const log = Capability { object: 7, rights: :write_only }
const log_handle = Handle { process: first, slot: 0, generation: 0 }
const unopened = Handle { process: first, slot: 1, generation: 0 }
const shared_log = Handle { process: second, slot: 0, generation: 0 }

fn sample_tables() -> Tables {
  var tables = Tables.new(1)
  for change in [Change.create(first), :create(second), :insert(first, log)] {
    _ = tables.apply(change)
  }

  tables
}

fn reply_to(call: Call) -> Reply {
  var tables = sample_tables()
  match plan(tables, call, call.subject() else unborn) {
    :propose(change) => carry_out(edit tables, change)
    :answer(reply) => reply
  }
}

test reply_to {
  :spawn                                  => :process(unborn)
  :kill(first)                            => :done
  :kill(unborn)                           => :no_such_process
  :open(first, log)                       => :handle(unopened)
  :open(unborn, log)                      => :no_such_process
  :share(log_handle, second, :write_only) => :handle(shared_log)
  :share(log_handle, second, :read_write) => :not_allowed
  :share(log_handle, unborn, :write_only) => :no_such_process
  :share(unopened, second, :write_only)   => :no_such_handle
  :close(log_handle)                      => :done
  :close(unopened)                        => :no_such_handle
  :use(log_handle, :write_only)           => :object(7)
  :use(log_handle, :read_only)            => :not_allowed
  :use(unopened, :read_only)              => :no_such_handle
  :list(first)                            => :handles([log_handle])
  :list(unborn)                           => :no_such_process
}

fn holds_up(change: Change, lookup: Call) -> Bool { could_alter(change, lookup, sample_tables()) }

test holds_up {
  :remove(log_handle), :use(log_handle, :write_only) => true
  :destroy(first), :use(log_handle, :write_only)     => true
  :insert(first, log), :use(unopened, :write_only)   => true
  :insert(first, log), :list(first)                  => true
  :insert(first, log), :use(log_handle, :write_only) => false
  :destroy(second), :use(log_handle, :write_only)    => false
  :insert(second, log), :list(first)                 => false
}
