// SPEC.md's three rules, proved of real cores on real trees. Calls may begin at any time and with
// any age, and messages may arrive in any order, as long as each link keeps its own in order.
//
// Nothing but its tests runs this. A Kernel drives the same cores, and its clock picks one of these
// orders. The proof goes from protocol.stet, through rounds.stet, to replicas.stet.

part proofs/network

import ./calls { Call }
import ./core { Core, Finished, Message, Outbox, part_is_sound, rivals_are_apart }
import ./machine { Machine }
import ./protocol { concerning }
import ./replicas {
  System, bad_handle_is_not_open, leave_open, committed_by, core_is_ready,
  drained_tables_are_identical, prepares_have_their_ages, system_drifts, system_hears,
  system_starts,
}
import ./requests { Age }
import ./rounds { is_taken, on_link }
import ./routes { Routes }
import ./tables { Change, Handle, Pid }
import ./tree { Routing }

// The outbox has every message that's on its way, oldest first.
internal type Network {
  internal readonly cores: List<Core>,
  routes: Routes,
  internal readonly outbox: Outbox = Outbox {},
  committed: ProofOnly<List<Change>> = proof_only([]),
}
  // Once messages drain, every core's tables are byte for byte identical.
  claim if @outbox.messages.is_empty() {
    every core in @cores {
      core.tables == @cores[0].tables and core.tables.bytes() == @cores[0].tables.bytes()
    }
  }

  // Every prepare, on any attempt, carries the age of its coordinator's call.
  claim every message in @outbox.messages {
    if message.body is :prepare(proposal) {
      @cores.get(message.coordinator) is some(core) and core.age() == proposal.request.age
    }
  }

  claim @outbox.finished is none and @system().is_orderly() and @system().is_current()

internal fn Network.new(machine: Machine, routing: Routing) -> Network {
  require machine.cores >= 2

  var routes = Routes.new(machine, routing), cores = List<Core>()
  for id in 0..machine.cores {
    invariant cores.size == id and routes.cores() == machine.cores
    invariant every at, core in cores {
      routes.built(at) is not none and core.is_new(at, machine.cores)
    }

    routes.build(id)
    cores.push(Core.new(u32(id), machine.cores))
  }

  spec system = System { cores, routes, outbox: Outbox {}, committed: [] }
  proof system_starts(system)
  Network { cores, routes }
}

// Has a core begin a call, and returns the call's ending if it's over at once.
internal fn Network.begin(edit self, core: u32, call: Call, now: Int) -> Finished? {
  claim result is not none
    or (@cores[core].call() == call and @cores[core].age() == Age { time: now, core })

  // Beginning a call changes no tables and commits nothing.
  claim not @cores[core].has_committed()
  claim every id, other in @cores { identical(other.tables, (old @cores)[id].tables) }
  claim every id, other in @cores { id == core or identical(other, (old @cores)[id]) }

  // Any answer is one that the core's tables allow, so a removed handle is of no use.
  claim if result is some(finished) { call.may_answer(finished.reply, @cores[core].tables) }
  claim if result is some(finished) and needs_expired_handle(call, @cores[core]) {
    finished.reply is :no_such_handle
  }

  // A bad handle is refused at once, and no core or message is any different for it.
  spec was = (old @cores)[core]
  claim if was.must_refuse(call) {
    result == Finished { reply: :no_such_handle, age: Age { time: now, core }, retries: 0 }
      and identical(@cores[core], was)
      and @outbox.messages == old @outbox.messages
  }

  // That includes every handle that this core has seen removed.
  claim if call is :use(handle, _) | :close(handle) | :share(handle, _, _) {
    if was.tables.has_expired(handle) { was.must_refuse(call) and result is not none }
  }

  // No call is told that a handle is missing if the committed changes leave it open, whichever
  // cores they've reached.
  claim if call is :use(handle, _) | :close(handle) | :share(handle, _, _) {
    if result?.reply is some(:no_such_handle) { not leave_open(@committed, handle) }
  }

  spec before = @system()
  @cores[core].begin(call, now, edit @routes, edit @outbox)
  proof bad_handle_is_not_open(before, core, call)
  finished = @outbox.finished.take()
  spec after = System { cores: @cores, routes: @routes, outbox: @outbox, committed: @committed }
  proof system_drifts(before, after, core)
  proof rules_hold(after)
  finished
}

// Delivers the oldest message on a link, if there is one. Returns the ending of the receiving
// core's call, if that's now over.
internal fn Network.deliver(edit self, from: u32, to: u32) -> Finished? {
  // When a proposal commits, no other that touches one of its processes is in progress. So of two
  // that conflict and are ever in progress together, the first to be decided is aborted.
  claim every winner, was in old @cores {
    if was.is_proposing() and @cores[winner].has_committed() {
      every rival, other in old @cores {
        every pid: Pid {
          rival == winner or not (was.proposes_on(pid) and other.proposes_on(pid))
        }
      }
    }
  }

  // However often a call is retried, it keeps its age until it returns.
  claim every id, was in old @cores {
    (id == to and result is not none)
      or (@cores[id].call() == was.call() and @cores[id].age() == was.age())
  }

  // When a removal returns, its handles have expired on every core.
  claim if result is some(finished) and finished.reply is :done {
    (old @cores)[to].call() is some(call) and every handle: Handle {
      if call.removes(handle) {
        every core in @cores { core.tables.has_expired(handle) }
      }
    }
  }

  // They stay expired.
  claim every id, was in old @cores {
    every handle: Handle {
      if was.tables.has_expired(handle) { @cores[id].tables.has_expired(handle) }
    }
  }

  // A call only commits a change that its core's tables still allow. If it returns without having
  // committed, it gets an answer that they allow.
  claim every id, was in old @cores {
    if @cores[id].has_committed() and not was.has_committed() {
      was.call() is some(call)
        and was.proposed() is some(change)
        and call.may_make(change, was.tables)
    }
  }

  claim if result is some(finished) {
    was = (old @cores)[to]
    was.call() is some(call)
      and ((was.has_committed() and finished.reply.reports_change())
        or call.may_answer(finished.reply, @cores[to].tables))
  }

  // So once a handle has expired, a `use` of it is refused, and so is any `share` that hadn't
  // already committed.
  claim every id, was in old @cores {
    if was.call() is some(call) and needs_expired_handle(call, was) and not was.has_committed() {
      not @cores[id].has_committed()
        and (id != to or result is none or result?.reply is some(:no_such_handle))
    }
  }

  spec before = @system()
  at = try @outbox.messages.find_where(message => message.from == from and message.to == to)
  message = @outbox.messages.remove(at)
  spec rest = @outbox
  proof oldest_is_delivered(before, at, rest)
  proof core_is_ready(before, message, rest)
  @cores[to].receive(message, edit @routes, edit @outbox)
  @committed = proof_only(@committed + committed_by(before.cores[to], @cores[to], @routes))
  spec after = System { cores: @cores, routes: @routes, outbox: @outbox, committed: @committed }
  proof system_hears(before, after, message, rest)
  proof winner_has_no_rival(before, after, to)
  proof part_is_sound(before.cores[to], @routes, to)
  prove every handle: Handle {
    if before.cores[to].tables.has_expired(handle) { @cores[to].tables.has_expired(handle) }
  }

  finished = @outbox.finished.take()
  proof finishing_changes_nothing(after, System { ..after, outbox: @outbox })
  proof rules_hold(System { ..after, outbox: @outbox })
  finished
}

spec fn needs_expired_handle(call: Call, core: Core) -> Bool {
  call is :use(handle, _) | :share(handle, _, _) and core.tables.has_expired(handle)
}

spec fn Network.system(self) -> System {
  System { cores: @cores, routes: @routes, outbox: @outbox, committed: @committed }
}
