// The steps of network.stet's proofs.

part of network

proof fn rules_hold(system: System) {
  require system.is_orderly(), system.is_current()
  claim if system.outbox.messages.is_empty() {
    every core in system.cores {
      core.tables == system.cores[0].tables
        and core.tables.bytes() == system.cores[0].tables.bytes()
    }
  }

  claim every message in system.outbox.messages {
    if message.body is :prepare(proposal) {
      system.cores.get(message.coordinator) is some(core) and core.age() == proposal.request.age
    }
  }

  if system.outbox.messages.is_empty() { drained_tables_are_identical(system) }
  prove every message in system.outbox.messages {
    if message.body is :prepare(proposal) {
      system.cores.get(message.coordinator) is some(core) and core.age() == proposal.request.age
    }
  } by {
    prepares_have_their_ages(system, message)
  }
}

proof fn oldest_is_delivered(system: System, at: Int, rest: Outbox) {
  spec messages = system.outbox.messages

  require 0 <= at < messages.size, rest.messages == messages.without(at)
  require every earlier in messages[..at] {
    earlier.from != messages[at].from or earlier.to != messages[at].to
  }

  claim system.delivers(messages[at], rest)

  (front, message, back) = (messages[..at], messages[at], messages[at + 1..])
  (ours_front, ours_back) =
    (concerning(front, message.coordinator), concerning(back, message.coordinator))
  prove on_link(ours_front, message.from, message.to) == []
}

proof fn winner_has_no_rival(before: System, after: System, winner: u32) {
  require before.is_orderly(), after.is_step_of(before, winner)

  spec (was, now, routes) = (before.cores[winner], after.cores[winner], before.routes)

  require now.id == was.id
  require if not committed_by(was, now, routes).is_empty() {
    every k, other in before.cores {
      k == winner
        or (other.part(winner, routes).phase is :said_yes
          and other.part(winner, routes).proposal == was.part(winner, routes).proposal)
    }
  }

  claim if was.is_proposing() and now.has_committed() {
    every rival, other in before.cores {
      every pid: Pid {
        rival == winner or not (was.proposes_on(pid) and other.proposes_on(pid))
      }
    }
  }

  if was.is_proposing() and now.has_committed() {
    prove every rival, other in before.cores {
      every pid: Pid {
        rival == winner or not (was.proposes_on(pid) and other.proposes_on(pid))
      }
    } by {
      rivals_are_apart(was, other, routes, pid)
    }
  }
}

proof fn finishing_changes_nothing(before: System, after: System) {
  require before.is_orderly(), before.is_current()
  require identical(after, System { ..before, outbox: Outbox { ..before.outbox, finished: none } })
  claim after.is_orderly() and after.is_current()

  if not before.cores.is_empty() { system_drifts(before, after, 0) }
}
