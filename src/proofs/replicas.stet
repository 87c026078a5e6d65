// The steps of replicas.stet's proofs.

part of replicas

proof fn drained_core_is_current(system: System, core: Int) {
  require system.is_orderly(),
    system.is_current(),
    system.outbox.messages.is_empty(),
    0 <= core < system.cores.size
  claim every home: Int {
    every slot: Int {
      system.cores[core].tables.entry(home, slot) == replayed(system.committed, home, slot)
    }
  }

  prove every coordinator: u32 { system.due(coordinator, core) is none } by {
    if system.round(coordinator) is some(round) { nothing_is_due(round, core) }
  }
}

// A core that has agreed to a change has no other that's due for the same entry.
proof fn due_alone(system: System, core: Int, agreed: u32, other: u32) {
  require system.is_orderly(), 0 <= core < system.cores.size
  claim if system.cores[core].part(agreed, system.routes).agreed() is some(change)
      and system.due(other, core) is some(due) {
    other == agreed or not due.writes(change.target().home, change.target().slot)
  }

  if system.round(other) is some(round) { due_is_agreed(round, core) }
  agreed_changes_are_apart(system.cores[core], system.routes, other, agreed)
}

internal proof fn current_after_no_commit(before: System, after: System, core: u32) {
  require before.is_current(), after.is_step_of(before, core), after.committed == before.committed
  require identical(after.cores[core].tables, before.cores[core].tables)
  require every coordinator: u32 { after.commits_nothing_for(before, coordinator) }
  claim after.is_current()

  unfold after.is_current()
}

// Whether a core has applied a change that was due.
spec fn System.catches_up(
  self,
  earlier: System,
  core: u32,
  coordinator: u32,
  change: Change,
) -> Bool {
  @committed == earlier.committed
    and earlier.due(coordinator, core) == change
    and earlier.committing(coordinator) == change
    and (@committing(coordinator) is none or @committing(coordinator) == change)
    and every k in 0..@cores.size {
      @due(coordinator, k) == if k == core { none } else { earlier.due(coordinator, k) }
    }
}

proof fn current_after_catching_up(
  before: System,
  after: System,
  core: u32,
  coordinator: u32,
  change: Change,
) {
  require before.is_orderly(),
    before.is_current(),
    after.is_step_of(before, core),
    after.catches_up(before, core, coordinator, change)
  require before.cores[core].part(coordinator, before.routes).agreed() == change
  require after.cores[core].tables.results_from(before.cores[core].tables, change)
  require every other: u32 {
    other == coordinator or after.commits_nothing_for(before, other)
  }

  claim after.is_current()

  prove every other: u32 {
    if before.due(other, core) is some(due) {
      other == coordinator or not due.writes(change.target().home, change.target().slot)
    }
  } by {
    due_alone(before, core, coordinator, other)
  }

  prove every k in 0..after.cores.size {
    every home: Int {
      every slot: Int { after.is_entry_current(k, home, slot) }
    }
  } by {
    prove before.is_entry_current(k, home, slot)
    prove every other: u32 {
      after.due(other, k)
        == if other == coordinator and k == core { none } else { before.due(other, k) }
    }
  }
}

// Whether a root has committed a change that every core had agreed to.
spec fn System.commits(self, earlier: System, root: u32, change: Change) -> Bool {
  @committed == earlier.committed + [change]
    and @committing(root) == change
    and every k, core in earlier.cores {
      core.part(root, earlier.routes).agreed() == change
        and earlier.due(root, k) is none
        and @due(root, k) == if k == root { none } else { change }
    }
}

proof fn current_after_commit(before: System, after: System, root: u32, change: Change) {
  require before.is_orderly(),
    before.is_current(),
    after.is_step_of(before, root),
    after.commits(before, root, change)
  require after.cores[root].tables.results_from(before.cores[root].tables, change)
  require every other: u32 { other == root or after.commits_nothing_for(before, other) }
  claim after.is_current()

  prove every k in 0..after.cores.size {
    every home: Int {
      every slot: Int { after.is_entry_current(k, home, slot) }
    }
  } by {
    prove before.is_entry_current(k, home, slot)
    prove every other: u32 {
      if before.due(other, k) is some(due) {
        not due.writes(change.target().home, change.target().slot)
      }
    } by {
      due_alone(before, k, root, other)
    }

    prove every other: u32 {
      after.due(other, k) == if other == root and k != root { change } else { before.due(other, k) }
    }
  }
}

// A coordinator's round stays orderly if the core that stepped only drifted in it.
proof fn round_drifts(before: System, after: System, core: u32, coordinator: u32) {
  require before.is_orderly(), after.is_step_of(before, core)
  require before.cores[core].view(coordinator, before.routes, before.outbox)
    .leads_to(after.cores[core].view(coordinator, before.routes, after.outbox))
  claim after.is_orderly_for(coordinator) and after.commits_nothing_for(before, coordinator)

  next = after.cores[core].view(coordinator, before.routes, after.outbox)
  if before.round(coordinator) is some(round) {
    drifting_keeps_order(round, core, next)
    drifting_commits_nothing(round, core, next)
    prove after.round(coordinator) is some(now) and identical(now, round.with_view(core, next))
  }
}
