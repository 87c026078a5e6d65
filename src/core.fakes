// What message_orders.tests has to see inside a core.

import ./locks { contents }
import ./standby { losers }

// Whether it has made a proposal and not yet decided it.
internal fn is_undecided(core: Core) -> Bool {
  core.relays[core.id].phase is :voting and core.relays[core.id].proposal is not none
}

// Whether its own change has committed, and has yet to return.
internal fn has_reply(core: Core) -> Bool { core.reply is not none }

// All of a core between its steps, in a form that can be a key.
internal type CoreState {
  tables: Tables,
  relays: List<(Phase, u32, Int, Proposal?)>,
  call: (Job?, Int, Reply?),
  vacant: VacantSlots,
  locks: (List<Request>, List<Request>),
  losers: List<Request>,
}

internal fn state_of(core: Core) -> CoreState {
  CoreState {
    tables: core.tables,
    relays: core.relays.map(relay => (relay.phase, relay.parent, relay.awaited, relay.proposal)),
    call: (core.job, core.retries, core.reply),
    vacant: core.vacant,
    locks: contents(core.locks),
    losers: losers(core.standing_by),
  }
}
