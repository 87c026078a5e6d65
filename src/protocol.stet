// The rules of prepare and commit, for one core's part in one coordinator's changes. Core is proved
// to follow them, and rounds.stet proves what they lead to when every core does.

import ./core { Body, Message, Phase, Proposal }
import ./tables { Change }

// `owed` has the children whose answers this core has yet to hear.
internal spec data Part {
  coordinator: u32,
  id: u32,
  children: List<u32>,
  phase: Phase,
  parent: u32,
  proposal: Proposal?,
  owed: List<u32>,
}

// A part, with the messages about its coordinator that have been sent and not yet delivered.
internal spec data View { part: Part, messages: List<Message> }

internal spec fn Part.is_root(self) -> Bool { @id == @coordinator }

// Whether its last attempt is over everywhere below it.
internal spec fn Part.is_quiet(self) -> Bool {
  @owed.is_empty() and @phase is not :voting | :said_yes | :said_no
}

// The change that this core has agreed to, and hasn't yet applied or given up.
internal spec fn Part.agreed(self) -> Change? {
  if @phase is :said_yes or (@is_root() and @phase is :voting) { @proposal?.change } else { none }
}

internal spec fn Part.upward(self, body: Body) -> [Message] {
  [Message { from: @id, to: @parent, coordinator: @coordinator, body }]
}

internal spec fn Part.downward(self, body: Body) -> [Message] {
  opaque

  claim every message in result { message.coordinator == @coordinator }

  @children.map(child => Message { from: @id, to: child, coordinator: @coordinator, body })
}

// Moves on to a phase in which every child owes an answer to `body`.
spec fn View.passing_down(self, phase: Phase, body: Body) -> View {
  View {
    part: Part { ..@part, phase, owed: @part.children },
    messages: @messages + @part.downward(body),
  }
}

spec fn View.passing_up(self, phase: Phase, body: Body) -> View {
  View { part: Part { ..@part, phase }, messages: @messages + @part.upward(body) }
}

internal spec fn crossed_off(owed: [u32], child: u32) -> [u32] {
  opaque

  claim if owed.has(child) { result.size == owed.size - 1 }
  claim every other: u32 {
    result.count_of(other)
      == owed.count_of(other) - if other == child and owed.has(child) { 1 } else { 0 }
  }

  if owed.find_where(other => other == child) is some(at) { owed.without(at) } else { owed }
}

// The messages that a part is ready for. If links deliver in order, it never gets any other.
internal spec fn Part.expects(self, message: Message) -> Bool {
  match message.body {
    :prepare(proposal) => not @is_root() and @phase is :idle and proposal.is_from(@coordinator)
    :yes | :no => @phase is not :voting or @owed.has(message.from)
    :commit => @phase is :said_yes
    :abort => not @is_root() and @phase is :voting | :said_yes | :said_no | :refused
    :done => @phase is :committing | :aborting and @owed.has(message.from)
  }
}

// What a message does at once. Only a `commit`, or the last `yes` that the root is owed, commits.
internal spec fn View.hearing(self, message: Message, is_refused: Bool) -> View {
  part = @part
  heard = View { ..self, part: Part { ..part, owed: crossed_off(part.owed, message.from) } }
  match message.body {
    :prepare(proposal) => {
      asked = View { ..self, part: Part { ..part, parent: message.from, proposal } }
      if is_refused {
        asked.passing_up(:refused, :no)
      } else {
        asked.passing_down(:voting, message.body)
      }
    }
    :yes if part.phase is :voting => {
      is_last = part.is_root() and heard.part.owed.is_empty()
      if is_last { @passing_down(:committing, :commit) } else { heard }
    }
    :no if part.phase is :voting => {
      if part.is_root() { @passing_down(:aborting, :abort) } else { @passing_up(:said_no, :no) }
    }
    :yes | :no => self
    :commit => @passing_down(:committing, :commit)
    :abort if part.phase is :refused => View { ..self, part: Part { ..part, phase: :aborting } }
    :abort => @passing_down(:aborting, :abort)
    :done => heard
  }
}

// What a part may then do by itself, as locks come and go. It only says `yes` or `done`, and the
// root only ends an attempt, once no child owes it an answer.
internal spec fn View.leads_to(self, next: View) -> Bool {
  (was, now) = (@part, next.part)
  if next == self { return true }
  if now.coordinator != was.coordinator or now.id != was.id or now.children != was.children {
    return false
  }

  if was.is_root() {
    if not was.is_quiet() { return false }
    if now.is_quiet() {
      return now.phase is not :committing and next.messages == @messages
    }

    some(proposal) = now.proposal else return false
    return now.phase is :voting
      and now.owed == was.children
      and next.messages == @messages + was.downward(:prepare(proposal))
  }

  match was.phase {
    :voting => next == @passing_up(:said_no, :no)
      or (was.owed.is_empty() and next == @passing_up(:said_yes, :yes))
    :committing | :aborting => was.owed.is_empty()
      and now.owed.is_empty()
      and now.phase is :idle
      and next.messages == @messages + was.upward(:done)
    else => false
  }
}

internal proof fn leading_is_transitive(a: View, b: View, c: View) {
  require a.leads_to(b), b.leads_to(c)
  claim a.leads_to(c)
}

internal spec fn concerning(messages: [Message], coordinator: u32) -> [Message] {
  messages.filter(message => message.coordinator == coordinator)
}
