// What protocol.stet's rules lead to when every core follows them, for one coordinator's changes.
// Each link of its tree can only be in a few states, and the rest follows by induction on the tree.

part proofs/rounds

import ./core { Body, Message }
import ./protocol { Part, View }
import ./tables { Change }
import ./tree { Tree }

// Every core's part, and the messages that are on their way, oldest first.
internal spec data Round { tree: Tree, parts: List<Part>, messages: List<Message> }

internal spec fn on_link(messages: [Message], from: Int, to: Int) -> [Body] {
  messages.filter(message => message.from == from and message.to == to).map(message => message.body)
}

// What can be on its way up from a child that has heard of a proposal, and not yet of its end.
spec fn is_vote_of(child: Part, up: [Body]) -> Bool {
  match child.phase {
    :voting => up == []
    :said_yes => up == [] or up == [:yes]
    :said_no | :refused => up == [] or up == [:no]
    else => false
  }
}

// The states of a link, with the messages that are going `down` it and `up` it.
spec fn is_in_step(parent: Part, child: Part, down: [Body], up: [Body]) -> Bool {
  is_asking = parent.phase is :voting | :said_yes | :said_no
  has_joined = child.parent == parent.id and child.proposal == parent.proposal
  if parent.owed.count_of(child.id) == 0 {
    return down == []
      and up == []
      and if is_asking { has_joined and child.phase is :said_yes } else { child.phase is :idle }
  }

  if parent.owed.count_of(child.id) > 1 { return false }
  match (parent.phase, child.phase) {
    (:voting | :said_no, :idle) =>
      parent.proposal is some(proposal) and down == [:prepare(proposal)] and up == []
    (:voting | :said_no, _) => has_joined and down == [] and is_vote_of(child, up)
    (:committing, :said_yes) => has_joined and down == [:commit] and up == []
    (:committing, :committing) => has_joined and down == [] and up == []
    (:committing, :idle) => down == [] and up == [:done]
    (:aborting, :idle) => if down == [] {
      up == [:done] or up == [:yes, :done] or up == [:no, :done]
    } else {
      parent.proposal is some(proposal) and down == [:prepare(proposal), :abort] and up == []
    }
    (:aborting, :aborting) =>
      has_joined and down == [] and (up == [] or up == [:yes] or up == [:no])
    (:aborting, _) => has_joined and down == [:abort] and is_vote_of(child, up)
    else => false
  }
}

spec fn Round.is_placed(self, core: Int) -> Bool {
  require 0 <= core < @parts.size

  part = @parts[core]
  part.id == core and part.coordinator == @tree.root and part.children == @tree.sends_to(core)
}

spec fn Round.is_linked(self, from: Int, to: Int) -> Bool {
  if @tree.is_parent(from, to) {
    @parts.get(from) is some(parent)
      and @parts.get(to) is some(child)
      and is_in_step(parent, child, on_link(@messages, from, to), on_link(@messages, to, from))
  } else {
    @tree.is_parent(to, from) or on_link(@messages, from, to) == []
  }
}

// Whether every link of the tree is in step, and no message is on any other.
internal spec fn Round.is_orderly(self) -> Bool {
  opaque

  @parts.size == @tree.cores()
    and (every core in 0..@parts.size { @is_placed(core) })
    and every from: u32 {
      every to: u32 { @is_linked(from, to) }
    }
}

internal spec fn Round.view(self, core: Int) -> View {
  require 0 <= core < @parts.size

  View { part: @parts[core], messages: @messages }
}

internal spec fn Round.with_view(self, core: Int, view: View) -> Round {
  require 0 <= core < @parts.size

  Round { tree: @tree, parts: @parts.with_item_at(core, view.part), messages: view.messages }
}

// A message at the head of its link. `rest` is what's left once it has been taken.
internal spec fn is_taken(messages: [Message], message: Message, rest: [Message]) -> Bool {
  every from: u32 {
    every to: u32 {
      on_link(messages, from, to)
        == if from == message.from and to == message.to {
          [message.body] + on_link(rest, from, to)
        } else {
          on_link(rest, from, to)
        }
    }
  }
}

internal spec fn Round.hearing(self, message: Message, rest: [Message], is_refused: Bool) -> Round {
  part = @parts.get(message.to) else return self
  @with_view(message.to, View { part, messages: rest }.hearing(message, is_refused))
}

// A round stays orderly through any step that a core takes by itself.
internal proof fn drifting_keeps_order(round: Round, core: u32, next: View) {
  require round.is_orderly(), core < round.parts.size, round.view(core).leads_to(next)
  claim round.with_view(core, next).is_orderly()

  was = round.view(core)
  link_above(round, core)
  if core != round.tree.root {
    child_drifts(round.parts[round.tree.parent(core)], was, next)
  }

  prove every child in 0..round.parts.size {
    if round.tree.is_parent(core, child) {
      are_in_step(next.part, round.parts[child], next.messages)
    }
  } by {
    link_above(round, child)
  }

  allowed_step_keeps_order(round, core, next)
}

// A message only travels along the tree, and finds its core ready for it.
internal proof fn arrival_is_expected(round: Round, message: Message, rest: [Message]) {
  require round.is_orderly(), is_taken(round.messages, message, rest)
  require every part in round.parts {
    if part.proposal is some(proposal) { proposal.is_from(part.coordinator) }
  }

  claim message.to < round.parts.size and message.from < round.parts.size
  claim round.parts[message.to].expects(message)
  claim if message.body is :yes | :no | :done {
    round.tree.is_parent(message.to, message.from) and round.parts[message.to].phase is not :idle
  } else {
    round.tree.is_parent(message.from, message.to)
  }

  claim if message.body is :abort { round.parts[message.from].phase is :aborting }
  claim if message.body is :commit { round.parts[message.from].phase is :committing }
  claim if message.body is :yes {
    round.parts[message.to].phase is not :voting or round.parts[message.from].phase is :said_yes
  }

  (from, to) = (message.from, message.to)
  unfold round.is_orderly()
  prove on_link(round.messages, from, to) == [message.body] + on_link(rest, from, to)
}

// It stays orderly when a message is delivered, too.
internal proof fn hearing_keeps_order(
  round: Round,
  message: Message,
  rest: [Message],
  is_refused: Bool,
) {
  require round.is_orderly(), is_taken(round.messages, message, rest)
  require every part in round.parts {
    if part.proposal is some(proposal) { proposal.is_from(part.coordinator) }
  }

  claim round.hearing(message, rest, is_refused).is_orderly()

  arrival_is_expected(round, message, rest)
  core = message.to
  was = round.view(core)
  next = View { ..was, messages: rest }.hearing(message, is_refused)
  link_above(round, core)
  if core != round.tree.root {
    child_hears(round.parts[round.tree.parent(core)], was, message, rest, is_refused)
  }

  prove every child in 0..round.parts.size {
    if round.tree.is_parent(core, child) {
      are_in_step(next.part, round.parts[child], next.messages)
    }
  } by {
    link_above(round, child)
    parent_hears(was, message, rest, is_refused, round.parts[child])
  }

  // Only the hearing core's own links have changed.
  prove every from: u32 {
    every to: u32 {
      round.is_link_of(core, from, to)
        or on_link(next.messages, from, to) == on_link(round.messages, from, to)
    }
  }

  allowed_step_keeps_order(round, core, next)
}

// What the root's phase says of any other core's.
internal proof fn keeps_up_with_root(round: Round, core: Int) {
  require round.is_orderly(),
    0 <= core < round.parts.size,
    round.tree.root < round.parts.size,
    core != round.tree.root
  decreases round.tree.rank(core)

  spec (root, part) = (round.parts[round.tree.root], round.parts[core])
  claim part.phase is :idle or part.proposal == root.proposal
  claim if root.is_quiet() { part.phase is :idle }
  claim if part.phase is :committing { root.phase is :committing }
  claim if root.phase is :committing { part.phase is :said_yes | :committing | :idle }
  claim if root.phase is :committing and round.messages.is_empty() { part.phase is not :said_yes }
  claim if every child in 0..round.parts.size {
    if round.tree.is_parent(round.tree.root, child) { round.parts[child].phase is :said_yes }
  } {
    part.phase is :said_yes
  }

  parent = round.tree.parent(core)
  link_above(round, core)
  if parent != round.tree.root { keeps_up_with_root(round, parent) }
}

// The change that the root has committed, until every core has said that it's done.
internal spec fn Round.committing(self) -> Change? {
  root = @parts.get(@tree.root) else return none
  if root.phase is :committing { root.proposal?.change } else { none }
}

// A committed change that a core has yet to apply.
internal spec fn Round.due(self, core: Int) -> Change? {
  if core != @tree.root and @parts.get(core)?.phase == :said_yes { @committing() } else { none }
}

internal spec fn Round.commits_nothing_since(self, earlier: Round) -> Bool {
  (@committing() is none or @committing() == earlier.committing())
    and every core in 0..@parts.size { @due(core) == earlier.due(core) }
}

internal proof fn drifting_commits_nothing(round: Round, core: u32, next: View) {
  require round.is_orderly(), core < round.parts.size, round.view(core).leads_to(next)
  claim round.with_view(core, next).commits_nothing_since(round)

  prove every other in 0..round.parts.size {
    round.with_view(core, next).due(other) == round.due(other)
  } by {
    if other != round.tree.root { keeps_up_with_root(round, other) }
  }
}

// Whether the message makes its core apply a change.
internal spec fn Round.applies(self, message: Message, rest: [Message], is_refused: Bool) -> Bool {
  @parts.get(message.to)?.phase != :committing
    and @hearing(message, rest, is_refused).parts.get(message.to)?.phase == :committing
}

// A change is applied first by the root, once every core has agreed to it, and then by each of the
// others. The root only stops committing when they all have.
internal proof fn hearing_commits_in_turn(
  round: Round,
  message: Message,
  rest: [Message],
  is_refused: Bool,
) {
  require round.is_orderly(), is_taken(round.messages, message, rest), message.to < round.parts.size
  require every part in round.parts {
    if part.proposal is some(proposal) { proposal.is_from(part.coordinator) }
  }

  spec after = round.hearing(message, rest, is_refused)
  spec part = round.parts[message.to]
  spec applies = round.applies(message, rest, is_refused)
  claim if not applies { after.commits_nothing_since(round) }
  claim if applies and message.to == round.tree.root {
    part.phase is :voting
      and after.committing() == part.agreed()
      and every core in 0..round.parts.size {
        round.parts[core].agreed() == part.agreed()
          and round.parts[core].proposal == part.proposal
          and round.due(core) is none
          and after.due(core) == if core == message.to { none } else { part.agreed() }
      }
  }

  claim if applies and message.to != round.tree.root {
    part.phase is :said_yes
      and round.due(message.to) == part.agreed()
      and after.committing() == round.committing()
      and every core in 0..round.parts.size {
        after.due(core) == if core == message.to { none } else { round.due(core) }
      }
  }

  arrival_is_expected(round, message, rest)
  root = round.tree.root
  link_above(round, message.to)
  if message.from != root { keeps_up_with_root(round, message.from) }

  if applies and message.to == root {
    // This is the last `yes` that the root was owed, and a child's stands for its whole subtree.
    prove message.body is :yes
    prove every child in 0..round.parts.size {
      if round.tree.is_parent(root, child) { round.parts[child].phase is :said_yes }
    } by {
      link_above(round, child)
    }

    prove every core in 0..round.parts.size {
      core == root
        or (round.parts[core].phase is :said_yes and round.parts[core].proposal == part.proposal)
    } by {
      keeps_up_with_root(round, core)
    }
  }
}

// Nothing is due once the root has heard every `done`, or once no messages are left.
internal proof fn nothing_is_due(round: Round, core: Int) {
  require round.is_orderly(), 0 <= core < round.parts.size
  require round.messages.is_empty()
    or (round.parts.get(round.tree.root) is some(root) and root.owed.is_empty())
  claim round.due(core) is none

  if core != round.tree.root { keeps_up_with_root(round, core) }
}

internal proof fn due_is_agreed(round: Round, core: Int) {
  require round.is_orderly(), 0 <= core < round.parts.size
  claim round.due(core) is none or round.due(core) == round.parts[core].agreed()

  if core != round.tree.root { keeps_up_with_root(round, core) }
}

internal proof fn round_starts(round: Round) {
  require round.parts.size == round.tree.cores(), round.messages.is_empty()
  require every core, part in round.parts {
    part.id == core
      and part.coordinator == round.tree.root
      and part.children == round.tree.sends_to(core)
      and part.phase is :idle
      and part.owed.is_empty()
  }

  claim round.is_orderly()
}

internal proof fn prepare_is_the_roots(round: Round, message: Message) {
  require round.is_orderly(), round.messages.has(message)
  claim if message.body is :prepare(proposal) {
    round.parts.get(round.tree.root)?.proposal == proposal
  }

  (from, to) = (message.from, message.to)
  prove on_link(round.messages, from, to).has(message.body)
  if from != round.tree.root { keeps_up_with_root(round, from) }
}
