// The steps of rounds.stet's proofs, each about a single link.

part of rounds

proof fn sending_up(messages: [Message], part: Part, body: Body, from: u32, to: u32) {
  about on_link(messages + part.upward(body), from, to)
  claim on_link(messages + part.upward(body), from, to)
    == on_link(messages, from, to) + if from == part.id and to == part.parent { [body] } else { [] }
}

proof fn sending_down(messages: [Message], part: Part, body: Body, from: u32, to: u32) {
  about on_link(messages + part.downward(body), from, to)

  require from != part.id or part.children.count_of(to) <= 1

  claim on_link(messages + part.downward(body), from, to)
    == on_link(messages, from, to)
      + if from == part.id and part.children.count_of(to) == 1 { [body] } else { [] }
}

spec fn are_in_step(parent: Part, child: Part, messages: [Message]) -> Bool {
  opaque

  is_in_step(
    parent,
    child,
    on_link(messages, parent.id, child.id),
    on_link(messages, child.id, parent.id),
  )
}

// What an orderly round says of one core and its parent.
proof fn link_above(round: Round, core: Int) {
  require round.is_orderly(), 0 <= core < round.parts.size

  spec (part, parent) = (round.parts[core], round.tree.parent(core))
  claim round.parts.size == round.tree.cores() and round.is_placed(core)
  claim core == round.tree.root
    or (0 <= parent < round.parts.size
      and round.is_placed(parent)
      and parent != core
      and round.tree.rank(parent) < round.tree.rank(core)
      and are_in_step(round.parts[parent], part, round.messages))
  claim core == round.tree.root or part.phase is :idle or part.parent == parent
  claim every other: u32 {
    part.children.count_of(other) == if round.tree.is_parent(core, other) { 1 } else { 0 }
  }
}

spec fn Round.is_link_of(self, core: Int, from: Int, to: Int) -> Bool {
  (from == core or to == core) and (@tree.is_parent(from, to) or @tree.is_parent(to, from))
}

// Whether a core's step keeps each of its own links in step, and leaves all other links alone.
spec fn Round.allows(self, core: u32, next: View) -> Bool {
  require core < @parts.size

  (was, now) = (@parts[core], next.part)
  now.id == was.id
    and now.coordinator == was.coordinator
    and now.children == was.children
    and (every parent in 0..@parts.size {
      if @tree.is_parent(parent, core) { are_in_step(@parts[parent], now, next.messages) }
    })
    and (every child in 0..@parts.size {
      if @tree.is_parent(core, child) { are_in_step(now, @parts[child], next.messages) }
    })
    and every from: u32 {
      every to: u32 {
        @is_link_of(core, from, to)
          or on_link(next.messages, from, to) == on_link(@messages, from, to)
      }
    }
}

proof fn allowed_step_keeps_order(round: Round, core: u32, next: View) {
  require round.is_orderly(), core < round.parts.size, round.allows(core, next)
  claim round.with_view(core, next).is_orderly()

  // Order is kept a link at a time.
  after = round.with_view(core, next)
  prove every from: u32 {
    every to: u32 { after.is_linked(from, to) }
  } by {
    if round.tree.is_parent(from, to) {
      unfold are_in_step(after.parts[from], after.parts[to], next.messages)
    }
  }
}

proof fn child_drifts(parent: Part, was: View, now: View) {
  require was.leads_to(now), are_in_step(parent, was.part, was.messages)
  require not was.part.is_root(), parent.id != was.part.id
  claim are_in_step(parent, now.part, now.messages)
}

proof fn parent_hears(was: View, message: Message, rest: [Message], is_refused: Bool, child: Part) {
  spec now = View { ..was, messages: rest }.hearing(message, is_refused)

  require is_taken(was.messages, message, rest),
    message.to == was.part.id,
    was.part.expects(message)
  require are_in_step(was.part, child, was.messages)
  require was.part.children.count_of(child.id) == 1, child.id != was.part.id
  require was.part.is_root() or was.part.phase is :idle or was.part.parent != child.id

  claim are_in_step(now.part, child, now.messages)

  unfold are_in_step(was.part, child, was.messages)
  unfold are_in_step(now.part, child, now.messages)
  prove on_link(was.messages, was.part.id, child.id) == on_link(rest, was.part.id, child.id)
  prove on_link(was.messages, child.id, was.part.id)
    == if message.from == child.id {
      [message.body] + on_link(rest, child.id, was.part.id)
    } else {
      on_link(rest, child.id, was.part.id)
    }

  cases message.body
}

proof fn child_hears(parent: Part, was: View, message: Message, rest: [Message], is_refused: Bool) {
  spec now = View { ..was, messages: rest }.hearing(message, is_refused)

  require is_taken(was.messages, message, rest), message.to == was.part.id
  require are_in_step(parent, was.part, was.messages)
  require not was.part.is_root(),
    parent.id != was.part.id,
    was.part.children.count_of(parent.id) == 0
  require message.from == parent.id or message.body is :yes | :no | :done

  claim are_in_step(parent, now.part, now.messages)

  unfold are_in_step(parent, was.part, was.messages)
  unfold are_in_step(parent, now.part, now.messages)
  prove on_link(was.messages, was.part.id, parent.id) == on_link(rest, was.part.id, parent.id)
  prove on_link(was.messages, parent.id, was.part.id)
    == if message.from == parent.id {
      [message.body] + on_link(rest, parent.id, was.part.id)
    } else {
      on_link(rest, parent.id, was.part.id)
    }

  cases message.body
}
