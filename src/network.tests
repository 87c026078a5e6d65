import ./calls { Reply }
import ./tables { Capability }
import /tests/samples { odd_machine }

// Delivers every message, oldest first, and returns the calls' replies in the order of their cores.
fn Network.drain(edit self) -> List<Reply> {
  var replies = List<(u32, Reply)>()
  while @outbox.messages.first() is some(next) {
    if @deliver(next.from, next.to) is some(finished) { replies.push((next.to, finished.reply)) }
  }

  replies.sorted_by(((core, _)) => core).map(((_, reply)) => reply)
}

// The claims are about calls that return, so this shows that there are some.
test "the proved network spawns, opens, races to close and drains" (seed: u64, routing: Routing) {
  var network = Network.new(odd_machine(6, seed), routing)
  expect network.begin(0, :spawn, 0) is none
  [:process(pid)] = network.drain() else panic("a spawn succeeds")
  expect network.begin(3, :open(pid, Capability { object: 7, rights: :read_only }), 1) is none
  [:handle(handle)] = network.drain() else panic("an open succeeds")
  expect network.begin(2, :use(handle, :read_only), 2)?.reply == :object(7)
  for core in [u32(5), 1] { expect network.begin(core, :close(handle), 3) is none }
  expect network.drain() == [:done, :no_such_handle]
  expect network.begin(2, :use(handle, :read_only), 4)?.reply == :no_such_handle
  expect network.deliver(0, 1) is none
}
