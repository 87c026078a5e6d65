// The losers in the order that they came, for a test that has to tell whether it has seen a state
// before.
internal fn losers(standby: Standby) -> List<Request> {
  var all = copy standby.candidates.unordered()
  for _, behind in standby.behind { all.extend(behind.unordered()) }
  all.sorted_by(loser => loser.ticket).map(loser => loser.request)
}
