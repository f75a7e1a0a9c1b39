// The tests behind the rules about deadlines in `State.rules`. Their figures are written out, so
// that a slip in a constant would break a rule.
import ./state { State }

pub fn deadlines_are_in_range(before: State, after: State, now: Moment) -> Bool {
  after.rounds.all_changes(before.rounds, (_, old_round, new_round) => {
    deadline = new_round?.deadline else return true
    new_round?.stage is some(:answering(_))
      and (deadline == old_round?.deadline or now + 1h <= deadline.at <= now + 30 * 24h)
  })
}
