// The tests behind the rules about rounds in `State.rules`. Each compares the State before a change
// with the State after it.
import ./state { State }

pub fn only_facilitators_run(before: State, after: State, user_id: Str) -> Bool {
  after.rounds.all_changes(before.rounds, (_, old_round, new_round) => {
    round = old_round else new_round else return true
    stays_in_team = new_round is none or new_round?.team_id == round.team_id
    stays_in_team and before.role_in(round.team_id, user_id) == :facilitator
  })
}
