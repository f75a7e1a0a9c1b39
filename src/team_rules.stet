// The tests behind the rules about teams in `State.rules`. Each compares the State before a change
// with the State after it.
import ./state { State }

pub fn only_facilitators_edit(before: State, after: State, user_id: Str) -> Bool {
  after.teams.all_changes(before.teams, (team_id, old_team, _) => {
    old_team is none or before.role_in(team_id, user_id) == :facilitator
  })
}
