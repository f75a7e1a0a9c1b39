// The tests behind the rules about teams in `State.rules`. Each compares the State before a change
// with the State after it.
import ./state { State }

pub fn only_facilitators_edit(before: State, after: State, user_id: Str) -> Bool {
  after.teams.all_changes(before.teams, (team_id, old_team, _) => {
    old_team is none or before.role_in(team_id, user_id) == :facilitator
  })
}

pub fn people_add_themselves(before: State, after: State, user_id: Str) -> Bool {
  after.team_members.all_changes(before.team_members, (key, old_role, new_role) => {
    (team_id, member_id) = key
    old_role is not none
      or new_role is none
      or (member_id == user_id and (new_role == :developer or not before.teams.has(team_id)))
  })
}
