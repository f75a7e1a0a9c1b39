// The tests behind the rules about teams in `State.rules`. Each compares the State before a change
// with the State after it.
import ./account
import ./roles { Role }
import ./state { Accounts, State }
import ./team_rows { MemberKey }

// The one way to make yourself facilitator of a team that exists.
fn takes_over(before: State, after: State, accounts: Accounts, key: MemberKey) -> Bool {
  before.team_members.get(key) == :developer
    and after.team_members.get(key) == :facilitator
    and before.needs_facilitator(accounts, key.0)
}

fn has_someone_disabled(db: State, accounts: Accounts, team_id: Str) -> Bool {
  claim result == any id: Text {
    db.team_members.row((team_id, id)) is not none and accounts.get(id)?.disabled == true
  }

  db.team_members.keys_in(:under(team_id)).any(key => account.is_disabled(accounts, key.1))
}

// A developer who leaves or takes over has the team's link replaced, and can change nothing else.
// So do staff who disable one of its people. A rule only sees the accounts as they end up.
pub fn only_facilitators_edit(
  before: State,
  after: State,
  accounts: Accounts,
  user_id: Str,
  rank: Int,
) -> Bool {
  after.teams.all_changes(before.teams, (team_id, old_team, new_team) => {
    role = before.role_in(team_id, user_id)
    is_leaving = role is not none and after.role_in(team_id, user_id) is none
    is_disabling = rank >= Role.staff.rank() and has_someone_disabled(before, accounts, team_id)
    needs_link =
      is_leaving or is_disabling or takes_over(before, after, accounts, (team_id, user_id))
    old_team is none or role == :facilitator or (needs_link and new_team?.name == old_team?.name)
  })
}

// Otherwise whoever started a team with its id would get its rounds, with no link.
pub fn teams_stay(before: State, after: State) -> Bool {
  after.teams.all_changes(before.teams, (_, _, new_team) => new_team is not none)
}

pub fn people_add_themselves(before: State, after: State, user_id: Str) -> Bool {
  after.team_members.all_changes(before.team_members, (key, old_role, new_role) => {
    (team_id, member_id) = key
    old_role is not none
      or new_role is none
      or (member_id == user_id and (new_role == :developer or not before.teams.has(team_id)))
  })
}

// Otherwise whoever has gone could join under another account, by the link that they know, and
// take over.
pub fn joining_takes_a_facilitator(before: State, after: State, accounts: Accounts) -> Bool {
  after.team_members.all_changes(before.team_members, (key, old_role, _) => {
    old_role is not none
      or not before.teams.has(key.0)
      or not before.needs_facilitator(accounts, key.0)
  })
}

pub fn only_facilitators_manage_people(
  before: State,
  after: State,
  accounts: Accounts,
  user_id: Str,
) -> Bool {
  after.team_members.all_changes(before.team_members, (key, old_role, new_role) => {
    (team_id, member_id) = key
    is_leaving = member_id == user_id and new_role is none
    is_taking_over = member_id == user_id and takes_over(before, after, accounts, key)
    old_role is none
      or is_leaving
      or is_taking_over
      or before.role_in(team_id, user_id) == :facilitator
  })
}

pub fn facilitator_remains(before: State, after: State) -> Bool {
  after.team_members.all_changes(before.team_members, (key, _, _) => {
    after.team_members.count_under(key.0) == 0
      or after.team_members.count_by(it => it.facilitated_team, key.0) > 0
  })
}

pub fn leaving_replaces_link(before: State, after: State) -> Bool {
  after.team_members.all_changes(before.team_members, (key, _, new_role) => {
    new_role is not none
      or after.teams.get(key.0)?.invite_code != before.teams.get(key.0)?.invite_code
  })
}

// Whoever has gone still knows the old one.
pub fn taking_over_replaces_link(
  before: State,
  after: State,
  accounts: Accounts,
  user_id: Str,
) -> Bool {
  after.team_members.all_changes(before.team_members, (key, _, _) => {
    key.1 != user_id
      or not takes_over(before, after, accounts, key)
      or after.teams.get(key.0)?.invite_code != before.teams.get(key.0)?.invite_code
  })
}
