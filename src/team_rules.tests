import server/members
import server/saved_state
import ../share/naming { TeamName }
import ./helpers/states { allows, broken_rule_in, one_team }
import ./state { database }
import ./team_rows { Team }

test "only its facilitators can change a team" {
  renamed = Team { name: "Billing", invite_code: "code" }
  expect allows(one_team(), "ann", db => db.teams.put("team", renamed))
  expect not allows(one_team(), each("bo", "mal"), db => db.teams.put("team", renamed))
}

test "a team is never removed" {
  expect not allows(one_team(), "ann", db => db.teams.remove("team"))
}

test "people only add themselves, and as facilitator only to a new team" {
  expect allows(one_team(), "flo", db => db.team_members.put(("team", "flo"), :developer))
  expect not allows(one_team(), "flo", db => db.team_members.put(("team", "flo"), :facilitator))
  expect not allows(one_team(), "ann", db => db.team_members.put(("team", "flo"), :developer))
  expect allows(one_team(), "flo", db => {
    db.teams.put("new", Team { name: "Search", invite_code: "other" })
    db.team_members.put(("new", "flo"), :facilitator)
  })
}

fn take_out(edit db: State, user_id: Str) {
  db.team_members.remove(("team", user_id))
  db.teams.put("team", Team { name: "Payments", invite_code: "new code" })
}

test "only a facilitator can give a role, or remove someone else" {
  expect allows(one_team(), "ann", db => db.team_members.put(("team", "bo"), :facilitator))
  expect not allows(
    one_team(),
    each("bo", "cy"),
    db => db.team_members.put(("team", "bo"), :facilitator),
  )
  expect allows(one_team(), each("ann", "bo"), db => take_out(edit db, "bo"))
  expect not allows(one_team(), "cy", db => {
    take_out(edit db, "cy")
    take_out(edit db, "bo")
  })
}

test "a developer can't rename the team on their way out" {
  expect not allows(one_team(), "bo", db => {
    take_out(edit db, "bo")
    db.teams.put("team", Team { name: "Goodbye", invite_code: "new code" })
  })
}

test "a team that has people has a facilitator" {
  expect not allows(one_team(), "ann", db => take_out(edit db, "ann"))
  expect not allows(one_team(), "ann", db => db.team_members.put(("team", "ann"), :developer))
}

test "nobody gets back in by an old link" {
  expect not allows(one_team(), "ann", db => db.team_members.remove(("team", "bo")))
}

// ## When the facilitators are disabled

// Like `broken_rule` on `one_team`, but its facilitators have accounts, and Ann isn't among them.
fn broken_with(are_disabled: [Bool], user_id: Str, make_edit: fn(edit State)) -> Text? {
  var db = one_team(), tx = saved_state.fake_tx(user_id, Moment.epoch())
  db.team_members.remove(("team", "ann"))
  for i, is_disabled in are_disabled {
    id = members.add_account(edit tx, "lead{i}", members.no_password(), database).id
    db.team_members.insert(("team", id), :facilitator)
    if is_disabled {
      members.disable(edit tx, id, members.allowed_by_app(), database)
    }
  }

  broken_rule_in(db, edit tx, make_edit)
}

test "nobody joins a team while all of its facilitators are disabled" {
  expect broken_with([true, false], "flo", db => db.team_members.put(("team", "flo"), :developer))
    is none
  expect broken_with([true, true], "flo", db => db.team_members.put(("team", "flo"), :developer))
    == "nobody joins a team while all of its facilitators are disabled"
}

fn take_over(edit db: State, user_id: Str, name: TeamName = "Payments") {
  db.team_members.put(("team", user_id), :facilitator)
  db.teams.put("team", Team { name, invite_code: "new code" })
}

test "I can only take over a team that I'm in, while all of its facilitators are disabled" {
  expect broken_with([true, true], "bo", db => take_over(edit db, "bo")) is none
  expect broken_with([true, true], "flo", db => take_over(edit db, "flo")) is not none
  expect broken_with([true, false], "bo", db => take_over(edit db, "bo")) is not none
  expect broken_with([false, true], "bo", db => take_over(edit db, "bo")) is not none
}

test "taking over replaces the link, and changes nothing else" {
  expect broken_with([true], "bo", db => db.team_members.put(("team", "bo"), :facilitator))
    == "taking over replaces the link"
  expect broken_with([true], "bo", db => take_over(edit db, "bo", name: "Mine")) is not none
  expect broken_with([true], "bo", db => {
    take_over(edit db, "bo")
    if each(true, false) { take_over(edit db, "cy") } else { take_out(edit db, "cy") }
  }) is not none
}

test "staff can only replace a team's link if one of its people is disabled, and can't rename it" {
  (role, is_disabled, is_in_team) = (each(Role.all), each(true, false), each(true, false))
  name: TeamName = each("Payments", "Mine")
  var before = one_team(), tx = saved_state.fake_tx("mal", Moment.epoch(), role.rank())
  id = members.add_account(edit tx, "flo", members.no_password(), database).id
  if is_in_team { before.team_members.insert(("team", id), :developer) }
  if is_disabled {
    members.disable(edit tx, id, members.allowed_by_app(), database)
  }

  broken =
    broken_rule_in(before, edit tx, db => db.teams.put("team", Team { name, invite_code: "new" }))
  expect (broken is none)
    == (role is not :member and is_disabled and is_in_team and name == "Payments")
}
