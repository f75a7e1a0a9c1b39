import ./state { allows }
import ./team_rows { Team }

// Ann facilitates the team, and the others are its developers.
pub fn one_team() -> State {
  var db = State {}
  db.teams.insert("team", Team { name: "Payments", invite_code: "code" })
  db.team_members.insert(("team", "ann"), :facilitator)
  for id in ["bo", "cy", "di", "ed"] { db.team_members.insert(("team", id), :developer) }
  db
}

test "only its facilitators can change a team" {
  renamed = Team { name: "Billing", invite_code: "code" }
  expect allows(one_team(), "ann", db => db.teams.put("team", renamed))
  expect not allows(one_team(), each("bo", "mal"), db => db.teams.put("team", renamed))
}

test "people only add themselves, and as facilitator only to a new team" {
  expect allows(one_team(), "flo", db => db.team_members.put(("team", "flo"), :developer))
  expect not allows(one_team(), "flo", db => db.team_members.put(("team", "flo"), :facilitator))
  expect not allows(one_team(), "ann", db => db.team_members.put(("team", "flo"), :developer))
  expect allows(one_team(), "flo", db => {
    db.teams.put("new", Team { name: "Search", invite_code: "other" })
    db.team_members.put(("new", "flo"), :facilitator)
  })
}
