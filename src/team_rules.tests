import ./state { allows }
import ./team_rows { Team }

// Ann facilitates the team, and the others are its developers.
pub fn one_team() -> State {
  var db = State {}
  db.teams.insert("team", Team { name: "Payments" })
  db.team_members.insert(("team", "ann"), :facilitator)
  for id in ["bo", "cy", "di", "ed"] { db.team_members.insert(("team", id), :developer) }
  db
}

test "only its facilitators can change a team" {
  renamed = Team { name: "Billing" }
  expect allows(one_team(), "ann", db => db.teams.put("team", renamed))
  expect not allows(one_team(), each("bo", "mal"), db => db.teams.put("team", renamed))
}
