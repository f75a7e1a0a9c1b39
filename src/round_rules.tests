import ./round_rows { Round, Stage }
import ./state { allows }
import ./team_rules { one_team }

fn with_round(stage: Stage) -> State {
  var db = one_team()
  set_stage(edit db, stage)
  db
}

fn set_stage(edit db: State, stage: Stage) {
  db.rounds.put("round", Round { team_id: "team", title: "Spring", stage })
}

test "only a team's facilitators can run its rounds" {
  expect allows(one_team(), "ann", db => set_stage(edit db, :nominating))
  expect not allows(one_team(), each("bo", "mal"), db => set_stage(edit db, :nominating))
  expect not allows(with_round(:nominating), "bo", db => db.rounds.remove("round"))
  expect not allows(with_round(:nominating), "ann", db => {
    db.rounds.put("round", Round { team_id: "another team", title: "Spring" })
  })
}
