import ./helpers/states {
  allows, broken_rule, closed_stage, one_team, open_stage, put_ballot, put_closing, put_nomination,
  put_stage, with_responses, with_round,
}
import ./round_rows { Decision, RecordedDecision, Round }

test "only a team's facilitators can run its rounds" {
  expect allows(one_team(), "ann", db => put_stage(edit db, :nominating))
  expect not allows(one_team(), each("bo", "mal"), db => put_stage(edit db, :nominating))
  expect not allows(with_round(:nominating), "bo", db => db.rounds.remove("round"))
  expect not allows(with_round(:nominating), "ann", db => {
    db.rounds.put("round", Round { team_id: "another team", title: "Spring" })
  })
}

test "a round only moves forward, and what it asks is fixed once it's open" {
  expect allows(with_round(:nominating), "ann", db => put_stage(edit db, open_stage()))
  expect not allows(one_team(), "ann", db => put_stage(edit db, open_stage()))

  before = with_round(open_stage())
  expect not allows(before, "ann", db => put_stage(edit db, :nominating))
  expect not allows(before, "ann", db => put_stage(edit db, open_stage("Demo")))
  expect not allows(before, "ann", db => db.rounds.remove("round"))
  expect not allows(before, "bo", db => put_nomination(edit db, "bo"))
}

test "a nomination is only changed by its nominator or a facilitator" {
  var before = with_round(:nominating)
  expect allows(before, "bo", db => put_nomination(edit db, "bo"))
  expect not allows(before, "mal", db => put_nomination(edit db, "mal"))
  expect not allows(before, each("ann", "cy"), db => put_nomination(edit db, "bo"))

  put_nomination(edit before, "bo")
  expect allows(before, each("ann", "bo"), db => put_nomination(edit db, "bo", title: "Demo"))
  expect not allows(before, "cy", db => put_nomination(edit db, each("bo", "cy"), title: "Demo"))
  expect not allows(before, "cy", db => db.nominations.remove(("round", "1")))
}

test "who nominated what is deleted when answering opens" {
  var before = with_round(:nominating)
  put_nomination(edit before, "bo")
  expect not allows(before, "ann", db => put_stage(edit db, open_stage()))
  expect not allows(before, "ann", db => db.rounds.remove("round"))
}

test "only I can change my response, and only while the round is open" {
  rule = "only I can change my response, and only while the round is open"
  var before = with_round(open_stage())
  expect allows(before, "bo", db => put_ballot(edit db, "bo"))
  expect not allows(before, "ann", db => put_ballot(edit db, "bo"))
  expect broken_rule(before, "flo", db => put_ballot(edit db, "flo")) == rule
  expect broken_rule(with_round(:nominating), "bo", db => put_ballot(edit db, "bo")) == rule
  expect broken_rule(with_round(closed_stage()), "bo", db => put_ballot(edit db, "bo")) == rule

  put_ballot(edit before, "bo")
  expect not allows(before, "ann", db => db.ballots.remove(("round", "bo")))
}

test "someone who was asked can't respond once they're out of the team" {
  var before = with_round(open_stage())
  before.team_members.remove(("team", "bo"))
  expect not allows(before, "bo", db => put_ballot(edit db, "bo"))
}

test "results take at least five responses" {
  expect allows(with_responses(5), "ann", db => put_closing(edit db, true))
  expect broken_rule(with_responses(4), "ann", db => put_closing(edit db, true))
    == "results take at least five responses"
  expect allows(with_responses(4), "ann", db => put_closing(edit db, false))
}

test "everyone's answers are deleted when a round closes" {
  expect not allows(with_responses(5), "ann", db => put_stage(edit db, closed_stage()))
}

test "a closed round is never reopened, changed or answered" {
  before = with_round(closed_stage())
  expect not allows(
    before,
    "ann",
    db => put_stage(edit db, each(open_stage(), closed_stage(false))),
  )
  expect not allows(before, "bo", db => put_ballot(edit db, "bo"))
}

fn put_decision(edit db: State, position: Int) {
  db.decisions.put(("round", position), RecordedDecision {
    decision: Decision { outcome: :dropped },
    at: Moment.epoch(),
  })
}

test "only a facilitator records a decision, about a habit that has a result" {
  expect allows(with_round(closed_stage()), "ann", db => put_decision(edit db, 0))
  expect not allows(with_round(closed_stage()), "bo", db => put_decision(edit db, 0))
  expect not allows(with_round(closed_stage()), "ann", db => put_decision(edit db, 1))
  expect not allows(with_round(open_stage()), "ann", db => put_decision(edit db, 0))
}
