import server/private_rows { Private }
import ../share/tally { Answer, Tally }
import ./round_rows {
  Ballot, Closing, Decision, Finding, Habit, Nomination, RecordedDecision, Round, Stage, Survey,
}
import ./state { allows, broken_rule }
import ./team_rules { one_team }

pub fn with_round(stage: Stage) -> State {
  var db = one_team()
  set_stage(edit db, stage)
  db
}

fn set_stage(edit db: State, stage: Stage) {
  db.rounds.put("round", Round { team_id: "team", title: "Spring", stage })
}

test "only a team's facilitators can run its rounds" {
  expect allows(one_team(), "ann", db => set_stage(edit db, :nominating))
  expect not allows(one_team(), each("bo", "mal"), db => set_stage(edit db, :nominating))
  expect not allows(with_round(:nominating), "bo", db => db.rounds.remove("round"))
  expect not allows(with_round(:nominating), "ann", db => {
    db.rounds.put("round", Round { team_id: "another team", title: "Spring" })
  })
}

fn survey_about(title: Str) -> Survey {
  Survey { habits: [Habit { title }], asked_ids: ["ann", "bo", "cy", "di", "ed"] }
}

pub fn open_stage() -> Stage { :answering(survey_about("Standup")) }

test "a round only moves forward, and what it asks is fixed once it's open" {
  expect allows(with_round(:nominating), "ann", db => set_stage(edit db, open_stage()))
  expect not allows(one_team(), "ann", db => set_stage(edit db, open_stage()))

  before = with_round(open_stage())
  expect not allows(before, "ann", db => set_stage(edit db, :nominating))
  expect not allows(before, "ann", db => set_stage(edit db, :answering(survey_about("Demo"))))
  expect not allows(before, "ann", db => db.rounds.remove("round"))
  expect not allows(before, "bo", db => nominate(edit db, "bo"))
}

fn nominate(edit db: State, nominator_id: Str, title: Str = "Standup") {
  db.nominations.put(("round", "1"), Nomination { habit: Habit { title }, nominator_id })
}

test "a nomination is only changed by its nominator or a facilitator" {
  var before = with_round(:nominating)
  expect allows(before, "bo", db => nominate(edit db, "bo"))
  expect not allows(before, "mal", db => nominate(edit db, "mal"))
  expect not allows(before, each("ann", "cy"), db => nominate(edit db, "bo"))

  nominate(edit before, "bo")
  expect allows(before, each("ann", "bo"), db => nominate(edit db, "bo", title: "Demo"))
  expect not allows(before, "cy", db => nominate(edit db, each("bo", "cy"), title: "Demo"))
  expect not allows(before, "cy", db => db.nominations.remove(("round", "1")))
}

test "who nominated what is deleted when answering opens" {
  var before = with_round(:nominating)
  nominate(edit before, "bo")
  expect not allows(before, "ann", db => set_stage(edit db, open_stage()))
  expect not allows(before, "ann", db => db.rounds.remove("round"))
}

pub fn respond(edit db: State, voter_id: Str) {
  answer = Answer { choice: if voter_id == "ann" { :keep } else { :drop }, guess: 3 }
  db.ballots.put(("round", voter_id), Private(voter_id, Ballot { answers: [answer] }))
}

test "only I can change my response, and only while the round is open" {
  rule = "only I can change my response, and only while the round is open"
  var before = with_round(open_stage())
  expect allows(before, "bo", db => respond(edit db, "bo"))
  expect not allows(before, "ann", db => respond(edit db, "bo"))
  expect broken_rule(before, "flo", db => respond(edit db, "flo")) == rule
  expect broken_rule(with_round(:nominating), "bo", db => respond(edit db, "bo")) == rule
  expect broken_rule(with_round(closed_stage()), "bo", db => respond(edit db, "bo")) == rule

  respond(edit before, "bo")
  expect not allows(before, "ann", db => db.ballots.remove(("round", "bo")))
}

test "someone who was asked can't respond once they're out of the team" {
  var before = with_round(open_stage())
  before.team_members.remove(("team", "bo"))
  expect not allows(before, "bo", db => respond(edit db, "bo"))
}

fn closed_stage(has_results: Bool = true, response_count: Size = 5) -> Stage {
  counted = Tally { keep_count: 1, guesses: [3, 3, 3, 3, 3], teammate_count: 4 }
  findings: List<Finding> = if has_results {
    [Finding { habit: Habit { title: "Standup" }, tally: counted }]
  } else {
    []
  }

  :closed(Closing { at: Moment.epoch(), asked_count: 5, response_count, findings })
}

pub fn with_responses(count: Int) -> State {
  var db = with_round(open_stage())
  for id in ["ann", "bo", "cy", "di", "ed"][..count] { respond(edit db, id) }
  db
}

pub fn close(edit db: State, has_results: Bool) {
  set_stage(edit db, closed_stage(has_results, Size(db.ballots.count_under("round"))))
  _ = db.ballots.remove_range(:under("round"))
}

test "results take at least five responses" {
  expect allows(with_responses(5), "ann", db => close(edit db, true))
  expect broken_rule(with_responses(4), "ann", db => close(edit db, true))
    == "results take at least five responses"
  expect allows(with_responses(4), "ann", db => close(edit db, false))
}

test "everyone's answers are deleted when a round closes" {
  expect not allows(with_responses(5), "ann", db => set_stage(edit db, closed_stage()))
}

test "a closed round is never reopened, changed or answered" {
  before = with_round(closed_stage())
  expect not allows(
    before,
    "ann",
    db => set_stage(edit db, each(open_stage(), closed_stage(false))),
  )
  expect not allows(before, "bo", db => respond(edit db, "bo"))
}

fn decide(edit db: State, position: Int) {
  db.decisions.put(("round", position), RecordedDecision {
    decision: Decision { outcome: :dropped },
    at: Moment.epoch(),
  })
}

test "only a facilitator records a decision, about a habit that has a result" {
  expect allows(with_round(closed_stage()), "ann", db => decide(edit db, 0))
  expect not allows(with_round(closed_stage()), "bo", db => decide(edit db, 0))
  expect not allows(with_round(closed_stage()), "ann", db => decide(edit db, 1))
  expect not allows(with_round(open_stage()), "ann", db => decide(edit db, 0))
}
