import ../share/tally { Answer, Tally }
import ./helpers/states { allows, broken_rule, put_ballot, with_round }
import ./round_rows { Finding, Habit, Round }

const habits: List<Habit> = [Habit { title: "Standup" }, Habit { title: "Demo" }]
const asked_ids: List<Text> = ["ann", "bo", "cy", "di", "ed", "flo"]

fn with_open_round() -> State { with_round(:answering(Survey { habits, asked_ids })) }

fn keeps(guess: Size) -> Answer { Answer { choice: :keep, guess } }
fn drops(guess: Size) -> Answer { Answer { choice: :drop, guess } }

test "a response has a possible answer for every habit, and no more" {
  expect allows(with_open_round(), "bo", db => put_ballot(edit db, "bo", [keeps(0), drops(5)]))

  answers: List<Answer> = each([], [keeps(0)], [keeps(0), drops(5), drops(5)], [keeps(0), drops(6)])
  expect broken_rule(with_open_round(), "bo", db => put_ballot(edit db, "bo", answers))
    == "a response answers all that its open round asks"
}

// `State.rules` stops a change from saving these, but never sees the rows that a release starts
// with.
test "a saved response has to belong to someone whom an open round asked" {
  ballot = Ballot { answers: [keeps(0), drops(5)] }
  expect is_full(with_open_round(), ("round", "bo"), Private("bo", ballot))
  expect not is_full(with_open_round(), ("round", "bo"), Private("cy", ballot))
  expect not is_full(with_open_round(), ("round", "mal"), Private("mal", ballot))
  expect not is_full(with_open_round(), ("another round", "bo"), Private("bo", ballot))
  expect not is_full(with_round(:nominating), ("round", "bo"), Private("bo", ballot))
}

// Five of the six respond. Flo has only responded in another round, whose id begins the same way.
fn with_two_rounds() -> State {
  var db = with_open_round()
  put_ballot(edit db, "ann", [keeps(4), keeps(1)])
  put_ballot(edit db, "bo", [drops(5), keeps(0)])
  put_ballot(edit db, "cy", [drops(2), keeps(3)])
  put_ballot(edit db, "di", [drops(4), drops(1)])
  put_ballot(edit db, "ed", [keeps(3), keeps(2)])

  stage: round_rows.Stage = :answering(Survey { habits, asked_ids })
  db.rounds.put("round 2", Round { team_id: "another team", title: "Spring", stage })
  put_ballot(edit db, "flo", [keeps(5), keeps(5)], round_id: "round 2")
  db
}

fn true_totals() -> Closing {
  standup = Tally { keep_count: 2, guesses: [2, 3, 4, 4, 5], teammate_count: 5 }
  demo = Tally { keep_count: 4, guesses: [0, 1, 1, 2, 3], teammate_count: 5 }
  Closing {
    at: Moment.epoch(),
    asked_count: 6,
    response_count: 5,
    findings: [
      Finding { habit: habits[0], tally: standup },
      Finding { habit: habits[1], tally: demo },
    ],
  }
}

fn rule_broken_by(closing: Closing) -> Text? {
  broken_rule(with_two_rounds(), "ann", db => {
    _ = db.rounds.update("round", round => { round.stage = :closed(closing) })
    _ = db.ballots.remove_range(:under("round"))
  })
}

type Slip =
  | asked_count
  | response_count
  | no_findings
  | missing_habit
  | swapped_habits
  | renamed_habit
  | keep_count
  | guess
  | teammate_count
  | other_rounds_response

fn totals_with(slip: Slip) -> Closing {
  var closing = true_totals()
  demo = copy closing.findings[1].tally
  match slip {
    :asked_count => closing.asked_count = 5
    :response_count => closing.response_count = 6
    :no_findings => closing.findings.clear()
    :missing_habit => closing.findings.truncate(1)
    :swapped_habits => closing.findings.swap(0, 1)
    :renamed_habit => closing.findings[1].habit.title = "Retro"
    :keep_count => closing.findings[1].tally = Tally { ..demo, keep_count: 1 }
    :guess => closing.findings[1].tally = Tally { ..demo, guesses: [0, 1, 2, 2, 3] }
    :teammate_count => closing.findings[1].tally = Tally { ..demo, teammate_count: 4 }
    :other_rounds_response => closing.findings[1].tally = Tally {
      ..demo,
      keep_count: 5,
      guesses: [0, 1, 1, 2, 3, 5],
    }
  }

  closing
}

test "a round closes with the totals of its own responses" {
  expect rule_broken_by(true_totals()) is none
  expect rule_broken_by(totals_with(each(Slip.all)))
    == "a round closes with the totals of its own responses"
}
