import ../share/tally { Answer, Tally }
import ./round_rows { Finding, Habit, Round }
import ./round_rules { with_round }
import ./state { allows, broken_rule }

const habits: List<Habit> = [Habit { title: "Standup" }, Habit { title: "Demo" }]
const asked_ids: List<Text> = ["ann", "bo", "cy", "di", "ed", "flo"]

fn with_open_round() -> State { with_round(:answering(Survey { habits, asked_ids })) }

fn keep(guess: Size) -> Answer { Answer { choice: :keep, guess } }
fn drop(guess: Size) -> Answer { Answer { choice: :drop, guess } }

fn respond(edit db: State, round_id: Str, voter_id: Str, answers: List<Answer>) {
  db.ballots.put((round_id, voter_id), Private(voter_id, Ballot { answers }))
}

test "a response has a possible answer for every habit, and no more" {
  expect allows(with_open_round(), "bo", db => respond(edit db, "round", "bo", [keep(0), drop(5)]))

  answers: List<Answer> = each([], [keep(0)], [keep(0), drop(5), drop(5)], [keep(0), drop(6)])
  expect broken_rule(with_open_round(), "bo", db => respond(edit db, "round", "bo", answers))
    == "a response answers all that its open round asks"
}

// `State.rules` stops a change from saving these, but never sees the rows that a release starts
// with.
test "a saved response has to belong to someone whom an open round asked" {
  ballot = Ballot { answers: [keep(0), drop(5)] }
  expect is_full(with_open_round(), ("round", "bo"), Private("bo", ballot))
  expect not is_full(with_open_round(), ("round", "bo"), Private("cy", ballot))
  expect not is_full(with_open_round(), ("round", "mal"), Private("mal", ballot))
  expect not is_full(with_open_round(), ("another round", "bo"), Private("bo", ballot))
  expect not is_full(with_round(:nominating), ("round", "bo"), Private("bo", ballot))
}

// Five of the six respond. Flo has only responded in another round, whose id begins the same way.
fn with_responses() -> State {
  var db = with_open_round()
  respond(edit db, "round", "ann", [keep(4), keep(1)])
  respond(edit db, "round", "bo", [drop(5), keep(0)])
  respond(edit db, "round", "cy", [drop(2), keep(3)])
  respond(edit db, "round", "di", [drop(4), drop(1)])
  respond(edit db, "round", "ed", [keep(3), keep(2)])

  stage: round_rows.Stage = :answering(Survey { habits, asked_ids })
  db.rounds.put("round 2", Round { team_id: "another team", title: "Spring", stage })
  respond(edit db, "round 2", "flo", [keep(5), keep(5)])
  db
}

fn true_totals() -> Closing {
  standup = Tally { keep_count: 2, guesses: [2, 3, 4, 4, 5], teammate_count: 5 }
  demo = Tally { keep_count: 4, guesses: [0, 1, 1, 2, 3], teammate_count: 5 }
  Closing {
    at: Moment.epoch(),
    asked_count: 6,
    response_count: 5,
    findings: [
      Finding { habit: habits[0], tally: standup },
      Finding { habit: habits[1], tally: demo },
    ],
  }
}

fn rule_broken_by(closing: Closing) -> Text? {
  broken_rule(with_responses(), "ann", db => {
    _ = db.rounds.update("round", round => { round.stage = :closed(closing) })
    _ = db.ballots.remove_range(:under("round"))
  })
}

type Slip =
  | asked_count
  | response_count
  | no_findings
  | missing_habit
  | swapped_habits
  | renamed_habit
  | keep_count
  | guess
  | teammate_count
  | other_rounds_response

fn totals_with(slip: Slip) -> Closing {
  var closing = true_totals()
  demo = copy closing.findings[1].tally
  match slip {
    :asked_count => closing.asked_count = 5
    :response_count => closing.response_count = 6
    :no_findings => closing.findings.clear()
    :missing_habit => closing.findings.truncate(1)
    :swapped_habits => closing.findings.swap(0, 1)
    :renamed_habit => closing.findings[1].habit.title = "Retro"
    :keep_count => closing.findings[1].tally = Tally { ..demo, keep_count: 1 }
    :guess => closing.findings[1].tally = Tally { ..demo, guesses: [0, 1, 2, 2, 3] }
    :teammate_count => closing.findings[1].tally = Tally { ..demo, teammate_count: 4 }
    :other_rounds_response => closing.findings[1].tally = Tally {
      ..demo,
      keep_count: 5,
      guesses: [0, 1, 1, 2, 3, 5],
    }
  }

  closing
}

test "a round closes with the totals of its own responses" {
  expect rule_broken_by(true_totals()) is none
  expect rule_broken_by(totals_with(each(Slip.all)))
    == "a round closes with the totals of its own responses"
}
