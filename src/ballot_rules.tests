import ../share/tally { Answer }
import ./round_rows { Habit, Survey }
import ./round_rules { with_round }
import ./state { allows, broken_rule }

const habits: List<Habit> = [Habit { title: "Standup" }, Habit { title: "Demo" }]
const asked_ids: List<Text> = ["ann", "bo", "cy", "di", "ed", "flo"]

fn with_open_round() -> State { with_round(:answering(Survey { habits, asked_ids })) }

fn keep(guess: Size) -> Answer { Answer { choice: :keep, guess } }
fn drop(guess: Size) -> Answer { Answer { choice: :drop, guess } }

fn respond(edit db: State, round_id: Str, voter_id: Str, answers: List<Answer>) {
  db.ballots.put((round_id, voter_id), Private(voter_id, Ballot { answers }))
}

test "a response has a possible answer for every habit, and no more" {
  expect allows(with_open_round(), "bo", db => respond(edit db, "round", "bo", [keep(0), drop(5)]))

  answers: List<Answer> = each([], [keep(0)], [keep(0), drop(5), drop(5)], [keep(0), drop(6)])
  expect broken_rule(with_open_round(), "bo", db => respond(edit db, "round", "bo", answers))
    == "a response answers all that its open round asks"
}

// `State.rules` stops a change from saving these, but never sees the rows that a release starts
// with.
test "a saved response has to belong to someone whom an open round asked" {
  ballot = Ballot { answers: [keep(0), drop(5)] }
  expect is_full(with_open_round(), ("round", "bo"), Private("bo", ballot))
  expect not is_full(with_open_round(), ("round", "bo"), Private("cy", ballot))
  expect not is_full(with_open_round(), ("round", "mal"), Private("mal", ballot))
  expect not is_full(with_open_round(), ("another round", "bo"), Private("bo", ballot))
  expect not is_full(with_round(:nominating), ("round", "bo"), Private("bo", ballot))
}
