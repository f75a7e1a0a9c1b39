// A State that's built by hand, with no server, for the tests of the rules and of exact times. It
// has a team and a round whose ids are "team" and "round", and Bo's id is "bo".
import server/private_rows { Private }
import server/saved_state
import ../../share/tally { Answer, Tally }
import ../round_rows { Ballot, Closing, Deadline, Finding, Habit, Nomination, Round, Stage, Survey }
import ../state { State }
import ../team_rows { Team }
import ./calendar { march }

// ## Asking the rules

// Returns whether the rules let `user_id` make this edit.
pub fn allows(before: State, user_id: Str, role: Int = 0, make_edit: fn(edit State)) -> Bool {
  broken_rule(before, user_id, role, make_edit) is none
}

// Names the first rule that the edit breaks, for when another might refuse it too.
pub fn broken_rule(before: State, user_id: Str, role: Int = 0, make_edit: fn(edit State)) -> Text? {
  var tx = saved_state.fake_tx(user_id, Moment.epoch(), role)
  broken_rule_in(before, edit tx, make_edit)
}

// The same, for a rule that reads the accounts in `tx`.
pub fn broken_rule_in(before: State, edit tx: saved_state.Tx, make_edit: fn(edit State)) -> Text? {
  var after = copy before
  make_edit(edit after)
  saved_state.run_rules(before, after, edit tx)
  tx.broken_rule.map(broken => "{broken.text()}")
}

// ## States to start from

// Ann facilitates the team, and the others are its developers.
pub fn one_team() -> State {
  var db = State {}
  db.teams.insert("team", Team { name: "Payments", invite_code: "code" })
  db.team_members.insert(("team", "ann"), :facilitator)
  for id in ["bo", "cy", "di", "ed"] { db.team_members.insert(("team", id), :developer) }
  db
}

pub fn with_round(stage: Stage) -> State {
  var db = one_team()
  put_stage(edit db, stage)
  db
}

pub fn with_responses(count: Int) -> State {
  var db = with_round(open_stage())
  for id in ["ann", "bo", "cy", "di", "ed"][..count] { put_ballot(edit db, id) }
  db
}

pub fn with_deadline(deadline: Deadline?, response_count: Int) -> State {
  var db = with_responses(response_count)
  put_deadline(edit db, deadline)
  db
}

pub fn due_on_friday(response_count: Int) -> State {
  with_deadline(Deadline { at: march(5, 17) }, response_count)
}

pub fn open_stage(title: Str = "Standup") -> Stage {
  :answering(Survey { habits: [Habit { title }], asked_ids: ["ann", "bo", "cy", "di", "ed"] })
}

// It has the totals of `with_responses(5)`, and closed at `Moment.epoch()`.
pub fn closed_stage(has_results: Bool = true, response_count: Size = 5) -> Stage {
  counted = Tally { keep_count: 1, guesses: [3, 3, 3, 3, 3], teammate_count: 4 }
  findings: List<Finding> = if has_results {
    [Finding { habit: Habit { title: "Standup" }, tally: counted }]
  } else {
    []
  }

  :closed(Closing { at: Moment.epoch(), asked_count: 5, response_count, findings })
}

// ## Edits, which check nothing

pub fn put_stage(edit db: State, stage: Stage) {
  db.rounds.put("round", Round { team_id: "team", title: "Spring", stage })
}

pub fn put_deadline(edit db: State, deadline: Deadline?) {
  _ = db.rounds.update("round", round => { round.deadline = deadline })
}

pub fn put_nomination(edit db: State, nominator_id: Str, title: Str = "Standup", id: Str = "1") {
  db.nominations.put(("round", id), Nomination { habit: Habit { title }, nominator_id })
}

// If no answers are given, Ann would keep the one habit and the others would drop it.
pub fn put_ballot(
  edit db: State,
  voter_id: Str,
  answers: List<Answer>? = none,
  round_id: Str = "round",
) {
  usual = Answer { choice: if voter_id == "ann" { :keep } else { :drop }, guess: 3 }
  db.ballots.put((round_id, voter_id), Private(voter_id, Ballot { answers: answers else [usual] }))
}

// Replaces the ballots with a closed stage. That leaves the round with no deadline.
pub fn put_closing(edit db: State, has_results: Bool) {
  put_stage(edit db, closed_stage(has_results, Size(db.ballots.count_under("round"))))
  _ = db.ballots.remove_range(:under("round"))
}
