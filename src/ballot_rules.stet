// The tests behind the rules that look inside saved responses. main.stet lets only `State.rules`
// and `State.invariants` call those that do.
import server/private_rows
import server/private_rows { Private }
import ./closing { ballots_in }
import ./round_rows { Ballot, Closing, Survey }
import ./state { State }

// What closing a round relies on.
pub spec fn has_full_ballots(db: State) -> Bool {
  every key: (Text, Text) {
    if db.ballots.row(key) is some(stored) { is_full(db, key, stored) }
  }
}

pub proof fn new_state_has_full_ballots() { claim has_full_ballots(State {}) }

// Whether it belongs to someone whom an open round asked, and has a possible answer for each habit.
fn is_full(db: State, key: (Text, Text), stored: Private<Ballot>) -> Bool {
  (round_id, voter_id) = key
  some(:answering(survey)) = db.rounds.get(round_id)?.stage else return false
  ballot = stored.read(private_rows.read_as(voter_id)) else return false
  survey.asked_ids.has(voter_id)
    and ballot.answers.size == survey.habits.size
    and ballot.answers.all(answer => answer.guess < survey.asked_ids.size)
}

pub fn new_ballots_are_full(before: State, after: State) -> Bool {
  after.ballots.all_changes(before.ballots, (key, _, new_ballot) => {
    stored = new_ballot else return true
    is_full(after, key, stored)
  })
}

pub fn closing_saves_the_totals(before: State, after: State) -> Bool {
  after.rounds.all_changes(before.rounds, (round_id, old_round, new_round) => {
    some(:answering(survey)) = old_round?.stage else return true
    some(:closed(closing)) = new_round?.stage else return true
    has_totals_of(closing, before, round_id, survey)
  })
}

// This does its own counting, so that a slip in closing.stet or tally.stet would show.
pub fn has_totals_of(closing: Closing, db: State, round_id: Str, survey: Survey) -> Bool {
  ballots = ballots_in(db, round_id)
  closing.asked_count == survey.asked_ids.size
    and closing.response_count == ballots.size
    and closing.findings.size == (if ballots.size < 5 { 0 } else { survey.habits.size })
    and every i, finding in closing.findings {
      finding.habit == survey.habits[i]
        and finding.tally.keep_count == ballots.count(ballot => ballot.answers[i].choice == :keep)
        and finding.tally.guesses == ballots.map(ballot => ballot.answers[i].guess).sorted()
        and finding.tally.teammate_count == survey.asked_ids.size - 1
    }
}
