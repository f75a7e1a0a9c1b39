// The tests behind the rules that look inside saved responses. main.stet lets only `State.rules`
// and `State.invariants` call those that do.
import server/private_rows
import server/private_rows { Private }
import ./round_rows { Ballot }
import ./state { State }

// What closing a round relies on.
pub spec fn has_full_ballots(db: State) -> Bool {
  every key: (Text, Text) {
    if db.ballots.row(key) is some(stored) { is_full(db, key, stored) }
  }
}

pub proof fn new_state_has_full_ballots() { claim has_full_ballots(State {}) }

// Whether it belongs to someone whom an open round asked, and has a possible answer for each habit.
fn is_full(db: State, key: (Text, Text), stored: Private<Ballot>) -> Bool {
  (round_id, voter_id) = key
  some(:answering(survey)) = db.rounds.get(round_id)?.stage else return false
  ballot = stored.read(private_rows.read_as(voter_id)) else return false
  survey.asked_ids.has(voter_id)
    and ballot.answers.size == survey.habits.size
    and ballot.answers.all(answer => answer.guess < survey.asked_ids.size)
}

pub fn new_ballots_are_full(before: State, after: State) -> Bool {
  after.ballots.all_changes(before.ballots, (key, _, new_ballot) => {
    stored = new_ballot else return true
    is_full(after, key, stored)
  })
}
