// The time at which a round closes by itself. `closing.meet_deadline` may run after other calls, as
// when the server has been down, so whatever needs an open round asks `closed_at` too.
import calls { Edit }
import server/backend { Tx, User }
import ../share/tally { min_responses }
import ./access
import ./reminders
import ./round_mail
import ./round_rows { Round }
import ./state { State }

pub type Deadline = round_rows.Deadline

const shortest_notice = 1h
const longest_notice = 720h

// Sets, moves or removes an open round's deadline.
export mutation set(
  user: User,
  edit db: State,
  edit tx: Tx,
  round_id: Text,
  deadline: Edit<Moment?>,
) -> Moment? {
  (viewer, round) = access.round(db, user, round_id)
  viewer.check_facilitator()
  if round.stage is not :answering(_) or closed_at(db, round_id, tx.now) is not none {
    fail calls.invalid("This round isn't open, so its deadline can't be changed.")
  }

  chosen = deadline.over(round.deadline?.at)
  lapse_if_due(edit db, edit tx, round_id)
  save(edit db, round_id, chosen, tx.now)
  chosen
}

pub fn save(edit db: State, round_id: Str, chosen: Moment?, now: Moment) {
  if chosen is some(at) and not (now + shortest_notice <= at <= now + longest_notice) {
    fail calls.invalid("Choose a time from one hour to 30 days ahead.", field: "deadline")
  }

  _ = db.rounds.update(round_id, round => { round.deadline = chosen.map(at => Deadline { at }) })
  reminders.plan(edit db, round_id, chosen, now)
}

// Returns the deadline, if that has closed a round which is still saved as open.
pub fn closed_at(db: State, round_id: Str, now: Moment) -> Moment? {
  spec due = db.rounds.row(round_id)?.deadline
  claim (result is not none)
    == (due is some(it)
      and not it.has_lapsed
      and it.at <= now
      and db.ballots.count_in(:under(round_id)) >= 5)
  claim if result is not none { result == due?.at }

  if db.ballots.count_under(round_id) < min_responses { return none }
  (try db.rounds.get(round_id)).due_deadline(now)
}

// Marks the round overdue, if its deadline has come with too few responses.
pub fn lapse_if_due(edit db: State, edit tx: Tx, round_id: Str) {
  round = db.rounds.get(round_id) else return
  at = round.due_deadline(tx.now) else return
  if db.ballots.count_under(round_id) >= min_responses { return }
  db.rounds.put(round_id, Round { ..round, deadline: Deadline { at, has_lapsed: true } })
  facilitators = db.team_members.all_with_key(it => it.facilitated_team, round.team_id).keys()
  round_mail.queue(edit tx, :lapsed, round_id, facilitators.map(key => key.1))
}
