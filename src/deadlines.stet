// The time at which a round closes by itself, which `closing.meet_deadline` acts on.
import calls { Edit }
import server/backend { Tx, User }
import ../share/tally { min_responses }
import ./access
import ./reminders
import ./round_mail
import ./round_rows { Round }
import ./state { State }

pub type Deadline = round_rows.Deadline

const shortest_notice = 1h
const longest_notice = 720h

// Sets, moves or removes an open round's deadline.
export mutation set(
  user: User,
  edit db: State,
  edit tx: Tx,
  round_id: Text,
  deadline: Edit<Moment?>,
) -> Moment? {
  // A facilitator of an open round is only refused if their form is stale, or the time is out of
  // range.
  claim if old db.rounds.row(round_id) is some(open)
      and deadline.over(open.deadline?.at) returns typed {
    succeeds
        == (old db.role_in(open.team_id, user.id) == :facilitator
          and (old db).is_open(round_id, tx.now)
          and if typed is some(at) { tx.now + 1h <= at <= tx.now + 30 * 24h })
      and if succeeds {
        db.rounds.row(round_id)?.deadline == typed.map(at => Deadline { at })
      }
  }

  (viewer, round) = access.round(db, user, round_id)
  viewer.check_facilitator()
  if db.open_survey(round_id, tx.now) is none {
    fail calls.invalid("This round isn't open, so its deadline can't be changed.")
  }

  chosen = deadline.over(round.deadline?.at)
  lapse_if_due(edit db, edit tx, round_id)
  save(edit db, round_id, chosen, tx.now)
  chosen
}

pub fn save(edit db: State, round_id: Str, chosen: Moment?, now: Moment) {
  if chosen is some(at) and not (now + shortest_notice <= at <= now + longest_notice) {
    fail calls.invalid("Choose a time from one hour to 30 days ahead.", field: "deadline")
  }

  _ = db.rounds.update(round_id, round => { round.deadline = chosen.map(at => Deadline { at }) })
  reminders.plan(edit db, round_id, chosen, now)
}

// Marks the round overdue, if its deadline has come with too few responses.
pub fn lapse_if_due(edit db: State, edit tx: Tx, round_id: Str) {
  // Its facilitators are mailed just when it does, and nobody else is.
  spec was = old db.rounds.row(round_id)
  claim round_mail.queue.calls.size == if db.rounds.row(round_id) == was { 0 } else { 1 }
  claim before round_mail.queue(_, occasion, id, user_ids) {
    occasion == :lapsed and id == round_id and was is some(it) and every user_id: Text {
      user_ids.has(user_id) == (old db.role_in(it.team_id, user_id) == :facilitator)
    }
  }

  round = db.rounds.get(round_id) else return
  at = round.due_deadline(tx.now) else return
  if db.ballots.count_under(round_id) >= min_responses { return }
  db.rounds.put(round_id, Round { ..round, deadline: Deadline { at, has_lapsed: true } })
  round_mail.queue(edit tx, :lapsed, round_id, db.facilitators_of(round.team_id))
}
