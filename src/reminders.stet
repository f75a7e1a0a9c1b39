// Reminding people, a day before a round's deadline or when a facilitator asks. Everyone who was
// asked is queued a letter, and round_mail.stet drops those that aren't needed, so nothing here
// knows who has responded.
import calls
import server/backend { Tx, User }
import ./access
import ./round_mail
import ./round_mail { Occasion }
import ./round_rows { Reminders, Survey }
import ./state { State }

const lead_time = 24h
const shortest_gap = 24h

// A step always runs a little late. Without this, moving a deadline on by exactly a day would put
// its reminders a moment under a day after the last ones, and skip them.
const leeway = 1m

// Call this whenever a round's deadline is set or removed.
pub fn plan(edit db: State, round_id: Str, deadline: Moment?, now: Moment) {
  due_at = if deadline is some(at) and now < at - lead_time { at - lead_time } else { none }
  db.reminders.put(round_id, Reminders { due_at, last_at: db.reminders.get(round_id)?.last_at })
}

// Runs when a deadline's reminders are due, or as soon after that as the server is up.
pub fn send_for_deadline(edit db: State, edit tx: Tx, round_id: Str) {
  // If anyone is queued, it's everyone who was asked. That only goes by the round's own times.
  claim before round_mail.queue(_, occasion, id, user_ids) {
    occasion == :reminder_for_deadline
      and id == round_id
      and old db.rounds.row(id)?.stage is some(:answering(asked))
      and user_ids == asked.asked_ids
  }

  claim if old db.reminders.row(round_id) is some(was) and was.due_at is some(due) {
    spec at = if tx.now < due + 1m { due } else { tx.now }
    spec is_wanted = at < due + 24h and if was.last_at is some(last) { last + 24h <= at }
    round_mail.queue.calls.size == (if is_wanted { 1 } else { 0 })
      and db.reminders.row(round_id)?.last_at == if is_wanted { some(at) } else { was.last_at }
  }

  planned = db.reminders.get(round_id) else panic("a row that's due is there")
  due_at = planned.due_at else panic("a row that's due has a time")
  if tx.now < due_at { panic("a step never runs early") }
  some(:answering(survey)) = db.rounds.get(round_id)?.stage else panic("closing removes this row")
  sent_at = if tx.now < due_at + leeway { due_at } else { tx.now }
  is_too_soon = held_until(db, round_id, sent_at) is not none
  is_too_late = sent_at >= due_at + lead_time
  if is_too_soon or is_too_late {
    db.reminders.put(round_id, Reminders { due_at: none, last_at: planned.last_at })
    return
  }

  times = Reminders { due_at: none, last_at: sent_at }
  start_reminders(edit db, edit tx, :reminder_for_deadline, round_id, survey, times)
}

// A facilitator's reminder by hand.
export mutation send_now(user: User, edit db: State, edit tx: Tx, round_id: Text) {
  spec was = old db.reminders.row(round_id)

  // A facilitator of an open round is only refused within 24 hours of its last reminders.
  claim succeeds
    == (old db.rounds.row(round_id) is some(open)
      and old db.role_in(open.team_id, user.id) == :facilitator
      and (old db).is_open(round_id, tx.now)
      and if was?.last_at is some(last) { last + 24h <= tx.now })

  // Everyone who was asked is queued, unless it's refused.
  claim round_mail.queue.calls.size == if succeeds { 1 } else { 0 }
  claim before round_mail.queue(_, occasion, id, user_ids) {
    occasion == :reminder_by_hand
      and id == round_id
      and old db.rounds.row(id)?.stage is some(:answering(asked))
      and user_ids == asked.asked_ids
  }

  // These are now the last reminders. The deadline and its own reminders stay as they were.
  claim identical(db.rounds, (old db).rounds)
  claim if succeeds {
    db.reminders.row(round_id) == Reminders { due_at: was?.due_at, last_at: tx.now }
  }

  (viewer, _) = access.round(db, user, round_id)
  viewer.check_facilitator()
  survey = db.open_survey(round_id, tx.now)
    else fail calls.invalid("This round isn't open, so nobody was reminded.")
  if held_until(db, round_id, tx.now) is some(next_at) {
    fail calls.invalid(
      "Reminders went out less than 24 hours ago. The next can be sent on {round_mail.in_utc(next_at)}."
    )
  }

  times = Reminders { due_at: db.reminders.get(round_id)?.due_at, last_at: tx.now }
  start_reminders(edit db, edit tx, :reminder_by_hand, round_id, survey, times)
}

// Saves the round's new times, and queues a reminder for everyone who was asked.
fn start_reminders(
  edit db: State,
  edit tx: Tx,
  occasion: Occasion,
  round_id: Str,
  survey: Survey,
  times: Reminders,
) {
  db.reminders.put(round_id, times)
  round_mail.withdraw(edit tx, :reminders, round_id)  // Otherwise an outage could end with two.
  round_mail.queue(edit tx, occasion, round_id, survey.asked_ids)
}

// Returns when the round can next have reminders, if it can't yet.
pub fn held_until(db: State, round_id: Str, now: Moment) -> Moment? {
  next_at = (try db.reminders.get(round_id)?.last_at) + shortest_gap
  if now < next_at { next_at } else { none }
}
