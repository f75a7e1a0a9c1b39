// Reminding people, a day before a round's deadline. Everyone who was asked is queued a letter, and
// round_mail.stet drops those that aren't needed, so nothing here knows who has responded.
import server/backend { Tx }
import ./round_mail
import ./round_rows { Reminders }
import ./state { State }

const lead_time = 24h
const shortest_gap = 24h

// A step always runs a little late. Without this, moving a deadline on by exactly a day would put
// its reminders a moment under a day after the last ones, and skip them.
const leeway = 1m

// Call this whenever a round's deadline is set or removed.
pub fn plan(edit db: State, round_id: Str, deadline: Moment?, now: Moment) {
  due_at = if deadline is some(at) and now < at - lead_time { at - lead_time } else { none }
  db.reminders.put(round_id, Reminders { due_at, last_at: db.reminders.get(round_id)?.last_at })
}

// Runs when a round's reminders are due, or as soon after that as the server is up.
pub fn send(edit db: State, edit tx: Tx, round_id: Str) {
  // If anyone is queued, it's everyone who was asked. That only goes by the round's own times.
  claim before round_mail.queue(_, occasion, id, user_ids) {
    occasion == :reminder
      and id == round_id
      and old db.rounds.row(id)?.stage is some(:answering(asked))
      and user_ids == asked.asked_ids
  }

  claim if old db.reminders.row(round_id) is some(was) and was.due_at is some(due) {
    spec at = if tx.now < due + 1m { due } else { tx.now }
    spec is_wanted = at < due + 24h and if was.last_at is some(last) { last + 24h <= at }
    round_mail.queue.calls.size == (if is_wanted { 1 } else { 0 })
      and db.reminders.row(round_id)?.last_at == if is_wanted { some(at) } else { was.last_at }
  }

  planned = db.reminders.get(round_id) else panic("a row that's due is there")
  due_at = planned.due_at else panic("a row that's due has a time")
  some(:answering(survey)) = db.rounds.get(round_id)?.stage else panic("closing removes this row")
  sent_at = if tx.now < due_at + leeway { due_at } else { tx.now }
  is_too_soon = planned.last_at is some(last_at) and sent_at < last_at + shortest_gap
  is_too_late = sent_at >= due_at + lead_time
  if is_too_soon or is_too_late {
    db.reminders.put(round_id, Reminders { due_at: none, last_at: planned.last_at })
    return
  }

  db.reminders.put(round_id, Reminders { due_at: none, last_at: sent_at })
  round_mail.withdraw(edit tx, :reminder, round_id)  // Otherwise an outage could end with two.
  round_mail.queue(edit tx, :reminder, round_id, survey.asked_ids)
}
