// Each change here is made at `Moment.epoch()`.
import ./helpers/states {
  allows, broken_rule, open_stage, put_ballot, put_closing, put_deadline, with_deadline, with_round,
}
import ./round_rows { Deadline, Reminders }

fn in_time(ahead: Duration) -> Deadline { Deadline { at: Moment.epoch() + ahead } }

test "a deadline is set by a facilitator, from an hour to 30 days ahead, on an open round" {
  open = with_round(open_stage())
  expect allows(open, "ann", db => put_deadline(edit db, in_time(each(1h, 720h))))
  expect not allows(open, "ann", db => put_deadline(edit db, in_time(each(1h - 1ms, 720h + 1ms))))
  expect not allows(open, each("bo", ""), db => put_deadline(edit db, in_time(2h)))
  expect not allows(with_round(:nominating), "ann", db => put_deadline(edit db, in_time(2h)))
}

// It's closed as of `Moment.epoch()`.
fn close_round(edit db: State) { put_closing(edit db, db.ballots.count_under("round") >= 5) }

const lapsed = Deadline { at: Moment.epoch(), has_lapsed: true }

test "a round closes by itself only at its deadline, and only with five responses" {
  expect allows(with_deadline(in_time(0s), 5), "", db => close_round(edit db))
  expect not allows(with_deadline(in_time(0s), 4), "", db => close_round(edit db))
  deadline = each(none, some(in_time(1ms)), some(lapsed))
  expect not allows(with_deadline(deadline, 5), each("", "bo"), db => close_round(edit db))
}

test "a deadline lapses only once it has come, and only with fewer than five responses" {
  expect allows(with_deadline(in_time(0s), 4), "", db => put_deadline(edit db, lapsed))
  user_id = each("", "ann")
  expect not allows(with_deadline(in_time(0s), 5), user_id, db => put_deadline(edit db, lapsed))
  early = Deadline { ..in_time(2h), has_lapsed: true }
  expect not allows(with_deadline(in_time(2h), 4), user_id, db => put_deadline(edit db, early))
  expect not allows(with_deadline(lapsed, 5), user_id, db => put_deadline(edit db, in_time(0s)))
}

test "a round that has five responses at its deadline can only be closed, as of then" {
  rule = "a round that has five responses at its deadline can only be closed, as of then"
  before = with_deadline(in_time(-1h), 5)
  expect broken_rule(before, "ann", db => put_deadline(edit db, each(none, some(in_time(2h)))))
    == rule
  expect broken_rule(before, "ann", db => close_round(edit db)) == rule
}

test "no response is saved after a deadline, unless that has lapsed" {
  expect allows(with_deadline(each(in_time(1ms), lapsed), 4), "ed", db => put_ballot(edit db, "ed"))
  expect broken_rule(with_deadline(in_time(0s), 4), "ed", db => put_ballot(edit db, "ed"))
    == "no response is saved after a deadline, unless that has lapsed"
}

fn plan_reminders(edit db: State, ahead: Duration) {
  db.reminders.put("round", Reminders { due_at: Moment.epoch() + ahead, last_at: none })
}

test "only an open round has reminders, which are due 24 hours before its deadline" {
  var before = with_deadline(in_time(48h), 4)
  expect allows(before, "ann", db => plan_reminders(edit db, 24h))
  expect not allows(before, "ann", db => plan_reminders(edit db, each(23h, 25h)))

  plan_reminders(edit before, 24h)
  expect not allows(before, "ann", db => put_deadline(edit db, each(none, some(in_time(72h)))))
  expect not allows(before, "ann", db => close_round(edit db))
}

fn note_reminders(edit db: State, ago: Duration) {
  db.reminders.put("round", Reminders { due_at: none, last_at: Moment.epoch() - ago })
}

test "only a facilitator of an open round starts its reminders, unless they're due" {
  rule = "only a facilitator of an open round starts its reminders, unless they're due"
  open = with_deadline(each(none, some(lapsed)), 5)
  expect allows(open, "ann", db => note_reminders(edit db, 0s))
  expect broken_rule(open, each("bo", ""), db => note_reminders(edit db, 0s)) == rule
  expect broken_rule(open, "ann", db => note_reminders(edit db, 1ms)) == rule
  expect broken_rule(with_deadline(in_time(0s), 5), "ann", db => note_reminders(edit db, 0s))
    == rule
}

test "a deadline's reminders are never early, and are only dated back by under a minute" {
  (late_by, dated_back, is_allowed) =
    each((-1ms, 0s, false), (0s, 0s, true), (59s, 59s, true), (1m, 1m, false), (1m, 0s, true))
  var before = with_deadline(in_time(24h - late_by), 4)
  plan_reminders(edit before, 0s - late_by)
  expect allows(before, "", db => note_reminders(edit db, dated_back)) == is_allowed
}

test "a round's reminders start at most once in 24 hours" {
  rule = "a round's reminders start at most once in 24 hours"
  var before = with_deadline(none, 4)
  note_reminders(edit before, 24h)
  expect allows(before, "ann", db => note_reminders(edit db, 0s))

  note_reminders(edit before, 24h - 1ms)
  expect broken_rule(before, "ann", db => note_reminders(edit db, 0s)) == rule
  expect broken_rule(before, "ann", db => db.reminders.remove("round")) == rule
  forgotten = Reminders { due_at: none, last_at: none }
  expect broken_rule(before, "ann", db => db.reminders.put("round", forgotten)) == rule
}
