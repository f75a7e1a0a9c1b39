// The tests behind the rules about deadlines and reminders in `State.rules`. Their figures are
// written out, so that a slip in a constant would break a rule.
import ./round_rows { Deadline, Round }
import ./state { State }

pub fn deadlines_are_in_range(before: State, after: State, now: Moment) -> Bool {
  after.rounds.all_changes(before.rounds, (round_id, old_round, new_round) => {
    deadline = new_round?.deadline else return true
    is_set_now = not deadline.has_lapsed and now + 1h <= deadline.at <= now + 30 * 24h
    new_round?.stage is some(:answering(_))
      and (deadline == old_round?.deadline
        or is_set_now
        or follows_deadline(before, round_id, new_round, now))
  })
}

// The time of a deadline that has come, and hasn't lapsed. This is kept apart from
// `Round.due_deadline`, so that a slip there would show.
fn unmet_deadline(db: State, round_id: Str, now: Moment) -> Moment? {
  deadline = try db.rounds.get(round_id)?.deadline
  if deadline.has_lapsed or now < deadline.at { none } else { deadline.at }
}

// Whether this is just what the round's deadline does to it, which takes no facilitator.
pub fn follows_deadline(before: State, round_id: Str, new_round: Round?, now: Moment) -> Bool {
  old_round = before.rounds.get(round_id) else return false
  at = unmet_deadline(before, round_id, now) else return false
  if before.ballots.count_under(round_id) < 5 {
    return new_round == Round { ..old_round, deadline: Deadline { at, has_lapsed: true } }
  }

  some(:closed(closing)) = new_round?.stage else return false
  closing.at == at and new_round == Round { ..old_round, stage: :closed(closing), deadline: none }
}

pub fn deadlines_are_final(before: State, after: State, now: Moment) -> Bool {
  after.rounds.all_changes(before.rounds, (round_id, old_round, new_round) => {
    old_round == new_round
      or old_round?.stage is not some(:answering(_))
      or unmet_deadline(before, round_id, now) is none
      or before.ballots.count_under(round_id) < 5
      or follows_deadline(before, round_id, new_round, now)
  })
}

pub fn responses_are_in_time(before: State, after: State, now: Moment) -> Bool {
  after.ballots.all_changes(before.ballots, (key, _, new_ballot) => {
    new_ballot is none or unmet_deadline(after, key.0, now) is none
  })
}

pub fn reminders_follow_deadlines(before: State, after: State) -> Bool {
  after.reminders.all_changes(
    before.reminders,
    (round_id, _, _) => has_fit_reminders(after, round_id),
  )
    and after.rounds.all_changes(
      before.rounds,
      (round_id, _, _) => has_fit_reminders(after, round_id),
    )
}

fn has_fit_reminders(db: State, round_id: Str) -> Bool {
  planned = db.reminders.get(round_id) else return true
  round = db.rounds.get(round_id) else return false
  round.stage is :answering(_)
    and if planned.due_at is some(due_at) { round.deadline?.at == due_at + 24h } else { true }
}

// The time of the last reminders is only forgotten as their round closes.
pub fn reminders_are_a_day_apart(before: State, after: State) -> Bool {
  after.reminders.all_changes(before.reminders, (round_id, old_row, new_row) => {
    last_at = old_row?.last_at else return true
    next_at = new_row?.last_at else return after.rounds.get(round_id)?.stage is some(:closed(_))
    next_at == last_at or last_at + 24h <= next_at
  })
}

pub fn only_facilitators_remind(before: State, after: State, user_id: Str, now: Moment) -> Bool {
  after.reminders.all_changes(before.reminders, (round_id, old_row, new_row) => {
    sent_at = new_row?.last_at else return true
    if sent_at == old_row?.last_at { return true }
    round = before.rounds.get(round_id) else return false
    has_closed = unmet_deadline(before, round_id, now) is not none
      and before.ballots.count_under(round_id) >= 5
    is_by_hand =
      before.role_in(round.team_id, user_id) == :facilitator and sent_at == now and not has_closed

    // A deadline's reminders count as on time if they go within a minute of it.
    is_due = old_row?.due_at is some(due)
      and due <= now
      and sent_at == if now < due + 1m { due } else { now }
    round.stage is :answering(_) and (is_by_hand or is_due)
  })
}
