// Each change here is made at `Moment.epoch()`.
import ./round_rows { Deadline }
import ./round_rules { open_stage, with_round }
import ./state { allows }

fn set_deadline(edit db: State, deadline: Deadline?) {
  _ = db.rounds.update("round", round => { round.deadline = deadline })
}

fn in_time(ahead: Duration) -> Deadline { Deadline { at: Moment.epoch() + ahead } }

test "a deadline is set by a facilitator, from an hour to 30 days ahead, on an open round" {
  open = with_round(open_stage())
  expect allows(open, "ann", db => set_deadline(edit db, in_time(each(1h, 720h))))
  expect not allows(open, "ann", db => set_deadline(edit db, in_time(each(1h - 1ms, 720h + 1ms))))
  expect not allows(open, each("bo", ""), db => set_deadline(edit db, in_time(2h)))
  expect not allows(with_round(:nominating), "ann", db => set_deadline(edit db, in_time(2h)))
}
