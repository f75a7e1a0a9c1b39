// How much one account may add in a day. Anyone can make an account, and a team is never removed,
// so without this one person could fill the server for everyone.
import calls
import time
import ./state { State }

// How many teams and rounds someone started on the last day, in UTC, that they started any.
pub data Starts { day: time.Date, count: Int }

const max_daily_starts = 50

// Call this before adding a team or a round. Every other row about habits belongs to one of those.
pub fn count_start(edit db: State, user_id: Str, now: Moment) {
  day = time.date(now)
  count = if db.starts.get(user_id) is some(last) and last.day == day { last.count } else { 0 }
  if count >= max_daily_starts {
    fail calls.invalid(
      "You can start up to {max_daily_starts} teams and rounds a day. Try again tomorrow."
    )
  }

  db.starts.put(user_id, Starts { day, count: count + 1 })
}
