// Time in a scene.
import time
import server/scenarios { checkpoint, move_clock, wait }

// A time in UTC. A scene starts on Monday 1 March, just after 09:00.
pub fn march(day: Int, hour: Int, minute: Int = 0) -> Moment {
  date = time.Date.of(2027, 3, day) else panic("that isn't a day")
  date.start_of_day() + 1h * hour + 1m * minute
}

pub fn server_time() -> Moment { Moment.from_ms(checkpoint().at) }

// The last minute passes without jumps, so that what's due at that time runs on time.
pub fn wait_until(at: Moment) {
  if at - server_time() > 1m { move_clock(at - 1m - server_time()) }
  if at > server_time() { wait(at - server_time()) }
}
