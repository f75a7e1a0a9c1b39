// The tests of the rules break each one on purpose. The mutations never do, so nothing else would
// notice if a rule were weakened or removed.
import time
import ./helpers/states { allows }

test "nobody uses up someone else's allowance" {
  used = Starts { day: time.date(Moment.epoch()), count: 1 }
  expect allows(State {}, "ann", db => db.starts.put("ann", used))
  expect not allows(State {}, "bo", db => db.starts.put("ann", used))
}

test "only staff can set someone else's name" {
  expect allows(State {}, "ann", db => db.names.put("ann", "Ann"))
  expect not allows(State {}, "bo", db => db.names.put("ann", "Ann"))
  expect allows(State {}, "bo", Role.staff.rank(), db => db.names.put("ann", "Ann"))
}
