// Putting habits forward for a round. To nominate a habit is to hint that you'd drop it, so nobody
// is told who did.
import calls { Edit, Seen }
import server/backend { User }
import ../share/naming
import ./access { Seat }
import ./name_rules
import ./round_rows { Nomination, max_habits }
import ./state { State }

pub type Habit = round_rows.Habit

pub data Nominated { key id: Text, habit: Habit }
pub data ListedNomination { nominated: Nominated, may_change: Bool }

pub fn listed(db: State, viewer: Seat, round_id: Str) -> List<ListedNomination> {
  spec keys = db.nominations.keys_in(:under(round_id))
  claim db.nominations.keys_in(:under(round_id)) returns _
  claim result.size == keys.size and every i, entry in result {
    db.nominations.row(keys[i]) is some(saved)
      and entry.nominated == Nominated { id: keys[i].1, habit: saved.habit }
      and entry.may_change == (viewer.role is :facilitator or saved.nominator_id == viewer.user_id)
  }

  db.nominations.keys_in(:under(round_id)).map(key => {
    saved = db.nominations.get(key) else panic("that's one of its keys")
    ListedNomination {
      nominated: Nominated { id: key.1, habit: saved.habit },
      may_change: viewer.may_change(saved),
    }
  })
}

export mutation add(user: User, edit db: State, round_id: Text, habit: Habit) {
  _ = access.seat_while_nominating(db, user, round_id)
  if db.nominations.count_under(round_id) >= max_habits {
    fail calls.invalid("A round can review up to {max_habits} habits, and this one is full.")
  }

  id = id_after(db.nominations.keys_in(:under(round_id)))
  check_title(db, round_id, id, habit.title)
  db.nominations.insert((round_id, id), Nomination { habit, nominator_id: user.id })
}

// The whole team is sent these ids, so they only count up. One from `tx.new_id` would say when its
// habit was nominated. An earlier release did save those, and the "n" sorts after them.
fn id_after(keys: [(Text, Text)]) -> Text {
  (_, last_id) = keys.last() else return id_of(1)
  id_of((last_id.strip_prefix("n")?.to_int() else 0) + 1)
}

fn id_of(number: Int) -> Text { "n{number.zero_pad(12)}" }

export mutation update(
  user: User,
  edit db: State,
  round_id: Text,
  id: Text,
  habit: Edit<Habit>,
) -> Habit {
  var saved = access.nomination_to_change(db, user, round_id, id)
  edited = habit.over(saved.habit)

  // An earlier release may have saved a title that would be refused, and its details can still
  // change.
  if edited.title != saved.habit.title { check_title(db, round_id, id, edited.title) }
  saved.habit = edited
  db.nominations.put((round_id, id), saved)
  saved.habit
}

export mutation withdraw(user: User, edit db: State, round_id: Text, seen: Seen<Nominated>) {
  id = seen.value.id
  saved = access.nomination_to_change(db, user, round_id, id)
  seen.check_unchanged(Nominated { id, habit: saved.habit })
  db.nominations.remove((round_id, id))
}

fn check_title(db: State, round_id: Str, id: Str, title: Str) {
  naming.check_visible(:habit, title)
  if name_rules.is_listed(db, round_id, id, title) {
    fail calls.invalid("That habit is already on the list.", field: "title")
  }
}

pub fn remove_all(edit db: State, round_id: Str) {
  claim every key: (Text, Text) {
    db.nominations.row(key) == if key.0 == round_id { none } else { (old db).nominations.row(key) }
  }

  claim every id: Text {
    db.nominations.count_in(:under(id))
      == if id == round_id { 0 } else { (old db).nominations.count_in(:under(id)) }
  }

  _ = db.nominations.remove_range(:under(round_id))
}
