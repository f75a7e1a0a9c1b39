// The tests behind the rules about names in `State.rules`. They only look at a name as it's given,
// since an earlier release may have saved ones that they'd refuse.
import ../share/naming { is_visible, key_of }
import ./state { State }

pub fn people_have_visible_names(before: State, after: State) -> Bool {
  after.names.all_new_values(before.names, name => name, name => is_visible(name))
}

pub fn other_names_are_visible(before: State, after: State) -> Bool {
  after.teams.all_new_values(before.teams, team => team.name, name => is_visible(name))
    and after.rounds.all_new_values(before.rounds, round => round.title, name => is_visible(name))
    and after.nominations.all_new_values(
      before.nominations,
      nomination => nomination.habit.title,
      name => is_visible(name),
    )
}

pub fn habits_have_different_names(before: State, after: State) -> Bool {
  after.nominations.all_changes(before.nominations, (key, old_row, new_row) => {
    habit = new_row?.habit else return true
    old_row?.habit.title == habit.title or not is_listed(after, key.0, key.1, habit.title)
  })
}

// Whether any of the round's nominations but `id` has the same name as this.
pub fn is_listed(db: State, round_id: Str, id: Str, title: Str) -> Bool {
  // The rule and the exports both call this, so only this claim would notice a mistake in it.
  claim result == any key: (Text, Text) {
    key.0 == round_id
      and key.1 != id
      and db.nominations.row(key) is some(other)
      and key_of(other.habit.title) == key_of(title)
  }

  name = key_of(title)
  for other in db.nominations.all().under(round_id) {
    if other.key().1 != id and key_of(other.value().habit.title) == name { return true }
  }

  false
}
