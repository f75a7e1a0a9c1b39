import ./round_rows { Habit, Nomination, Round }
import ./round_rules { with_round }
import ./state { allows }
import ./team_rows { Team }

fn nominate(edit db: State, id: Str, title: Str, note: Str = "") {
  db.nominations.put(("round", id), Nomination {
    habit: Habit { title, note },
    nominator_id: "ann",
  })
}

type Named = person | team | round | habit

fn give_name(edit db: State, named: Named, name: Str) {
  match named {
    :person => db.names.put("ann", name)
    :team => db.teams.put("team", Team { name, invite_code: "code" })
    :round => db.rounds.put("round", Round { team_id: "team", title: name })
    :habit => nominate(edit db, "1", name)
  }
}

test "nothing is given a name that can't be seen" {
  named = each(Named.all)
  expect allows(with_round(:nominating), "ann", db => give_name(edit db, named, "x"))
  expect not allows(with_round(:nominating), "ann", db => give_name(edit db, named, "\u{0}"))
}

test "no two habits in a round are given the same name" {
  var before = with_round(:nominating)
  nominate(edit before, "1", "Daily standup")
  nominate(edit before, "2", "Demo")
  id = each("2", "3")
  expect allows(before, "ann", db => nominate(edit db, id, "Daily stand up"))
  expect not allows(before, "ann", db => nominate(edit db, id, "daily  standup"))
  expect allows(before, "ann", db => nominate(edit db, "1", "daily  standup"))
}
