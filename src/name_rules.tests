import ./helpers/states { allows, put_nomination, with_round }
import ./round_rows { Round }
import ./team_rows { Team }

type Named = person | team | round | habit

fn give_name(edit db: State, named: Named, name: Str) {
  match named {
    :person => db.names.put("ann", name)
    :team => db.teams.put("team", Team { name, invite_code: "code" })
    :round => db.rounds.put("round", Round { team_id: "team", title: name })
    :habit => put_nomination(edit db, "ann", name, id: "1")
  }
}

test "nothing is given a name that can't be seen" {
  named = each(Named.all)
  expect allows(with_round(:nominating), "ann", db => give_name(edit db, named, "x"))
  expect not allows(with_round(:nominating), "ann", db => give_name(edit db, named, "\u{0}"))
}

test "no two habits in a round are given the same name" {
  var before = with_round(:nominating)
  put_nomination(edit before, "ann", "Daily standup", id: "1")
  put_nomination(edit before, "ann", "Demo", id: "2")
  id = each("2", "3")
  expect allows(before, "ann", db => put_nomination(edit db, "ann", "Daily stand up", id))
  expect not allows(before, "ann", db => put_nomination(edit db, "ann", "daily  standup", id))
  expect allows(before, "ann", db => put_nomination(edit db, "ann", "daily  standup", id: "1"))
}
