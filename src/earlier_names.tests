// An earlier release saved names that are now refused, and whatever has one has to go on working.
import calls { Edit, Seen }
import test_tabs { css }
import server/members
import server/rules
import server/saved_state
import server/scenarios { main_host, start }
import server/store
import ../share/naming { UserName }
import ./helpers/accounts { address_of, signed_in }
import ./helpers/crews { Crew, leaving }
import ./helpers/stages {
  decide, drop, nominated_in, opening_as_seen_by, respond, results_of, round_with,
}
import ./main { play }
import ./nominations
import ./round_rows { Habit, Nomination, Round, RoundIndexes, Survey }
import ./state { store_options }
import ./team_rows { MemberIndexes, MemberKey, Team, TeamRole, Teams }

// The server's tables that these scenes start with, but with none of its rules.
type EarlierState {
  names: store.Table<Text, UserName> = store.Table(),
  teams: Teams = store.Table(),
  team_members: store.Table<MemberKey, TeamRole, store.InMemory, MemberIndexes> = store.Table(),
  rounds: store.Table<Text, Round, store.InMemory, RoundIndexes> = store.Table(),
  nominations: store.Table<(Text, Text), Nomination> = store.Table(),
}

EarlierState is store.Tables

EarlierState is saved_state.Stored {
  keeps_members = true
  fn rules(_before: EarlierState, _after: EarlierState, edit _tx: saved_state.Tx) {}
}

const people: List<Text> = ["Ann", "Bo", "Cy", "Di", "Ed", "Flo"]
const titles: List<Text> = ["Daily standup", "Daily  standup", "\u{0}"]
const round_id = "round"

// Saves a round with those habits. It, its team and their people all have a NUL for a name.
fn save_earlier_data(is_open: Bool) {
  database = saved_state.Database<EarlierState>.new()
  with saved_state.Store = database.open_in("data", store_options) {
    password = members.hash_password("a-password", database)
    database.change(rules.no_caller(), (db, tx) => {
      var ids = List<Text>()
      for name in people {
        id = members.add_account(edit tx, address_of(name), password, database).id
        members.confirm_address(edit tx, id, address_of(name), members.allowed_by_app(), database)
        db.names.insert(id, "\u{0}")
        db.team_members.insert(("team", id), if name == "Ann" { :facilitator } else { :developer })
        ids.push(id)
      }

      db.teams.insert("team", Team { name: "\u{0}", invite_code: "code" })
      habits = titles.map(title => Habit { title })
      var round = Round { team_id: "team", title: "\u{0}" }
      if is_open {
        round.stage = :answering(Survey { habits, asked_ids: ids })
      } else {
        for i, habit in habits {
          db.nominations.insert((round_id, "{i}"), Nomination { habit, nominator_id: ids[1] })
        }
      }

      db.rounds.insert(round_id, round)
    })

    database.close()
  }
}

fn start_on_earlier_data(is_open: Bool) -> Crew {
  main_host().run_function(() => save_earlier_data(is_open))
  start([])
  Crew { id: "team", people: people.map(name => signed_in(name)) }
}

test "a round with a double and blank names closes with a result for each habit"
    with scenarios, test_tabs {
  play(autostart: false, () => {
    is_open = each(true, false)
    crew = start_on_earlier_data(is_open)
    if not is_open { crew.ann().send(opening_as_seen_by(crew.ann(), round_id)) }
    respond(crew.people[..5], round_id, [drop(4), drop(4), drop(4)])
    tab = crew.ann().open_tab("/rounds/{round_id}")
    tab.click("Close the round")
    tab.click("Close it")
    expect tab.count(css("article.result")) == 3
    expect results_of(crew.bo(), round_id).habits.map(it => it.habit.title) == titles

    // Only what can be nominated is suggested.
    decide(crew, round_id, [:paused, :paused, :paused])
    tab.visit("/rounds/{round_with(crew, [])}")
    expect tab.texts(css("[aria-label='Paused or changed earlier'] button")) == ["Daily standup"]
  })
}

test "a habit with such a name can be described, renamed or withdrawn" with scenarios {
  play(autostart: false, () => {
    crew = start_on_earlier_data(false)
    listed = nominated_in(crew.bo(), round_id)[each(0..3)]
    described = Habit { ..listed.habit, note: "At 9:30" }
    _ = crew.bo()
      .send(Server.nominations.update(round_id, listed.id, Edit.of(listed.habit, described)))

    doubling = Edit.of(described, Habit { title: "DAILY STANDUP" })
    expect crew.bo().send(Server.nominations.update(round_id, listed.id, doubling)) fails e
      and e.message == "That habit is already on the list."
    if each(true, false) {
      renaming = Edit.of(described, Habit { title: "Demo" })
      _ = crew.bo().send(Server.nominations.update(round_id, listed.id, renaming))
    } else {
      seen = Seen.of(nominations.Nominated { id: listed.id, habit: described })
      crew.bo().send(Server.nominations.withdraw(round_id, seen))
    }
  })
}

test "a team with a blank name can be joined, left and renamed" with scenarios, test_tabs {
  play(autostart: false, () => {
    var crew = start_on_earlier_data(true)
    _ = crew.add("Gus")
    crew.bo().send(leaving(crew.id))
    tab = crew.ann().open_tab("/teams/{crew.id}")
    tab.click("Rename")
    tab.type("Team name", "Billing")
    tab.click("Save")
    expect tab.texts(css("h1")) == ["Billing"]
  })
}
