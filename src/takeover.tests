// A team outlives its facilitators, since one of its people can take over once they're all
// disabled.
import test_tabs { css }
import server/scenarios { becomes_true }
import ./account { joined, signed_in }
import ./answers { drop, first_response, keep }
import ./decisions { first_decision }
import ./main { play }
import ./nominations { round_with }
import ./people { id_of }
import ./roster { Crew, crew_of, leaving }
import ./rounds { open_round }

fn set_disabled(name: Str, is_disabled: Bool) {
  admin = signed_in("admin")
  admin.send(Server.people.set_disabled(id_of(admin, name), is_disabled))
}

test "when Ann is disabled during a round, Bo takes over and the team gets its results"
    with scenarios, test_tabs {
  play(() => {
    crew = crew_of(6)
    round_id = open_round(crew, ["Daily standup"])
    _ = crew.bo().send(first_response(round_id, [keep(5)]))
    for person in crew.people[2..] { _ = person.send(first_response(round_id, [drop(4)])) }
    tab = crew.bo().open_tab("/teams/{crew.id}/people")
    set_disabled("ann", true)
    expect becomes_true(2s, () => tab.is_visible("Become facilitator"))
    expect tab.texts(css(".roster li:first-child .who")) == ["Ann ann@example.com"]
    expect tab.texts(css(".roster li:first-child .badge")) == ["Disabled", "Facilitator"]
    expect tab.texts(css(".roster .badge")) == ["Disabled", "Facilitator"]

    tab.visit("/rounds/{round_id}")
    tab.click("Become facilitator")
    tab.click("Take over")
    expect tab.is_visible("5 of 6 have responded") and not tab.is_visible("Become facilitator")
    tab.click("Close the round")
    tab.click("Close it")
    expect tab.has_text(css("main"), "5 of 6 people responded.")
    expect tab.texts(css("article.flagged h3")) == ["1 Daily standup"]
    expect tab.texts(css(".reading"))
      == ["Would keep it 1 of 5 · 20%", "Middle guess 4 of 5 teammates · 80%"]
    tab.click("Copy summary")
    expect tab.copied() is some(summary) and summary.contains("1 of 5") and not summary.has('@')
    expect not tab.screen().has('@')

    // The team can go on, and its decisions have no addresses either.
    _ = crew.bo().send(first_decision(round_id, 0, :dropped))
    tab.visit("/teams/{crew.id}/decisions")
    expect tab.has_text(css("main"), "Daily standup") and not tab.screen().has('@')
    tab.click("Rounds")
    expect tab.is_visible("Start round")
  })
}

test "nobody new can join while Ann is disabled, and the invitation says why"
    with scenarios, test_tabs {
  play(() => {
    crew = crew_of(6)
    (gus, code) = (joined("Gus"), crew.code())
    set_disabled("ann", true)
    tab = gus.open_tab("/join/{code}")
    expect tab.is_visible("You can't join Payments yet") and not tab.is_visible("Join the team")
    expect tab.has_text(css("main"), "while all of this team's facilitators are disabled")
    expect gus.send(Server.roster.join(code)) fails e and e.kind is :forbidden

    bo = crew.bo().open_tab("/join/{code}")
    bo.click("Go to the team")
    expect bo.address() == "/teams/{crew.id}"

    set_disabled("ann", false)
    expect becomes_true(2s, () => tab.is_visible("Join the team"))
    expect gus.send(Server.roster.join(code)) == crew.id
  })
}

type Fate = stays | is_disabled | is_enabled_again | steps_down | leaves

// Returns whether they're still a facilitator who can sign in, if they were one before.
fn meet(crew: Crew, place: Int, fate: Fate) -> Bool {
  (person, name) = (crew.people[place], ["ann", "bo"][place])
  id = id_of(signed_in("admin"), name)
  match fate {
    :stays => {}
    :is_disabled => set_disabled(name, true)
    :is_enabled_again => for is_disabled in [true, false] { set_disabled(name, is_disabled) }
    :steps_down => person.send(Server.roster.set_role(crew.id, id, :developer))
    :leaves => person.send(leaving(crew.id))
  }

  fate is :stays | :is_enabled_again
}

test "whatever becomes of its facilitators, a team either has one or can choose one"
    with scenarios, test_tabs {
  set_time_limit(5m)
  ann_fate = each(Fate.stays, Fate.is_disabled, Fate.is_enabled_again)
  bo_fate = each(Fate.all)
  play(() => {
    crew = crew_of(3)
    crew.ann().send(Server.roster.set_role(crew.id, crew.id_of("Bo"), :facilitator))
    round_id = round_with(crew, ["Standup"])
    (is_ann_there, is_bo_there) = (meet(crew, 0, ann_fate), meet(crew, 1, bo_fate))
    is_stuck = not is_ann_there and not is_bo_there

    tab = crew.people[2].open_tab("/")
    for address in ["/teams/{crew.id}/people", "/teams/{crew.id}", "/rounds/{round_id}"] {
      tab.visit(address)
      expect tab.has_text(css("main"), "All of this team's facilitators are disabled") == is_stuck
      expect tab.is_visible("Become facilitator") == is_stuck
    }

    if is_stuck {
      tab.click("Become facilitator")
      tab.click("Take over")
    }

    expect tab.is_visible("Delete round") == is_stuck
  })
}
