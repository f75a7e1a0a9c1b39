// A team outlives its facilitators, since one of its people can take over once they're all
// disabled.
import tasks
import test_tabs { css }
import server/scenarios { TestClient, becomes_true, kill, start, wait }
import ./closing
import ./helpers/accounts { id_of, invited, joined, set_disabled, signed_in }
import ./helpers/crews { Crew, crew_of, leaving }
import ./helpers/stages { first_decision, keep, open_round, respond, round_with }
import ./main { play }
import ./roster

fn facilitators_of(crew: Crew, viewer: TestClient) -> List<Text> {
  everyone = viewer.send(Server.roster.list(crew.id)).people
  everyone.filter(person => person.role is :facilitator).map(person => person.name)
}

// Disables Ann, and returns the link that replaces hers. Bo is a facilitator for just long enough
// to read it.
fn code_without_ann(crew: Crew) -> Text {
  crew.promote("Bo")
  set_disabled("Ann", true)
  code = crew.code(seen_by: crew.bo())
  crew.bo().send(Server.roster.set_role(crew.id, id_of("Bo"), :developer))
  code
}

test "when Ann is disabled during a round, Bo takes over and the team gets its results"
    with scenarios, test_tabs {
  play(() => {
    crew = crew_of(6)
    round_id = open_round(crew, ["Daily standup"])
    respond([crew.bo()], round_id, [keep(5)])
    respond(crew.named(["Cy", "Di", "Ed", "Flo"]), round_id)

    tab = crew.bo().open_tab("/teams/{crew.id}/people")
    set_disabled("Ann", true)
    expect becomes_true(2s, () => tab.is_visible("Become facilitator"))
    expect tab.texts(css(".roster li:first-child .who")) == ["Ann ann@example.com"]
    expect tab.texts(css(".roster li:first-child .badge")) == ["Disabled", "Facilitator"]
    expect tab.texts(css(".roster .badge")) == ["Disabled", "Facilitator"]

    tab.visit("/rounds/{round_id}")
    tab.click("Become facilitator")
    tab.click("Take over")
    expect tab.is_visible("5 of 6 have responded") and not tab.is_visible("Become facilitator")
    tab.click("Close the round")
    tab.click("Close it")
    expect tab.has_text(css("main"), "5 of 6 people responded.")
    expect tab.texts(css("article.flagged h3")) == ["1 Daily standup"]
    expect tab.texts(css(".reading"))
      == ["Would keep it 1 of 5 · 20%", "Middle guess 4 of 5 teammates · 80%"]
    tab.click("Copy summary")
    expect tab.copied() is some(summary) and summary.contains("1 of 5") and not summary.has('@')
    expect not tab.screen().has('@')

    // The team can go on, and its decisions have no addresses either.
    _ = crew.bo().send(first_decision(round_id, 0, :dropped))
    tab.visit("/teams/{crew.id}/decisions")
    expect tab.has_text(css("main"), "Daily standup") and not tab.screen().has('@')
    tab.click("Rounds")
    expect tab.is_visible("Start round")
  })
}

test "nobody new can join while Ann is disabled, and the invitation says why"
    with scenarios, test_tabs {
  play(() => {
    crew = crew_of(6)
    (gus, code) = (joined("Gus"), code_without_ann(crew))
    tab = gus.open_tab("/join/{code}")
    expect tab.is_visible("You can't join Payments yet") and not tab.is_visible("Join the team")
    expect tab.has_text(css("main"), "while all of this team's facilitators are disabled")
    expect gus.send(Server.roster.join(code)) fails e and e.kind is :forbidden

    bo = crew.bo().open_tab("/join/{code}")
    bo.click("Go to the team")
    expect bo.address() == "/teams/{crew.id}"

    set_disabled("Ann", false)
    expect becomes_true(2s, () => tab.is_visible("Join the team"))
    expect gus.send(Server.roster.join(code)) == crew.id
  })
}

test "the first to confirm gets the role, and Ann has hers again once she's enabled"
    with scenarios, test_tabs {
  play(() => {
    crew = crew_of(6)
    round_id = open_round(crew, ["Standup"])
    set_disabled("Ann", true)
    address: Text = each("/teams/{crew.id}", "/teams/{crew.id}/people", "/rounds/{round_id}")
    (bo, cy) = (crew.bo().open_tab(address), crew.cy().open_tab(address))
    for tab in [bo, cy] { tab.click("Become facilitator") }
    bo.click("Take over")
    wait(each(0s, 5s))  // Cy's page may or may not have heard by then.
    cy.click("Take over")
    expect cy.has_text(css("dialog"), "This team has a facilitator, so you can't take over.")
    cy.click("Cancel")
    expect not cy.is_visible("Become facilitator") and bo.count(css("dialog")) == 0

    set_disabled("Ann", false)
    ann = signed_in("Ann")
    expect facilitators_of(crew, ann) == ["Ann", "Bo"]
    expect ann.send(Server.roster.list(crew.id)).people.all(person => not person.is_disabled)
    ann.send(Server.closing.close(round_id))
  })
}

test "when everyone takes over at once, just one of them gets the role" with scenarios {
  play(() => {
    simulate(only: [], () => {
      crew = crew_of(4)
      set_disabled("Ann", true)
      rivals = crew.named(["Bo", "Cy", "Di"])
      replies = tasks.map(rivals, person => person.post_call(Server.roster.take_over(crew.id)))
      expect replies.map(reply => reply.status()).sorted() == [200, 403, 403]
      winner = replies.find_where(reply => reply.status() == 200) else panic("one was accepted")
      expect facilitators_of(crew, crew.bo()) == ["Ann", rivals[winner].name]
    })
  })
}

test "Cy can't take over until the last facilitator who can sign in has left"
    with scenarios, test_tabs {
  play(() => {
    crew = crew_of(6)
    crew.promote("Bo")
    set_disabled("Ann", true)
    cy = crew.cy()
    tab = cy.open_tab("/teams/{crew.id}")
    expect not tab.is_visible("Become facilitator")
    expect cy.send(Server.roster.take_over(crew.id)) fails e and e.kind is :forbidden

    crew.bo().send(leaving(crew.id))
    expect becomes_true(2s, () => tab.is_visible("Become facilitator"))
    expect crew.bo().send(Server.roster.take_over(crew.id)) fails e and e.kind is :not_found
    cy.send(Server.roster.take_over(crew.id))
    expect facilitators_of(crew, cy) == ["Ann", "Cy"]
  })
}

test "no outsider can take over, and the team's link stops working when Bo does" with scenarios {
  play(() => {
    crew = crew_of(6)
    (gus, old_code) = (joined("Gus"), code_without_ann(crew))
    expect gus.send(Server.roster.join(old_code)) fails e and e.kind is :forbidden
    for outsider in [copy gus, signed_in("Admin"), invited("Clerk", :staff).0] {
      expect outsider.send(Server.roster.take_over(crew.id)) fails e and e.kind is :not_found
    }

    crew.bo().send(Server.roster.take_over(crew.id))
    expect gus.send(Server.roster.invitation(old_code)) fails e and e.kind is :not_found
    expect gus.send(Server.roster.join(old_code)) fails e and e.kind is :not_found
    expect gus.send(Server.roster.join(crew.code(seen_by: crew.bo()))) == crew.id
    expect facilitators_of(crew, gus) == ["Ann", "Bo"]
  })
}

test "Bo can still take over after a restart" with scenarios, test_tabs {
  play(() => {
    crew = crew_of(6)
    set_disabled("Ann", true)
    kill()
    start([])
    tab = crew.bo().open_tab("/teams/{crew.id}")
    tab.click("Become facilitator")
    tab.click("Take over")
    expect facilitators_of(crew, crew.bo()) == ["Ann", "Bo"]
  })
}

type Fate = stays | is_disabled | is_enabled_again | steps_down | leaves

// Returns whether they're still a facilitator who can sign in, if they were one before.
fn meet(crew: Crew, name: Str, fate: Fate) -> Bool {
  person = crew.person(name)
  match fate {
    :stays => {}
    :is_disabled => set_disabled(name, true)
    :is_enabled_again => for is_disabled in [true, false] { set_disabled(name, is_disabled) }
    :steps_down => person.send(Server.roster.set_role(crew.id, id_of(name), :developer))
    :leaves => person.send(leaving(crew.id))
  }

  fate is :stays | :is_enabled_again
}

test "whatever becomes of its facilitators, a team either has one or can choose one"
    with scenarios, test_tabs {
  set_time_limit(5m)
  ann_fate = each(Fate.stays, Fate.is_disabled, Fate.is_enabled_again)
  bo_fate = each(Fate.all)
  play(() => {
    crew = crew_of(3)
    crew.promote("Bo")
    round_id = round_with(crew, ["Standup"])
    (is_ann_there, is_bo_there) = (meet(crew, "Ann", ann_fate), meet(crew, "Bo", bo_fate))
    is_stuck = not is_ann_there and not is_bo_there

    tab = crew.cy().open_tab("/")
    for address in ["/teams/{crew.id}/people", "/teams/{crew.id}", "/rounds/{round_id}"] {
      tab.visit(address)
      expect tab.has_text(css("main"), "All of this team's facilitators are disabled") == is_stuck
      expect tab.is_visible("Become facilitator") == is_stuck
    }

    if is_stuck {
      tab.click("Become facilitator")
      tab.click("Take over")
    }

    expect tab.is_visible("Delete round") == is_stuck
  })
}
