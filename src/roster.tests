import calls { Edit }
import tasks
import test_tabs { css, open_tab }
import server/backend
import server/members
import server/saved_state
import server/scenarios { becomes_true, wait }
import ./helpers/accounts { id_of, join_by_form, joined }
import ./helpers/crews { crew_of, leaving }
import ./main { play }
import ./state { database }
import ./teams

test "a visitor follows the link, makes an account and joins" with scenarios, test_tabs {
  play(() => {
    crew = crew_of(2)
    ann = crew.ann().open_tab("/teams/{crew.id}/people")
    ann.click("Copy link")
    expect ann.copied() == ann.value("Invitation link")
    expect ann.value("Invitation link").ends_with("/join/{crew.code()}")

    tab = open_tab("/join/{crew.code()}", browser: "abe")
    expect tab.is_visible("To accept your invitation, sign in or create an account.")
    join_by_form(tab, "Abe")
    expect tab.is_visible("You're invited to Payments")
    tab.click("Join the team")
    tab.click("People")
    expect tab.texts(css(".who .name")) == ["Ann", "Abe (you)", "Bo"]
    expect not tab.is_visible("Invitation link") and not tab.is_visible("Rename")
    expect becomes_true(2s, () => ann.is_visible("3 people"))
  })
}

test "a link that has been replaced says so" with scenarios, test_tabs {
  play(() => {
    crew = crew_of(1)
    late = joined("Bo").open_tab("/join/{crew.code()}")
    ann = crew.ann().open_tab("/teams/{crew.id}/people")
    late.set_network(:late_request(1s))
    late.click("Join the team")
    ann.click("Replace link")
    ann.click("Replace")
    expect becomes_true(5s, () => late.has_text(css("h1"), "That invitation link doesn't work."))
    expect crew.ann().send(Server.teams.one(crew.id)).size == 1
  })
}

test "a facilitator who follows their own link stays a facilitator" with scenarios {
  play(() => {
    crew = crew_of(1)
    expect crew.ann().send(Server.roster.invitation(crew.code())).is_in_team
    _ = crew.ann().send(Server.roster.join(crew.code()))
    expect crew.ann().send(Server.teams.one(crew.id)).is_facilitator
  })
}

test "a developer can't see the link, replace it or rename the team" with scenarios {
  play(() => {
    crew = crew_of(2)
    expect crew.bo().send(Server.roster.list(crew.id)).invite_code is none
    expect crew.bo().send(Server.roster.replace_link(crew.id)) fails e and e.kind is :forbidden
    expect crew.bo().send(Server.teams.rename(crew.id, Edit.of("Payments", "Mine"))) fails e
      and e.kind is :forbidden
  })
}

test "the only facilitator can leave once they've handed over" with scenarios, test_tabs {
  play(() => {
    crew = crew_of(2)
    tab = crew.ann().open_tab("/teams/{crew.id}/people")
    tab.click("Leave the team")
    tab.click("Leave")
    expect tab.has_text(css("body"), "The team needs a facilitator. Make someone else one first.")

    tab.click("Manage Bo")
    tab.click("Make a facilitator")
    tab.click("Leave the team")
    tab.click("Leave")
    expect tab.address() == "/" and tab.has_text(css("main"), "You aren't in a team yet.")
    expect crew.bo().send(Server.teams.one(crew.id)).is_facilitator
  })
}

test "the last person doesn't leave without being told that the team will be lost"
    with scenarios, test_tabs {
  play(() => {
    crew = crew_of(2)
    crew.promote("Bo")
    tab = crew.ann().open_tab("/teams/{crew.id}/people")
    tab.click("Leave the team")
    expect tab.has_text(css("dialog"), "You'll need a new invitation to come back.")
    crew.bo().send(leaving(crew.id))
    wait(2s)
    tab.click("Leave")
    expect tab.texts(css(".who .name")) == ["Ann (you)"]
    expect tab.has_text(css("body"), "Someone has just joined or left the team.")

    tab.click("Leave the team")
    expect tab.has_text(css("dialog"), "nobody will be able to reach it")
    tab.click("Leave")
    expect tab.has_text(css("main"), "You aren't in a team yet.")
  })
}

test "someone who is removed loses the team, and their link" with scenarios, test_tabs {
  play(() => {
    crew = crew_of(2)
    (old_code, bo) = (crew.code(), crew.bo().open_tab("/teams/{crew.id}/people"))
    expect not bo.is_visible("Manage Ann")
    ann = crew.ann().open_tab("/teams/{crew.id}/people")
    ann.click("Manage Bo")
    ann.click("Remove from the team")
    ann.click("Remove")
    expect ann.texts(css(".who .name")) == ["Ann (you)"]
    expect becomes_true(5s, () => bo.has_text(css("h1"), "a team that you aren't in"))
    expect crew.bo().send(Server.roster.join(old_code)) fails e and e.kind is :not_found
  })
}

test "no earlier link works again, and nor does anything else that a leaver knows" with scenarios {
  play(() => {
    crew = crew_of(3)
    var known: List<Text> = ["", crew.id, crew.code()]
    crew.bo().send(leaving(crew.id))
    known.push(crew.code())
    crew.ann().send(Server.roster.replace_link(crew.id))
    known.push(crew.code())
    crew.remove("Cy")
    for code in known {
      expect crew.bo().send(Server.roster.invitation(code)) fails e and e.kind is :not_found
      expect crew.bo().send(Server.roster.join(code)) fails e and e.kind is :not_found
    }

    expect crew.bo().send(Server.roster.join(crew.code())) == crew.id
  })
}

test "once Bo is removed, his link doesn't work even with a 1 added" with scenarios, test_tabs {
  play(() => {
    crew = crew_of(6)
    (old_code, tab) = (crew.code(), crew.bo().open_tab("/teams/{crew.id}/people"))
    crew.remove("Bo")
    for code in [old_code, "{old_code}1"] {
      tab.visit("/join/{code}")
      expect tab.has_text(css("h1"), "That invitation link doesn't work.")
      expect not tab.screen().contains("Payments")
      expect crew.bo().send(Server.roster.join(code)) fails e and e.kind is :not_found
    }

    expect not tab.received_text().contains(crew.code())
  })
}

type Occasion = leaving | removal | request | takeover

// The same change is made again and again, to the same rows at the same time. If its link came from
// those, or from a few thousand choices, some of the links would be the same.
test "someone who knows all that's saved, and the time, still can't tell what a new link will be" {
  occasion = each(Occasion.all)
  var before = State {}, tx = saved_state.fake_tx("", Moment.epoch())
  ann = backend.fake_user(members.add_account(edit tx, "ann", members.no_password(), database).id)
  bo = backend.fake_user("bo")
  before.teams.insert("team", team_rows.Team { name: "Payments", invite_code: "code" })
  before.team_members.insert(("team", ann.id), :facilitator)
  before.team_members.insert(("team", bo.id), :developer)
  if occasion is :takeover {
    members.disable(edit tx, ann.id, members.allowed_by_app(), database)
  }

  var codes = Set<Text?>()
  for _ in 0..1_000 {
    var db = copy before
    match occasion {
      :leaving => leave(bo, edit db, edit tx, "team", Seen.of(false))
      :removal => remove(ann, edit db, edit tx, "team", bo.id)
      :request => replace_link(ann, edit db, edit tx, "team")
      :takeover => take_over(bo, edit db, edit tx, "team")
    }

    codes.add(db.teams.get("team")?.invite_code)
  }

  expect codes.size == 1_000
}

test "a developer can leave, but can't give a role or remove anyone" with scenarios {
  play(() => {
    crew = crew_of(3)
    expect crew.bo().send(Server.roster.set_role(crew.id, id_of("Bo"), :facilitator)) fails e
      and e.kind is :forbidden
    expect crew.bo().send(Server.roster.remove(crew.id, id_of("Cy"))) fails e
      and e.kind is :forbidden

    bo_id = id_of("Bo")
    crew.bo().send(leaving(crew.id))
    expect crew.ann().send(Server.roster.set_role(crew.id, bo_id, :facilitator)) fails e
      and e.message == "They've left the team."
  })
}

test "removing Bo once he has left is refused, and leaves the link alone" with scenarios {
  play(() => {
    crew = crew_of(6)
    crew.bo().send(leaving(crew.id))
    code = crew.code()
    expect crew.remove("Bo") fails e and e.message == "They've left the team."
    expect crew.code() == code
  })
}

test "when both facilitators leave at once, one of them has to stay" with scenarios {
  play(() => {
    simulate(only: [], () => {
      crew = crew_of(3)
      crew.promote("Bo")
      replies = tasks.map([crew.ann(), crew.bo()], person => person.post_call(leaving(crew.id)))
      expect replies.map(reply => reply.status()).sorted() == [200, 409]
    })
  })
}
