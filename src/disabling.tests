// Someone who is disabled can make another account, so the links that they know stop working.
import tasks
import test_tabs { css }
import server/scenarios { TestClient, becomes_true, kill, start, wait }
import ./helpers/accounts { id_of, invited, joined, set_disabled, signed_in }
import ./helpers/crews { crew_from, crew_of }
import ./main { play }
import ./people
import ./roster
import ./teams

fn expect_refused(person: TestClient, code: Str) {
  refusal = "That invitation link doesn't work. Ask your facilitator for a new one."
  expect person.send(Server.roster.invitation(code)) fails e and e.message == refusal
  expect person.send(Server.roster.join(code)) fails e and e.message == refusal
}

fn code_in(link: Str) -> Text { link.cut_last('/').1 else panic("it's a link") }

test "disabling Flo replaces the links of her two teams for good, and not a third team's"
    with scenarios, test_tabs {
  play(() => {
    (crew, gus) = (crew_of(6), joined("Gus"))
    (second, third) =
      (crew_from([crew.bo(), crew.flo()], "Search"), crew_from([crew.bo()], "Billing"))
    (known, other) = ([crew.code(), second.code()], third.code())
    tab = crew.ann().open_tab("/teams/{crew.id}/people")

    set_disabled("Flo", true)
    for code in known { expect_refused(gus, code) }
    expect becomes_true(2s, () => tab.value("Invitation link").ends_with("/join/{crew.code()}"))
    expect tab.texts(css(".roster li:last-child")) == ["F Flo flo@example.com Disabled"]
    shown = code_in(tab.value("Invitation link"))

    kill()
    start([])
    for code in known { expect_refused(gus, code) }
    set_disabled("Flo", false)
    for code in known { expect_refused(gus, code) }
    expect gus.send(Server.roster.join(other)) == third.id
    expect gus.send(Server.roster.join(shown)) == crew.id
  })
}

test "disabling Flo a second time replaces the link again" with scenarios, test_tabs {
  play(() => {
    (crew, gus) = (crew_of(6), joined("Gus"))
    set_disabled("Flo", true)
    tab = crew.ann().open_tab("/teams/{crew.id}/people")
    tab.click("Copy link")
    copied = tab.copied() else panic("nothing was copied")
    expect gus.send(Server.roster.invitation(code_in(copied))).team_name == "Payments"

    set_disabled("Flo", true)
    expect_refused(gus, code_in(copied))
    expect becomes_true(2s, () => tab.value("Invitation link") != copied)
    expect gus.send(Server.roster.join(code_in(tab.value("Invitation link")))) == crew.id
  })
}

test "the link stops working even if Ann was the only facilitator" with scenarios, test_tabs {
  play(() => {
    crew = crew_of(6)
    (gus, old_code) = (joined("Gus"), crew.code())
    set_disabled("Ann", true)
    tab = gus.open_tab("/join/{old_code}")
    expect tab.has_text(css("h1"), "That invitation link doesn't work.")
    expect not tab.screen().contains("Payments")

    crew.bo().send(Server.roster.take_over(crew.id))
    tab.visit("/join/{crew.code(seen_by: crew.bo())}")
    tab.click("Join the team")
    expect tab.address() == "/teams/{crew.id}"
  })
}

// A query finds out who is calling before it has read all of the request.
test "a facilitator who is disabled during a slow request isn't sent a link that works"
    with scenarios {
  play(() => {
    (crew, gus) = (crew_of(2), joined("Gus"))
    crew.promote("Bo")
    codes = tasks.map_index(2, i => {
      if i == 0 {
        return crew.bo().with_slow_body(2s).send(Server.roster.list(crew.id)).invite_code
      }

      wait(100ms)
      set_disabled("Bo", true)
      none
    })

    if codes[0] is some(code) { expect_refused(gus, code) }
  })
}

test "a disabling that's refused, or an enabling, leaves the link alone" with scenarios {
  play(() => {
    (crew, (clerk, _), admin) = (crew_of(2), invited("Clerk", :staff), signed_in("Admin"))
    code = crew.code()
    _ = admin.send(Server.roster.join(code))
    expect clerk.send(Server.people.set_disabled(id_of("Admin"), true)) fails e
      and e.kind is :forbidden
    expect crew.bo().send(Server.people.set_disabled(id_of("Ann"), true)) fails e
      and e.kind is :forbidden
    set_disabled("Bo", false)
    expect crew.code() == code
  })
}

test "whoever disables Bo is sent nothing of his team" with scenarios, test_tabs {
  play(() => {
    (crew, (clerk, _)) = (crew_of(2), invited("Clerk", :staff))
    (old_code, tab) = (crew.code(), clerk.open_tab("/people"))
    tab.click("Disable bo@example.com")
    expect tab.is_visible("Enable bo@example.com") and crew.code() != old_code
    for secret in ["Payments", crew.id, old_code, crew.code()] {
      expect not tab.received_text().contains(secret)
    }
  })
}

test "if Bo joins just as he's disabled, he's either kept out or his link is replaced"
    with scenarios {
  play(() => {
    simulate(only: [], () => {
      (crew, bo, admin) = (crew_of(1), joined("Bo"), signed_in("Admin"))
      (code, bo_id) = (crew.code(), id_of("Bo"))
      statuses = tasks.map_index(2, i => match i {
        0 => bo.post_call(Server.roster.join(code)).status()
        else => admin.post_call(Server.people.set_disabled(bo_id, true)).status()
      })

      is_in_team = crew.ann().send(Server.teams.one(crew.id)).size == 2
      expect statuses[1] == 200 and (statuses[0] == 200) == is_in_team
      expect (crew.code() != code) == is_in_team
    })
  })
}
