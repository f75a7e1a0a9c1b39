import tasks
import test_tabs { css }
import server/scenarios { becomes_true, wait }
import ./helpers/accounts { joined }
import ./helpers/crews { crew_of }
import ./helpers/stages { open_round, opening_as_seen_by, round_with }
import ./main { play }
import ./nominations { Habit }
import ./progress

test "a facilitator starts a round, which the team sees, and deletes it" with scenarios, test_tabs {
  play(() => {
    crew = crew_of(2)
    (ann, bo) = (crew.ann().open_tab("/teams/{crew.id}"), crew.bo().open_tab("/teams/{crew.id}"))
    expect bo.has_text(css("main"), "No round is under way.") and not bo.is_visible("Start round")
    ann.click("Start round")
    expect ann.texts(css("h1")) == ["March 2027 review"]
    expect becomes_true(2s, () => bo.is_visible("March 2027 review"))

    ann.click("Delete round")
    ann.click("Delete")
    expect ann.address() == "/teams/{crew.id}" and ann.is_visible("Start round")
  })
}

test "only a facilitator can start or delete a round, and a stranger can't see one" with scenarios {
  play(() => {
    (crew, mal) = (crew_of(2), joined("Mal"))
    expect crew.bo().send(Server.rounds.start(crew.id, "Mine")) fails e and e.kind is :forbidden
    round_id = crew.ann().send(Server.rounds.start(crew.id, "Spring"))
    expect crew.bo().send(Server.rounds.delete(round_id, Seen.of([]))) fails e
      and e.kind is :forbidden
    expect mal.send(Server.rounds.one(round_id)) fails e and e.kind is :not_found
    expect mal.send(Server.progress.list(crew.id)) fails e and e.kind is :not_found
  })
}

test "when two facilitators start a round at once, the team gets one" with scenarios {
  play(() => {
    simulate(only: [], () => {
      crew = crew_of(2)
      crew.promote("Bo")
      replies = tasks.map(
        [crew.ann(), crew.bo()],
        person => person.post_call(Server.rounds.start(crew.id, "Spring")),
      )
      expect replies.count(reply => reply.contains("already has a round under way")) == 1
      expect crew.ann().send(Server.progress.list(crew.id)).size == 1
    })
  })
}

test "a round opens once it has a habit and five people" with scenarios, test_tabs {
  play(() => {
    var crew = crew_of(4)
    round_id = round_with(crew, [])
    expect crew.ann().send(opening_as_seen_by(crew.ann(), round_id)) fails e
      and e.message == "Nominate at least one habit first."

    crew.bo().send(Server.nominations.add(round_id, Habit { title: "Standup" }))
    opening = opening_as_seen_by(crew.ann(), round_id)
    tab = crew.ann().open_tab("/rounds/{round_id}")
    expect tab.is_disabled("Open for answers") and tab.has_text(css("main"), "needs 1 more person")
    expect crew.ann().send(opening) fails e and e.message.contains("invite more people")

    _ = crew.add("Ed")
    expect crew.bo().send(opening) fails e and e.kind is :forbidden
    wait(2s)
    tab.click("Open for answers")
    expect tab.is_visible("Ask 5 people about 1 habit?")
    tab.click("Ask the team")
    expect tab.has_text(css("[aria-current=step]"), "Answer")
  })
}

test "a habit that's nominated at the last moment isn't opened unseen" with scenarios, test_tabs {
  play(() => {
    crew = crew_of(5)
    round_id = round_with(crew, ["Standup"])
    tab = crew.ann().open_tab("/rounds/{round_id}")
    tab.click("Open for answers")
    crew.bo().send(Server.nominations.add(round_id, Habit { title: "Demo" }))
    wait(2s)
    tab.click("Ask the team")
    expect tab.has_text(css("body"), "The list has just changed.")
    expect tab.texts(css(".habit")) == ["Standup", "Demo"]
  })
}

test "a round doesn't ask other people than those the facilitator agreed to"
    with scenarios, test_tabs {
  play(() => {
    var crew = crew_of(6)
    round_id = round_with(crew, ["Standup"])
    tab = crew.ann().open_tab("/rounds/{round_id}")
    tab.click("Open for answers")
    expect tab.is_visible("Ask 6 people about 1 habit?")
    (joins, leaves) = each((true, false), (false, true), (true, true))
    if joins { _ = crew.add("Mal") }
    if leaves { crew.remove("Cy") }
    wait(2s)
    tab.click("Ask the team")
    expect tab.has_text(css("[aria-current=step]"), "Nominate")
    expect tab.has_text(css("body"), "Someone has just joined or left the team.")

    tab.click("Open for answers")
    tab.click("Ask the team")
    expect tab.has_text(css("[aria-current=step]"), "Answer")
  })
}

test "a habit that's nominated at the last moment isn't deleted unseen" with scenarios, test_tabs {
  play(() => {
    crew = crew_of(2)
    round_id = round_with(crew, [])
    tab = crew.ann().open_tab("/rounds/{round_id}")
    tab.click("Delete round")
    crew.bo().send(Server.nominations.add(round_id, Habit { title: "Demo" }))
    wait(2s)
    tab.click("Delete")
    expect tab.texts(css(".habit")) == ["Demo"]
    expect tab.has_text(css("body"), "The list has just changed.")
  })
}

test "an open round can't be added to, opened again or deleted" with scenarios {
  play(() => {
    crew = crew_of(5)
    round_id = open_round(crew, ["Standup"])
    call = each(
      Server.nominations.add(round_id, Habit { title: "Demo" }),
      Server.rounds.open(round_id, Seen.of(Lineup { nominated: [], people_ids: [] })),
      Server.rounds.delete(round_id, Seen.of([])),
    )
    expect crew.ann().send(call) fails e and e.message.starts_with("It's too late for that.")
  })
}

test "a facilitator who has been removed can't open the round" with scenarios {
  play(() => {
    crew = crew_of(6)
    round_id = round_with(crew, ["Standup"])
    crew.promote("Bo")
    opening = opening_as_seen_by(crew.bo(), round_id)
    crew.remove("Bo")
    expect crew.bo().send(opening) fails e and e.kind is :not_found
  })
}
