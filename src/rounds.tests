import tasks
import test_tabs { css }
import server/scenarios { becomes_true }
import ./account { joined }
import ./main { play }
import ./roster { crew_of }

test "a facilitator starts a round, which the team sees, and deletes it" with scenarios, test_tabs {
  play(() => {
    crew = crew_of(2)
    (ann, bo) = (crew.ann().open_tab("/teams/{crew.id}"), crew.bo().open_tab("/teams/{crew.id}"))
    expect bo.has_text(css("main"), "No round is under way.") and not bo.is_visible("Start round")
    ann.click("Start round")
    expect ann.texts(css("h1")) == ["March 2027 review"]
    expect becomes_true(2s, () => bo.is_visible("March 2027 review"))

    ann.click("Delete round")
    ann.click("Delete")
    expect ann.address() == "/teams/{crew.id}" and ann.is_visible("Start round")
  })
}

test "only a facilitator can start or delete a round, and a stranger can't see one" with scenarios {
  play(() => {
    (crew, mal) = (crew_of(2), joined("Mal"))
    expect crew.bo().send(Server.rounds.start(crew.id, "Mine")) fails e and e.kind is :forbidden
    round_id = crew.ann().send(Server.rounds.start(crew.id, "Spring"))
    expect crew.bo().send(Server.rounds.delete(round_id)) fails e and e.kind is :forbidden
    expect mal.send(Server.rounds.one(round_id)) fails e and e.kind is :not_found
    expect mal.send(Server.rounds.list(crew.id)) fails e and e.kind is :not_found
  })
}

test "when two facilitators start a round at once, the team gets one" with scenarios {
  play(() => {
    simulate(only: [], () => {
      crew = crew_of(2)
      crew.ann().send(Server.roster.set_role(crew.id, crew.id_of("Bo"), :facilitator))
      replies =
        tasks.map_index(2, i => crew.people[i].post_call(Server.rounds.start(crew.id, "Spring")))
      expect replies.count(reply => reply.contains("already has a round under way")) == 1
      expect crew.ann().send(Server.rounds.list(crew.id)).size == 1
    })
  })
}
