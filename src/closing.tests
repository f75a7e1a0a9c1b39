import tasks
import test_tabs { css }
import server/scenarios { becomes_true, kill, start, wait }
import ./helpers/crews { crew_of, leaving }
import ./helpers/forms { pick }
import ./helpers/stages { drop, first_response, keep, results_of, round_answered_by }
import ./main { play }
import ./rounds

test "a round that's closed with four responses never has results" with scenarios, test_tabs {
  play(() => {
    crew = crew_of(5)
    round_id = round_answered_by(crew, 4)
    tab = crew.ann().open_tab("/rounds/{round_id}")
    tab.click("Close the round")
    expect tab.is_visible("Close without results?")
    tab.click("Close it")
    expect tab.is_visible("This round has no results")
    expect tab.has_text(css("main"), "It closed with 4 responses.")
    expect crew.ed().send(first_response(round_id, [drop(4)])) fails e
      and e.message.contains("isn't open for answers")
    expect results_of(crew.ann(), round_id).habits.is_empty()
  })
}

test "five responses give results, which wait until a facilitator closes the round"
    with scenarios, test_tabs {
  play(() => {
    crew = crew_of(6)
    round_id = round_answered_by(crew, 5)
    (ann, bo) =
      (crew.ann().open_tab("/rounds/{round_id}"), crew.bo().open_tab("/rounds/{round_id}"))
    expect bo.is_visible("That's enough for results.") and not bo.is_visible("Close the round")
    expect crew.bo().send(Server.closing.close(round_id)) fails e and e.kind is :forbidden

    ann.click("Close the round")
    expect ann.has_text(css("dialog"), "1 person hasn't responded")
    ann.click("Close it")
    expect becomes_true(2s, () => bo.has_text(css("[aria-current=step]"), "Decide"))
    expect results_of(crew.bo(), round_id).habits.map(it => it.verdict) == [:flagged]
    expect crew.ann().send(Server.closing.close(round_id)) fails e and e.kind is :invalid
  })
}

test "the question about closing says how many haven't responded" with scenarios, test_tabs {
  play(() => {
    (count, warning) = each(
      (5, "2 people haven't responded yet. A round can't be reopened."),
      (7, "Everyone has responded. A round can't be reopened."),
    )
    crew = crew_of(7)
    tab = crew.ann().open_tab("/rounds/{round_answered_by(crew, count)}")
    tab.click("Close the round")
    expect tab.texts(css("dialog p")) == [warning]
  })
}

test "someone who is still answering when the round closes is told" with scenarios, test_tabs {
  play(() => {
    crew = crew_of(6)
    round_id = round_answered_by(crew, 5)
    tab = crew.flo().open_tab("/rounds/{round_id}")
    pick(tab, "Standup", "Keep it", 2)
    tab.set_network(:late_request(1s))
    tab.click("Send my answers")
    crew.ann().send(Server.closing.close(round_id))
    wait(5s)
    expect tab.has_text(css("body"), "This round isn't open for answers, so yours weren't saved.")
    expect results_of(crew.ann(), round_id).response_count == 5
  })
}

test "when responses race with the close, just those that were accepted are counted"
    with scenarios {
  play(() => {
    simulate(only: [], () => {
      crew = crew_of(7)
      round_id = round_answered_by(crew, 4)
      racers = crew.named(["Ed", "Ann", "Flo", "Gus"])
      replies = tasks.map(racers, person => {
        if person.name == "Ann" { return person.post_call(Server.closing.close(round_id)) }
        person.post_call(first_response(round_id, [keep(0)]))
      })

      accepted = replies.count(reply => reply.status() == 200) - 1
      shown = results_of(crew.ann(), round_id)
      expect shown.response_count == 4 + accepted
      expect shown.habits.map(it => it.tally.keep_count)
        == if accepted > 0 { [accepted] } else { [] }
    })
  })
}

test "the response of someone who has left still counts" with scenarios {
  play(() => {
    crew = crew_of(5)
    round_id = round_answered_by(crew, 5)
    crew.bo().send(leaving(crew.id))
    crew.ann().send(Server.closing.close(round_id))
    expect results_of(crew.ann(), round_id).habits[0].tally.guesses == [4, 4, 4, 4, 4]
    expect crew.bo().send(Server.rounds.one(round_id)) fails e and e.kind is :not_found
  })
}

test "a response is saved once, whatever the network does" with scenarios, test_tabs {
  play(() => {
    crew = crew_of(5)
    round_id = round_answered_by(crew, 4)
    tab = crew.ed().open_tab("/rounds/{round_id}")
    pick(tab, "Standup", "Keep it", 2)
    tab.set_network(each(:lost_request(1), :lost_reply(1), :repeat(5s)))
    tab.click("Send my answers")
    wait(45s)
    expect tab.is_visible("Your answers are in") and tab.is_visible("5 of 5 have responded")
  })
}

test "responses and results outlast a restart, and a crash while closing loses neither"
    with scenarios {
  play(() => {
    crew = crew_of(5)
    round_id = round_answered_by(crew, 5)
    kill()
    start([])
    same_call = crew.ann().with_header("idempotency-key", "closing")
    _ = simulate(() => same_call.post_call(Server.closing.close(round_id)))
    same_call.send(Server.closing.close(round_id))
    kill()
    start([])
    counted = results_of(crew.bo(), round_id).habits[0].tally
    expect counted.keep_count == 0 and counted.guesses == [4, 4, 4, 4, 4]
  })
}
