import tasks
import test_tabs { css, open_blank_tab }
import server/backend
import server/saved_state
import server/scenarios { becomes_true, kill, move_clock, start, wait }
import ./answers { Line, Sheet }
import ./closing
import ./helpers/accounts { set_disabled }
import ./helpers/calendar { march, server_time, wait_until }
import ./helpers/crews { crew_of }
import ./helpers/stages {
  deadline_of, drop, first_response, keep, open_round, opening_as_seen_by, respond, results_of,
  round_due_on_friday, round_with, setting, survey_of,
}
import ./helpers/states { due_on_friday }
import ./main { play }

test "Ann gives a deadline in her time zone, and Bo sees it in his" with scenarios, test_tabs {
  play(() => {
    crew = crew_of(6)
    round_id = round_with(crew, ["Daily standup"])
    open_blank_tab(browser: "Ann").set_time_zone("Europe/Berlin")
    ann = crew.ann().open_tab("/rounds/{round_id}")
    ann.type("Deadline, if you want one", "2027-03-05T18:00")
    ann.click("Open for answers")
    expect ann.has_text(css("dialog"), "Its deadline will be Fri, Mar 5, 2027, 6:00 PM.")
    ann.click("Ask the team")
    expect deadline_of(crew.ann(), round_id)?.at == march(5, 17)

    open_blank_tab(browser: "Bo").set_time_zone("America/New_York")
    bo = crew.bo().open_tab("/")
    for address in ["/", "/teams/{crew.id}", "/rounds/{round_id}"] {
      bo.visit("{address}")
      expect bo.texts(css(".deadline")) == ["Deadline: Fri, Mar 5, 2027, 12:00 PM"]
    }

    expect not bo.is_visible("Change the deadline")
  })
}

test "a round isn't opened with a deadline that's too near or too far" with scenarios, test_tabs {
  play(() => {
    crew = crew_of(6)
    round_id = round_with(crew, ["Daily standup"])
    for ahead in [-1h, 59m, 30 * 24h + 1m, 31 * 24h] {
      expect crew.ann()
          .send(opening_as_seen_by(crew.ann(), round_id, server_time() + ahead)) fails e
        and e.kind is :invalid
    }

    tab = crew.ann().open_tab("/rounds/{round_id}")
    tab.type("Deadline, if you want one", "2027-03-01T09:59")
    tab.click("Open for answers")
    tab.click("Ask the team")
    expect tab.texts(css(".field-error")) == ["Choose a time from one hour to 30 days ahead."]
    expect tab.has_text(css("[aria-current=step]"), "Nominate")

    ahead = each(61m, 30 * 24h)
    crew.ann().send(opening_as_seen_by(crew.ann(), round_id, server_time() + ahead))
  })
}

test "a facilitator sets, moves and removes the deadline of an open round"
    with scenarios, test_tabs {
  play(() => {
    crew = crew_of(5)
    round_id = open_round(crew, ["Standup"])
    (ann, bo) =
      (crew.ann().open_tab("/rounds/{round_id}"), crew.bo().open_tab("/rounds/{round_id}"))
    expect bo.count(css(".deadline")) == 0
    ann.click("Set a deadline")
    ann.type("Deadline", "2027-04-01T10:00")
    ann.click("Save")
    expect ann.texts(css(".form-error")) == ["Choose a time from one hour to 30 days ahead."]
    ann.type("Deadline", "2027-03-05T17:00")
    ann.click("Save")
    expect becomes_true(2s, () => bo.is_visible("Deadline: Fri, Mar 5, 2027, 5:00 PM"))

    ann.click("Change the deadline")
    expect ann.value("Deadline") == "2027-03-05T17:00"
    ann.type("Deadline", "2027-03-02T08:30")
    ann.click("Save")
    expect deadline_of(crew.bo(), round_id)?.at == march(2, 8, 30)

    wait(1s)
    ann.click("Change the deadline")
    ann.click("Remove it")
    expect deadline_of(crew.bo(), round_id) is none and ann.is_visible("Set a deadline")
  })
}

test "only a facilitator changes a deadline, from what they saw, while the round is open"
    with scenarios {
  play(() => {
    crew = crew_of(5)
    round_id = round_with(crew, ["Standup"])
    expect crew.ann().send(setting(crew.ann(), round_id, march(5, 17))) fails e
      and e.kind is :invalid

    crew.ann().send(opening_as_seen_by(crew.ann(), round_id, march(5, 17)))
    expect crew.bo().send(setting(crew.bo(), round_id, each(some(march(6, 17)), none))) fails e
      and e.kind is :forbidden
    stale = setting(crew.ann(), round_id, none)
    _ = crew.ann().send(setting(crew.ann(), round_id, march(4, 17)))
    expect crew.ann().send(stale) fails e and e.kind is :invalid
    expect deadline_of(crew.bo(), round_id)?.at == march(4, 17)

    crew.ann().send(Server.closing.close(round_id))
    expect deadline_of(crew.bo(), round_id) is none
    expect crew.ann().send(setting(crew.ann(), round_id, march(5, 17))) fails e
      and e.kind is :invalid
  })
}

test "with five responses, a round closes at its deadline and not before"
    with scenarios, test_tabs {
  play(() => {
    crew = crew_of(6)
    round_id = round_due_on_friday(crew)
    respond(crew.people[..4], round_id)
    wait_until(march(5, 17) - 2s)
    respond([crew.ed()], round_id)
    tab = crew.bo().open_tab("/rounds/{round_id}")
    expect tab.is_visible("5 of 6 have responded")

    wait(4s)
    expect tab.is_visible("5 of 6 people responded. Closed on Mar 5, 2027.")
    expect tab.count(css(".deadline")) == 0
    expect results_of(crew.bo(), round_id).closed_at == march(5, 17)
  })
}

test "with four, it's overdue until Ann sets another deadline" with scenarios, test_tabs {
  play(() => {
    crew = crew_of(6)
    round_id = round_due_on_friday(crew)
    respond(crew.people[..4], round_id)
    wait_until(march(6, 12))
    respond([crew.ed()], round_id)
    wait_until(march(8, 10))
    tab = crew.ann().open_tab("/")
    for address in ["/", "/teams/{crew.id}", "/rounds/{round_id}"] {
      tab.visit("{address}")
      expect tab.texts(css(".deadline")) == ["Overdue The deadline was Fri, Mar 5, 2027, 5:00 PM"]
    }

    expect tab.is_visible("5 of 6 have responded")
    tab.click("Change the deadline")
    tab.type("Deadline", "2027-03-10T10:00")
    tab.click("Save")
    expect tab.texts(css(".deadline")) == ["Deadline: Wed, Mar 10, 2027, 10:00 AM"]
    tab.close()

    wait_until(march(10, 10) + 2s)
    shown = results_of(crew.bo(), round_id)
    expect shown.response_count == 5 and shown.closed_at == march(10, 10)
  })
}

test "a round closes at its deadline while the server is down and Ann is disabled"
    with scenarios, test_tabs {
  play(() => {
    crew = crew_of(6)
    round_id = round_due_on_friday(crew)
    respond(crew.people[..5], round_id)
    set_disabled("Ann", true)
    wait_until(march(3, 12))
    kill()
    wait_until(march(7, 12))
    start([])
    expect crew.flo().send(first_response(round_id, [keep(0)])) fails e
      and e.message.contains("isn't open for answers")
    tab = crew.bo().open_tab("/rounds/{round_id}")
    expect tab.is_visible("5 of 6 people responded. Closed on Mar 5, 2027.")
  })
}

test "late responses don't close a round, even if they race with its deadline" with scenarios {
  play(() => {
    crew = crew_of(7)
    round_id = round_due_on_friday(crew)
    respond(crew.people[..4], round_id)
    simulate(only: [], () => {
      move_clock(march(5, 17) - server_time())
      late = crew.named(["Ed", "Flo", "Gus"])
      _ = tasks.map(late, person => person.send(first_response(round_id, [keep(0)])))
      wait(3s)
      expect survey_of(crew.bo(), round_id).response_count == 7
      expect deadline_of(crew.bo(), round_id)?.has_lapsed == true
    })
  })
}

// ## Calls that get there before `closing.meet_deadline` has run
// A scene can't hold that back, so these call the mutations themselves.

fn submit_at(edit db: State, user_id: Str, now: Moment, sheet: Edit<Sheet>) {
  var tx = saved_state.fake_tx(user_id, now)
  _ = answers.submit(backend.fake_user(user_id), edit db, edit tx, "round", sheet)
}

test "a round that had five responses at its deadline is already closed to every call" {
  var db = due_on_friday(5)
  now = each(march(5, 17), march(7, 12))
  change_of_mind = Edit.of(Sheet { lines: [drop(3)] }, Sheet { lines: [keep(0)] })
  expect submit_at(edit db, "bo", now, change_of_mind) fails calls.CallError(e)
    and e.message.contains("isn't open for answers")

  var tx = saved_state.fake_tx("ann", now)
  change = Edit.of(some(march(5, 17)), each(none, some(march(9, 12))))
  expect set(backend.fake_user("ann"), edit db, edit tx, "round", change) fails calls.CallError(e)
    and e.message.contains("isn't open")

  closing.close(backend.fake_user("ann"), edit db, edit tx, "round")
  expect db.rounds.get("round")?.stage is some(:closed(totals)) and totals.at == march(5, 17)
}

test "a fifth response is in time until the very moment of the deadline" {
  var db = due_on_friday(4)
  (now, is_in_time) = each((march(5, 17) - 1ms, true), (march(5, 17), false))
  submit_at(edit db, "ed", now, Edit.of(Sheet { lines: [Line {}] }, Sheet { lines: [keep(0)] }))
  var tx = saved_state.fake_tx("", march(7, 12))
  closing.meet_deadline(edit db, edit tx, "round")
  expect (db.rounds.get("round")?.stage is some(:closed(_))) == is_in_time
}
