// These follow a round through its week, and read all of its mail.
import tasks
import test_tabs { css }
import server/backend
import server/saved_state
import server/scenarios { Checkpoint, checkpoint, kill, set_peer, start, stored_rows, wait }
import ./closing
import ./helpers/accounts { id_of, joined, set_disabled }
import ./helpers/calendar { march, wait_until }
import ./helpers/crews { Crew, crew_from, crew_of }
import ./helpers/mailbox { everyone, mail_to, mailed, waiting_letters }
import ./helpers/stages {
  deadline_of, open_round, respond, results_of, round_awaiting_two, round_due_on_friday, round_with,
  setting,
}
import ./helpers/states { due_on_friday }
import ./main { play }
import ./rounds

const reminder = "is waiting for your answers"

test "only Ed and Flo are reminded, and the round closes with Ed's response"
    with scenarios, test_tabs {
  play(() => {
    crew = crew_of(6)
    since = checkpoint()
    round_id = round_due_on_friday(crew)
    expect mailed(since) == everyone
    wait_until(march(2, 12))
    respond(crew.people[..4], round_id)
    wait_until(march(4, 17) - 10s)
    expect mailed(since, reminder).is_empty()
    wait_until(march(4, 17))
    expect mailed(since, reminder) == ["Ed", "Flo"]
    expect mail_to("Ed", since)[1].body.lines() == [
      "“Spring review” in Payments is waiting for your answers. The app sent this by itself, and nobody in your team is told that it did.",
      "",
      "The deadline is Friday 5 March 2027 at 17:00 UTC.",
      "",
      "https://app.example/rounds/{round_id}",
    ]
    expect crew.ed()
      .open_tab("/rounds/{round_id}")
      .has_text(css(".privacy"), "Whoever handles your mail can see if you were reminded.")

    respond([crew.ed()], round_id)
    wait_until(march(5, 17))
    expect mailed(since, "has results") == everyone and mailed(since).size == 14
    expect results_of(crew.ann(), round_id).response_count == 5
  })
}

// All that Ann is shown and mailed about a team and its round, without their ids.
fn seen_by_ann(crew: Crew, round_id: Str, since: Checkpoint) -> List<Text> {
  addresses = ["/teams/{crew.id}", "/teams/{crew.id}/people", "/rounds/{round_id}"]
  tab = crew.ann().open_tab("/")
  var seen = tab.texts(css("[href='/teams/{crew.id}']"))
  for address in addresses {
    tab.visit("{address}")
    seen.push(tab.screen())
  }

  tab.close()
  seen.extend(mail_to("Ann", since).map(sent => sent.body).filter(body => body.contains(round_id)))
  seen.map(text => text.replace(crew.id, "").replace(crew.code(), "").replace(round_id, ""))
}

// The same people are in two teams. Di answers late in one, and Ed in the other.
test "Ann's pages and mail are the same whether it's Di or Ed who is reminded"
    with scenarios, test_tabs {
  play(() => {
    crew = crew_of(6)
    twin = crew_from(crew.people)
    since = checkpoint()
    (round_id, twin_round_id) = (round_due_on_friday(crew), round_due_on_friday(twin))
    (di, ed) = (crew.di(), crew.ed())
    for (day, hour) in [(2, 12), (4, 17), (4, 20), (5, 17)] {
      wait_until(march(day, hour) + 5s)
      if day == 2 {
        respond(crew.people[..3] + [ed], round_id)
        respond(crew.people[..3] + [di], twin_round_id)
      } else if hour == 20 {
        respond([di], round_id)
        respond([ed], twin_round_id)
      }

      seen = seen_by_ann(crew, round_id, since)
      expect seen.size == (if day == 5 { 6 } else { 5 })
      expect seen == seen_by_ann(twin, twin_round_id, since)
    }

    expect mailed(since, reminder) == ["Di", "Ed", "Flo", "Flo"]
  })
}

test "an overdue round's new deadline has reminders of its own" with scenarios {
  play(() => {
    crew = crew_of(6)
    round_id = round_due_on_friday(crew)
    respond(crew.people[..4], round_id)
    wait_until(march(5, 16))
    since = checkpoint()
    wait_until(march(6, 12))
    respond([crew.ed()], round_id)
    expect mailed(since) == ["Ann"]
    wait_until(march(8, 10))
    _ = crew.ann().send(setting(crew.ann(), round_id, march(10, 10)))
    wait_until(march(9, 10) - 10s)
    expect mailed(since) == ["Ann"]
    wait_until(march(9, 10))
    expect mailed(since, reminder) == ["Flo"]
  })
}

test "nobody is reminded again within a day, and a deadline that's removed does nothing"
    with scenarios {
  play(() => {
    crew = crew_of(6)
    since = checkpoint()
    round_id = round_due_on_friday(crew)
    wait_until(march(4, 17))
    expect mailed(since, reminder) == everyone
    wait_until(march(4, 18))
    if each(false, true) { _ = crew.ann().send(setting(crew.ann(), round_id, none)) }
    _ = crew.ann().send(setting(crew.ann(), round_id, march(5, 20)))
    wait_until(march(4, 20) + 5s)
    wait_until(march(5, 9))
    respond(crew.people[..5], round_id)
    _ = crew.ann().send(setting(crew.ann(), round_id, none))
    wait_until(march(6, 12))
    expect mailed(since, reminder) == everyone and mailed(since).size == 12
    shown = crew.bo().send(Server.rounds.one(round_id))
    expect shown.stage is :answering(_) and shown.deadline is none
  })
}

test "a deadline that's moved on by exactly a day has reminders, and by a minute less hasn't"
    with scenarios {
  play(() => {
    crew = crew_of(6)
    round_id = round_due_on_friday(crew)
    wait_until(march(4, 17) + 1m)
    since = checkpoint()
    (deadline, expected) =
      each<(Moment, List<Text>)>((march(6, 17), everyone), (march(6, 16, 59), []))
    _ = crew.ann().send(setting(crew.ann(), round_id, deadline))
    wait_until(march(5, 16, 59))
    wait(2m)
    expect mailed(since) == expected
  })
}

test "a deadline that's set with a day or less to go has no reminders" with scenarios {
  play(() => {
    crew = crew_of(6)
    wait_until(march(1, 10))
    since = checkpoint()
    (deadline, expected) =
      each<(Moment, List<Text>)>((march(2, 10), []), (march(2, 10, 1), everyone))
    _ = open_round(crew, ["Standup"], deadline)
    wait(5m)
    expect mailed(since, reminder) == expected
  })
}

test "nobody is reminded of a deadline that passed while the server was down" with scenarios {
  play(() => {
    crew = crew_of(6)
    round_id = round_due_on_friday(crew)
    (count, expected) = each<(Int, List<Text>)>((5, everyone[1..]), (4, ["Ann"]))
    respond(crew.people[..count], round_id)
    if count == 5 { set_disabled("Ann", true) }
    wait_until(march(3, 12))
    kill()
    wait_until(march(7, 12))
    since = checkpoint()
    start([])
    expect mailed(since) == expected and mailed(since, reminder).is_empty()
  })
}

test "reminders that the server was down for go out late, and the next day counts from then"
    with scenarios {
  play(() => {
    crew = crew_of(6)
    round_id = round_due_on_friday(crew)
    wait_until(march(3, 12))
    kill()
    wait_until(march(5, 10))
    since = checkpoint()
    start([])
    expect mailed(since, reminder) == everyone
    _ = crew.ann().send(setting(crew.ann(), round_id, march(6, 17)))
    wait_until(march(5, 17))
    expect mailed(since) == everyone
  })
}

test "after an outage, mail follows who has responded, left and joined" with scenarios {
  play(() => {
    var crew = crew_of(6)
    gus = joined("Gus")  // His code needs mail too.
    set_peer("smtp", :down)
    since = checkpoint()
    round_id = round_due_on_friday(crew)
    respond([crew.bo()], round_id)
    crew.remove("Flo")
    crew.admit(gus)
    kill()
    start([])
    wait(5h)
    set_peer("smtp", :ok)
    wait(1h)
    awaited: List<Text> = ["Ann", "Cy", "Di", "Ed"]
    expect mailed(since, "is open for answers") == awaited
    wait_until(march(4, 17))
    expect mailed(since, reminder) == awaited

    respond(crew.named(["Ann", "Cy", "Di", "Ed"]), round_id)
    wait_until(march(5, 17))
    expect mailed(since, "has results") == everyone[..5] + ["Gus"]
    expect mail_to("Flo", since).is_empty()
  })
}

test "reminders that can't be sent don't pile up, and leave no trace once the round closes"
    with scenarios {
  play(() => {
    crew = crew_of(6)
    round_id = round_due_on_friday(crew)
    respond(crew.people[..4], round_id)
    ed_id = id_of("Ed")
    wait(5s)
    set_peer("smtp", each(:down, :status(550)))
    since = checkpoint()
    wait_until(march(4, 17) + 1m)
    _ = crew.ann().send(setting(crew.ann(), round_id, march(7, 17)))
    wait_until(march(6, 17))
    wait(1h)
    expect waiting_letters() == 2

    crew.ann().send(Server.closing.close(round_id))
    expect waiting_letters() == 0 and stored_rows("reminders").is_empty()
    expect not since.was_logged("ed@example.com") and not since.was_logged(ed_id)
    expect not stored_rows()
      .any(row => [round_id, ed_id].all(id => (row.key + row.value).contains(id)))
  })
}

// ## Reminders by hand

fn remind(crew: Crew, round_id: Str) { crew.ann().send(Server.reminders.send_now(round_id)) }

test "Ann reminds Ed and Flo, and can't again for a day, even after a restart" with scenarios {
  play(() => {
    crew = crew_of(6)
    round_id = round_awaiting_two(crew)
    wait_until(march(1, 15))
    since = checkpoint()
    remind(crew, round_id)
    expect mailed(since) == ["Ed", "Flo"]
    expect mail_to("Ed", since)[0].body.lines() == [
      "“Spring review” in Payments is waiting for your answers. A facilitator asked for this reminder, and nobody in your team is told who gets it.",
      "",
      "https://app.example/rounds/{round_id}",
    ]

    respond([crew.ed()], round_id)
    kill()
    start([])
    wait_until(march(2, 14, 59))
    expect remind(crew, round_id) fails e
      and e.message.ends_with("The next can be sent on Tuesday 2 March 2027 at 15:00 UTC.")
    wait_until(march(2, 15) + 1s)
    remind(crew, round_id)
    expect mailed(since) == ["Ed", "Flo", "Flo"]
  })
}

test "a reminder by hand gives the deadline, and stands in for its reminders within a day"
    with scenarios {
  play(() => {
    crew = crew_of(6)
    round_id = round_awaiting_two(crew, march(5, 17))
    wait_until(march(4, 10))
    since = checkpoint()
    remind(crew, round_id)
    expect mailed(since) == ["Ed", "Flo"]
    expect mail_to("Ed", since)[0].body
      .contains("The deadline is Friday 5 March 2027 at 17:00 UTC.")
    wait_until(march(4, 17))
    expect mailed(since) == ["Ed", "Flo"]

    // The skipped ones don't count.
    wait_until(march(5, 10) + 1s)
    remind(crew, round_id)
    expect deadline_of(crew.bo(), round_id)?.at == march(5, 17)
  })
}

test "the deadline's reminders follow one by hand after a day, and hold back the next"
    with scenarios {
  play(() => {
    crew = crew_of(6)
    round_id = round_awaiting_two(crew, march(5, 17))
    wait_until(march(3, 16))
    since = checkpoint()
    remind(crew, round_id)
    expect mailed(since) == ["Ed", "Flo"]
    wait_until(march(4, 17))
    expect mailed(since) == ["Ed", "Ed", "Flo", "Flo"]
    expect mail_to("Ed", since)[1].body.contains("The app sent this by itself")
    wait_until(march(5, 10))
    expect remind(crew, round_id) fails e and e.message.contains("Friday 5 March 2027 at 17:00")
  })
}

test "an overdue round's reminder has no deadline, and leaves it overdue" with scenarios {
  play(() => {
    crew = crew_of(6)
    round_id = round_awaiting_two(crew, march(5, 17))
    wait_until(march(4, 17) + 1m)
    wait_until(march(5, 17) + 1m)
    wait_until(march(6, 10))
    since = checkpoint()
    remind(crew, round_id)
    expect mailed(since) == ["Ed", "Flo"] and not mail_to("Ed", since)[0].body.contains("deadline")
    expect deadline_of(crew.bo(), round_id) is some(due)
      and due.has_lapsed
      and due.at == march(5, 17)
  })
}

test "only a facilitator sends a reminder, and only while the round is open" with scenarios {
  play(() => {
    crew = crew_of(6)
    since = checkpoint()
    round_id = open_round(crew, ["Standup"])
    expect crew.bo().send(Server.reminders.send_now(round_id)) fails e and e.kind is :forbidden
    expect joined("Gus").send(Server.reminders.send_now(round_id)) fails e and e.kind is :not_found
    crew.ann().send(Server.closing.close(round_id))
    for id in [round_id, round_with(crew, ["Standup"])] {
      expect remind(crew, id) fails e and e.message.contains("isn't open")
    }

    expect mailed(since, reminder).is_empty()
  })
}

test "if two facilitators send a reminder at once, Ed and Flo get one mail each" with scenarios {
  play(() => {
    crew = crew_of(6)
    crew.promote("Bo")
    round_id = round_awaiting_two(crew)
    wait_until(march(1, 15))
    since = checkpoint()
    simulate(only: [], () => {
      replies = tasks.map(
        [crew.ann(), crew.bo()],
        person => person.post_call(Server.reminders.send_now(round_id)),
      )
      expect replies.count(sent => sent.status() == 200) == 1
      expect replies.count(sent => sent.body.contains("Tuesday 2 March 2027 at 15:00")) == 1
      expect mailed(since) == ["Ed", "Flo"]
    })
  })
}

test "either kind of waiting reminder replaces the other, and closing drops it" with scenarios {
  play(() => {
    crew = crew_of(6)
    round_id = round_awaiting_two(crew, march(5, 17))
    set_peer("smtp", :down)
    remind(crew, round_id)
    wait_until(march(4, 17))
    wait(1h)
    expect waiting_letters() == 2
    _ = crew.ann().send(setting(crew.ann(), round_id, none))
    wait_until(march(6, 10))
    remind(crew, round_id)
    wait(1h)
    expect waiting_letters() == 2
    crew.ann().send(Server.closing.close(round_id))
    expect waiting_letters() == 0 and stored_rows("reminders").is_empty()
  })
}

// A scene can't hold back `closing.meet_deadline`, or make a call at an exact moment.
fn remind_at(edit db: State, now: Moment) {
  var tx = saved_state.fake_tx("ann", now)
  send_now(backend.fake_user("ann"), edit db, edit tx, "round")
}

test "no reminder is sent once a deadline has closed the round, even before that's saved" {
  var db = due_on_friday(5)
  expect remind_at(edit db, march(5, 17)) fails calls.CallError(e)
    and e.message.contains("isn't open")
  remind_at(edit db, march(5, 17) - 1ms)
}

// Like a round from before there were deadlines, this one starts with no row for its reminders.
test "the next reminder can be sent after exactly 24 hours" {
  var db = due_on_friday(4)
  remind_at(edit db, march(1, 15))
  expect remind_at(edit db, march(2, 15) - 1ms) fails calls.CallError(_)
  remind_at(edit db, march(2, 15))
}
