import test_tabs { BrowserTab, css, open_blank_tab }
import server/backend
import server/members
import server/saved_state
import server/scenarios { becomes_true, checkpoint, kill, set_peer, start, wait }
import ./closing
import ./helpers/accounts { set_disabled }
import ./helpers/calendar { march, wait_until }
import ./helpers/crews { crew_of, leaving }
import ./helpers/mailbox { mailed }
import ./helpers/stages { open_round, respond, round_awaiting_two, round_with }
import ./helpers/states { put_ballot, with_round }
import ./main { play }
import ./round_mail { Letter }
import ./round_rows { Habit }
import ./state { database }

// The button, or what's in its place.
fn offered(tab: BrowserTab) -> List<Text> {
  tab.texts(css("button, .next-reminder")).filter(text => text.lower_ascii().contains("remind"))
}

test "Ann's button counts who is left, and comes back by itself after a day"
    with scenarios, test_tabs {
  play(() => {
    crew = crew_of(6)
    round_id = round_awaiting_two(crew)
    wait_until(march(1, 15))
    since = checkpoint()
    tab = crew.ann().open_tab("/rounds/{round_id}")
    tab.click("Remind 2 people")
    expect offered(tab) == ["You can send another reminder on Tue, Mar 2, 2027, 3:00 PM."]
    expect mailed(since) == ["Ed", "Flo"]

    respond([crew.ed()], round_id)
    wait_until(march(2, 14, 59) + 55s)
    expect offered(tab) == ["You can send another reminder on Tue, Mar 2, 2027, 3:00 PM."]
    wait(10s)
    tab.click("Remind 1 person")
    expect mailed(since) == ["Ed", "Flo", "Flo"]

    respond([crew.flo()], round_id)
    expect becomes_true(3s, () => offered(tab).is_empty())
    wait_until(march(4, 12))
    expect offered(tab).is_empty() and tab.is_visible("6 of 6 have responded")
  })
}

test "the time of the next reminder is in the reader's zone, after a deadline's too"
    with scenarios, test_tabs {
  play(() => {
    crew = crew_of(6)
    round_id = round_awaiting_two(crew, march(5, 17))
    open_blank_tab(browser: "Ann").set_time_zone("America/New_York")
    wait_until(march(1, 15))
    tab = crew.ann().open_tab("/rounds/{round_id}")
    tab.click("Remind 2 people")
    expect offered(tab) == ["You can send another reminder on Tue, Mar 2, 2027, 10:00 AM."]
    wait_until(march(4, 17) + 5s)
    expect offered(tab) == ["You can send another reminder on Fri, Mar 5, 2027, 12:00 PM."]
    wait_until(march(5, 17) + 5s)
    expect offered(tab) == ["Remind 2 people"] and tab.is_visible("Overdue")
  })
}

test "only a facilitator has the button, and only while the round is open"
    with scenarios, test_tabs {
  play(() => {
    crew = crew_of(6)
    round_id = open_round(crew, ["Standup"])
    (ann, bo) =
      (crew.ann().open_tab("/rounds/{round_id}"), crew.bo().open_tab("/rounds/{round_id}"))
    expect offered(bo).is_empty()
    ann.click("Remind 6 people")
    wait(3s)
    expect offered(bo).is_empty()

    crew.ann().send(Server.closing.close(round_id))
    expect becomes_true(3s, () => offered(ann).is_empty())
    ann.visit("/rounds/{round_with(crew, ["Standup"])}")
    expect offered(ann).is_empty()
  })
}

test "whoever is second to press is told when the next can be sent" with scenarios, test_tabs {
  play(() => {
    crew = crew_of(6)
    crew.promote("Bo")
    round_id = round_awaiting_two(crew)
    wait_until(march(1, 15))
    since = checkpoint()
    (ann, bo) =
      (crew.ann().open_tab("/rounds/{round_id}"), crew.bo().open_tab("/rounds/{round_id}"))
    bo.set_network(:late_request(5s))
    bo.click("Remind 2 people")
    ann.click("Remind 2 people")
    bo.set_network(:ok)
    expect becomes_true(
      8s,
      () => bo.screen().contains("Reminders went out less than 24 hours ago."),
    )
    expect offered(bo) == ["You can send another reminder on Tue, Mar 2, 2027, 3:00 PM."]
    expect mailed(since) == ["Ed", "Flo"]
  })
}

test "after an outage, only those who were asked and still haven't responded are reminded"
    with scenarios, test_tabs {
  play(() => {
    var crew = crew_of(6)
    round_id = round_awaiting_two(crew)
    wait_until(march(1, 12))
    _ = crew.add("Gus")
    wait_until(march(1, 14))
    set_peer("smtp", :down)
    since = checkpoint()
    wait_until(march(1, 15))
    tab = crew.ann().open_tab("/rounds/{round_id}")
    tab.click("Remind 2 people")
    tab.close()
    wait_until(march(1, 16))
    respond([crew.ed()], round_id)
    wait_until(march(1, 17))
    kill()
    start([])
    wait_until(march(1, 18))
    set_peer("smtp", :ok)
    wait(1h)
    expect mailed(since) == ["Flo"]
  })
}

test "the button doesn't show whether someone who has gone had responded"
    with scenarios, test_tabs {
  play(() => {
    crew = crew_of(6)
    round_id = open_round(crew, ["Standup"])
    (responder, expected) = each<(Text, List<Text>)>(("Ed", []), ("Flo", ["Ed"]))
    respond(crew.people[..4] + [crew.person(responder)], round_id)
    match each(0..3) {
      0 => crew.remove("Flo")
      1 => crew.flo().send(leaving(crew.id))
      else => set_disabled("Flo", true)
    }

    wait(5s)
    since = checkpoint()
    tab = crew.ann().open_tab("/rounds/{round_id}")
    tab.click("Remind up to 1 person")
    expect offered(tab) == ["You can send another reminder on Tue, Mar 2, 2027, 9:00 AM."]
    expect mailed(since) == expected
  })
}

test "with someone gone, the number is still exact where that tells Ann nothing"
    with scenarios, test_tabs {
  play(() => {
    crew = crew_of(6)
    round_id = open_round(crew, ["Standup"])
    (responders, expected) = each<(List<Str>, List<Text>)>(
      ([], ["Remind 5 people"]),
      (["Ann"], ["Remind 4 people"]),
      (["Bo", "Cy", "Di", "Ed", "Flo"], ["Remind 1 person"]),
      (["Ann", "Bo", "Cy", "Di", "Ed", "Flo"], []),
    )
    respond(crew.named(responders), round_id)
    crew.flo().send(leaving(crew.id))
    expect offered(crew.ann().open_tab("/rounds/{round_id}")) == expected
  })
}

// Each bit of `gone` and `responded` is one of six people, and the first is the viewer. Those who
// have gone are disabled or removed, by turns.
test "the range is just what the mail could come to, for all that the viewer knows" {
  (gone, is_viewer_asked) = (2 * each(0..32), each(true, false))
  var tx = saved_state.fake_tx("", Moment.epoch()), ids = List<Text>()
  var unanswered = with_round(:nominating)
  for i in 0..6 {
    id = members.add_account(edit tx, "person{i}", members.no_password(), database).id
    ids.push(id)
    if has_bit(gone, i) and i % 2 == 0 { continue }
    unanswered.team_members.insert(("team", id), :facilitator)
    if has_bit(gone, i) {
      members.disable(edit tx, id, members.allowed_by_app(), database)
    }
  }

  survey = Survey {
    habits: [Habit { title: "Standup" }],
    asked_ids: ids[Int(not is_viewer_asked)..],
  }

  _ = unanswered.rounds.update("round", round => { round.stage = :answering(survey) })
  viewer = access.seat(unanswered, backend.fake_user(ids[0]), "team")

  // By the count of responses, and whether one is the viewer's.
  var outcomes = Map<(Int, Bool), List<(Headcount, Int)>>()
  for responded in 0..64 {
    if has_bit(responded, 0) and not is_viewer_asked { continue }
    var db = copy unanswered
    for i, id in ids {
      if has_bit(responded, i) { put_ballot(edit db, id) }
    }

    mail_count = ids.count(user_id => {
      letter = Letter { occasion: :reminder_by_hand, round_id: "round", user_id }
      round_mail.notice_for(db, tx.members, letter, Moment.epoch()) is not none
    })

    known = (Int(db.ballots.count_under("round")), has_bit(responded, 0))
    outcomes.get_or_insert(known, [])
      .push((headcount(db, tx.members, viewer, "round", survey), mail_count))
  }

  for _, alike in outcomes {
    counts = alike.map(it => it.1)
    expect alike.all(it => it.0.least == counts.min() and it.0.most == counts.max())
  }
}

fn has_bit(bits: Int, position: Int) -> Bool { (bits >> position) % 2 == 1 }
