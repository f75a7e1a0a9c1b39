import calls
import test_tabs { css, open_tab }
import server/scenarios { checkpoint, kill, listen_at, set_peer, start, wait, write }
import ./closing
import ./helpers/accounts { set_disabled, sign_in_by_form }
import ./helpers/calendar { march, wait_until }
import ./helpers/crews { crew_of }
import ./helpers/mailbox { everyone, mail_to, mailed, waiting_letters }
import ./helpers/stages { open_round, respond, results_of, round_due_on_friday, setting }
import ./main { play }
import ./teams

test "each person who is asked gets one mail, whose link leads to the round"
    with scenarios, test_tabs {
  play(() => {
    crew = crew_of(6)
    since = checkpoint()
    round_id = round_due_on_friday(crew)
    expect mailed(since) == everyone
    sent = mail_to("Bo", since)[0]
    expect sent.header("subject") == "“Spring review” in Payments is open for answers"
    expect sent.header("to") == "bo@example.com"
    expect sent.body.lines() == [
      "“Spring review” in Payments is open for answers. Please say, in private, which habits you'd keep.",
      "",
      "The deadline is Friday 5 March 2027 at 17:00 UTC.",
      "",
      "https://app.example/rounds/{round_id}",
    ]

    tab = open_tab("/rounds/{round_id}", browser: "phone")
    sign_in_by_form(tab, "Bo", "a-password")
    expect tab.texts(css("h1")) == ["Spring review"] and tab.is_visible("Send my answers")
  })
}

test "the whole team is mailed when Ann closes a round, but only if it has results" with scenarios {
  play(() => {
    var crew = crew_of(6)
    round_id = round_due_on_friday(crew)
    count = each(4, 5)
    respond(crew.people[..count], round_id)
    _ = crew.add("Gus")
    since = checkpoint()
    crew.ann().send(Server.closing.close(round_id))
    expect mailed(since, "has results") == if count == 5 { everyone + ["Gus"] } else { [] }
    if count == 5 {
      expect mail_to("Gus", since)[0].body.lines() == [
        "“Spring review” in Payments has results. The round has closed, and the whole team can see what it found.",
        "",
        "https://app.example/rounds/{round_id}",
      ]
    }
  })
}

test "just the facilitators are mailed when a deadline lapses, and only once" with scenarios {
  play(() => {
    crew = crew_of(6)
    crew.promote("Flo")
    round_id = round_due_on_friday(crew)
    respond(crew.people[..4], round_id)
    wait_until(march(5, 16))
    since = checkpoint()
    wait_until(march(5, 17))
    expect mailed(since, "missed a deadline") == ["Ann", "Flo"]
    expect not mail_to("Ann", since)[0].body.contains("UTC")
    respond([crew.ed(), crew.flo()], round_id)
    wait_until(march(7, 12))
    expect mailed(since) == ["Ann", "Flo"]
  })
}

test "failed mail is sent days later and after a restart, to those who should still get it"
    with scenarios {
  play(() => {
    crew = crew_of(6)
    set_peer("smtp", :down)
    since = checkpoint()
    round_id = round_due_on_friday(crew)
    respond([crew.bo()], round_id)
    crew.remove("Flo")
    set_disabled("Ed", true)
    _ = crew.ann().send(setting(crew.ann(), round_id, march(21, 8, 5)))
    kill()
    start([])
    wait(5 * 24h)
    set_peer("smtp", :ok)
    wait(1h)
    expect mailed(since) == ["Ann", "Cy", "Di"]
    expect mail_to("Cy", since)[0].body.contains("Sunday 21 March 2027 at 08:05 UTC")
  })
}

test "a request to answer isn't sent or kept once the round has closed" with scenarios {
  play(() => {
    crew = crew_of(6)
    set_peer("smtp", :down)
    since = checkpoint()
    round_id = open_round(crew, ["Standup"])
    respond(crew.people[..4], round_id)
    wait(1h)
    expect waiting_letters() == 2
    crew.ann().send(Server.closing.close(round_id))
    expect waiting_letters() == 0
    set_peer("smtp", :ok)
    wait(1h)
    expect mailed(since).is_empty()
  })
}

test "if Ann closes an overdue round during an outage, only the mail about its deadline is left"
    with scenarios {
  play(() => {
    crew = crew_of(6)
    round_id = round_due_on_friday(crew)
    respond(crew.people[..4], round_id)
    wait_until(march(4, 12))
    set_peer("smtp", :down)
    since = checkpoint()
    wait_until(march(4, 17) + 1m)
    wait_until(march(5, 17) + 1m)
    wait_until(march(6, 12))
    expect waiting_letters() == 3  // Two of them are reminders.

    crew.ann().send(Server.closing.close(round_id))
    set_peer("smtp", :ok)
    wait(2h)
    expect mailed(since, "missed a deadline") == ["Ann"] and since.outgoing_calls("MAIL").size == 1
  })
}

// A release may start with letters that an earlier one left waiting.
test "letters are saved, and found to be withdrawn, by the same words as ever" {
  expect Occasion.all.map(it => json.encode(it))
    == [`"opened"`, `"reminder"`, `"reminder_by_hand"`, `"lapsed"`, `"results"`]
  expect Occasion.all.map(it => it.mailing.of_round("id"))
    == ["id/opened", "id/reminder", "id/reminder", "id/lapsed", "id/results"]
}

test "a team's name can't stop its mail, or add a header to it" with scenarios {
  play(() => {
    crew = crew_of(5)
    name = "Zoë\r\nBcc: x@example.net\t\u{7f}"
    _ = crew.ann().send(Server.teams.rename(crew.id, calls.Edit.of("Payments", name)))
    since = checkpoint()
    _ = open_round(crew, ["Standup"])
    expect mailed(since, "in Zoë  Bcc: x@example.net") == everyone[..5]
    expect since.outgoing_calls("MAIL").size == 5
  })
}

test "a round runs to its results on a server that can't send mail at all" with scenarios {
  play(() => {
    crew = crew_of(5)
    start(["SMTP="])
    round_id = round_due_on_friday(crew)
    respond(crew.people, round_id)
    wait_until(march(5, 17) + 2s)
    expect results_of(crew.bo(), round_id).response_count == 5
  })
}

test "a crash at the deadline loses neither the results nor anyone's mail about them"
    with scenarios {
  set_time_limit(5m)
  play(() => {
    crew = crew_of(5)
    round_id = round_due_on_friday(crew)
    respond(crew.people, round_id)
    wait_until(march(5, 17) - 1s)
    since = checkpoint()
    simulate(() => wait(3s))
    start([])
    wait(1h, jumps: 10)
    shown = results_of(crew.bo(), round_id)
    expect shown.closed_at == march(5, 17) and shown.response_count == 5

    // A mail may arrive twice, if the crash comes just as the relay takes it.
    expect Set.of(mailed(since, "has results")) == Set.of(everyone[..5])
  })
}

// The scene plays the relay by hand, so that Ed can respond while his mail is on its way.
test "a request to answer is called off if I respond while a slow relay is taking it"
    with scenarios {
  play(() => {
    crew = crew_of(5)
    start(["SMTP="])
    round_id = open_round(crew, ["Standup"])
    respond(crew.people[..4], round_id)
    listen_at("relay", 2525)
    start(["SMTP=127.0.0.1:2525"])
    wait(1s)
    said = ["220 relay", "250 relay", "250 ok", "250 ok"].map(line => relay_says(line))
    expect said[2].contains("<ed@example.com>") and said[3] == "DATA\r\n"

    has_responded = each(false, true)
    if has_responded { respond([crew.ed()], round_id) }
    expect relay_says("354 go on").ends_with("\r\n.\r\n") == not has_responded
  })
}

// Returns what the server says next.
fn relay_says(line: Str) -> Text { write("relay", "{line}\r\n", 1s).map(it => it.body).join("") }
