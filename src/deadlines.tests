import test_tabs { css, open_blank_tab }
import time
import server/scenarios { TestClient, becomes_true, checkpoint, wait }
import ./closing
import ./main { play }
import ./nominations { round_with }
import ./roster { crew_of }
import ./rounds { open_round, opening_as_seen_by }

// A time in UTC. A scene starts on Monday 1 March, just after 09:00.
pub fn march(day: Int, hour: Int, minute: Int = 0) -> Moment {
  date = time.Date.of(2027, 3, day) else panic("that isn't a day")
  date.start_of_day() + 1h * hour + 1m * minute
}

pub fn server_time() -> Moment { Moment.from_ms(checkpoint().at) }

pub fn deadline_of(viewer: TestClient, round_id: Str) -> Deadline? {
  viewer.send(Server.rounds.one(round_id)).deadline
}

// The call that changes the deadline from what this person sees now.
pub fn setting(viewer: TestClient, round_id: Str, to: Moment?) -> calls.ExportCall<Moment?> {
  Server.deadlines.set(round_id, Edit.of(deadline_of(viewer, round_id)?.at, to))
}

test "Ann gives a deadline in her time zone, and Bo sees it in his" with scenarios, test_tabs {
  play(() => {
    crew = crew_of(6)
    round_id = round_with(crew, ["Daily standup"])
    open_blank_tab(browser: "Ann").set_time_zone("Europe/Berlin")
    ann = crew.ann().open_tab("/rounds/{round_id}")
    ann.type("Deadline, if you want one", "2027-03-05T18:00")
    ann.click("Open for answers")
    expect ann.has_text(css("dialog"), "Its deadline will be Fri, Mar 5, 2027, 6:00 PM.")
    ann.click("Ask the team")
    expect deadline_of(crew.ann(), round_id)?.at == march(5, 17)

    open_blank_tab(browser: "Bo").set_time_zone("America/New_York")
    bo = crew.bo().open_tab("/")
    for address in ["/", "/teams/{crew.id}", "/rounds/{round_id}"] {
      bo.visit("{address}")
      expect bo.texts(css(".deadline")) == ["Deadline: Fri, Mar 5, 2027, 12:00 PM"]
    }

    expect not bo.is_visible("Change the deadline")
  })
}

test "a round isn't opened with a deadline that's too near or too far" with scenarios, test_tabs {
  play(() => {
    crew = crew_of(6)
    round_id = round_with(crew, ["Daily standup"])
    for ahead in [-1h, 59m, 30 * 24h + 1m, 31 * 24h] {
      expect crew.ann()
          .send(opening_as_seen_by(crew.ann(), round_id, server_time() + ahead)) fails e
        and e.kind is :invalid
    }

    tab = crew.ann().open_tab("/rounds/{round_id}")
    tab.type("Deadline, if you want one", "2027-03-01T09:59")
    tab.click("Open for answers")
    tab.click("Ask the team")
    expect tab.texts(css(".field-error")) == ["Choose a time from one hour to 30 days ahead."]
    expect tab.has_text(css("[aria-current=step]"), "Nominate")

    ahead = each(61m, 30 * 24h)
    crew.ann().send(opening_as_seen_by(crew.ann(), round_id, server_time() + ahead))
  })
}

test "a facilitator sets, moves and removes the deadline of an open round"
    with scenarios, test_tabs {
  play(() => {
    crew = crew_of(5)
    round_id = open_round(crew, ["Standup"])
    (ann, bo) =
      (crew.ann().open_tab("/rounds/{round_id}"), crew.bo().open_tab("/rounds/{round_id}"))
    expect bo.count(css(".deadline")) == 0
    ann.click("Set a deadline")
    ann.type("Deadline", "2027-04-01T10:00")
    ann.click("Save")
    expect ann.texts(css(".form-error")) == ["Choose a time from one hour to 30 days ahead."]
    ann.type("Deadline", "2027-03-05T17:00")
    ann.click("Save")
    expect becomes_true(2s, () => bo.is_visible("Deadline: Fri, Mar 5, 2027, 5:00 PM"))

    ann.click("Change the deadline")
    expect ann.value("Deadline") == "2027-03-05T17:00"
    ann.type("Deadline", "2027-03-02T08:30")
    ann.click("Save")
    expect deadline_of(crew.bo(), round_id)?.at == march(2, 8, 30)

    wait(1s)
    ann.click("Change the deadline")
    ann.click("Remove it")
    expect deadline_of(crew.bo(), round_id) is none and ann.is_visible("Set a deadline")
  })
}

test "only a facilitator changes a deadline, from what they saw, while the round is open"
    with scenarios {
  play(() => {
    crew = crew_of(5)
    round_id = round_with(crew, ["Standup"])
    expect crew.ann().send(setting(crew.ann(), round_id, march(5, 17))) fails e
      and e.kind is :invalid

    crew.ann().send(opening_as_seen_by(crew.ann(), round_id, march(5, 17)))
    expect crew.bo().send(setting(crew.bo(), round_id, each(some(march(6, 17)), none))) fails e
      and e.kind is :forbidden
    stale = setting(crew.ann(), round_id, none)
    _ = crew.ann().send(setting(crew.ann(), round_id, march(4, 17)))
    expect crew.ann().send(stale) fails e and e.kind is :invalid
    expect deadline_of(crew.bo(), round_id)?.at == march(4, 17)

    crew.ann().send(Server.closing.close(round_id))
    expect deadline_of(crew.bo(), round_id) is none
    expect crew.ann().send(setting(crew.ann(), round_id, march(5, 17))) fails e
      and e.kind is :invalid
  })
}
