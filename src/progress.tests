import test_tabs { css }
import server/scenarios { wait }
import ./closing
import ./helpers/crews { crew_from, crew_of }
import ./helpers/stages { closed_round, decide, mixed_habits, round_answered_by, round_with }
import ./main { play }

test "a team's page has the round under way, and then the earlier ones" with scenarios, test_tabs {
  play(() => {
    crew = crew_of(7)
    decide(crew, closed_round(crew, mixed_habits), [:kept])
    wait(48h)
    crew.ann().send(Server.closing.close(round_answered_by(crew, 4)))
    _ = round_with(crew, ["Standup", "Demo"])

    tab = crew.bo().open_tab("/teams/{crew.id}")
    expect tab.is_visible("2 habits nominated so far") and tab.is_visible("Nominate habits")
    expect tab.texts(css(".earlier li")) == [
      "Spring review Closed on Mar 3, 2027, with too few responses No results",
      "Spring review Closed on Mar 1, 2027 · 1 of 6 decided 1 kept out of politeness, 1 more may be",
    ]
  })
}

test "the first screen says whether a round is waiting for me" with scenarios, test_tabs {
  play(() => {
    var crew = crew_of(5)
    round_id = round_answered_by(crew, 2)
    for done in [crew.bo(), crew.add("Flo")] {
      expect done.open_tab("/").texts(css(".badge")) == ["Waiting for results"]
    }

    tab = crew.cy().open_tab("/")
    expect tab.texts(css(".badge")) == ["Waiting for your answers"]
    tab.click("Payments")
    expect tab.is_visible("2 of 5 have responded")
    tab.click("Answer now")
    expect tab.address() == "/rounds/{round_id}"
  })
}

test "one team's counts leave out another's" with scenarios, test_tabs {
  play(() => {
    crew = crew_of(6)
    other = crew_from(crew.people[..5], "Search")
    (round_id, _) = (round_answered_by(crew, 2), round_answered_by(other, 3))

    tab = crew.bo().open_tab("/")
    expect tab.texts(css(".team-card small")) == ["6 people", "5 people"]
    tab.click("Payments")
    expect tab.is_visible("2 of 6 have responded")
    tab.visit("/rounds/{round_id}")
    expect tab.is_visible("2 of 6 have responded")
  })
}

test "on a phone, a long badge leaves room for its round's title" with scenarios, test_tabs {
  play(() => {
    crew = crew_of(7)
    _ = closed_round(crew, mixed_habits)
    tab = crew.bo().open_tab("/teams/{crew.id}")
    tab.resize(320, 600)
    expect tab.bounding_boxes(css(".earlier a"))[0].height < 30.0
    expect not tab.overflows_horizontally(css(".earlier"))
  })
}
