import test_tabs { css, in_row }
import server/scenarios { becomes_true, wait }
import ./closing
import ./helpers/crews { crew_of }
import ./helpers/forms { expect_arrows_stay_in_question }
import ./helpers/stages {
  closed_round, first_decision, mixed_habits, results_of, round_answered_by,
}
import ./main { play }

test "a facilitator records a decision, which the team sees, and revises it"
    with scenarios, test_tabs {
  play(() => {
    crew = crew_of(7)
    address: Text = "/rounds/{closed_round(crew, mixed_habits)}"
    (ann, bo) = (crew.ann().open_tab(address), crew.bo().open_tab(address))
    expect not bo.is_visible("Record a decision: Standup")
    ann.click("Record a decision: Standup")
    ann.click("Save decision")
    expect ann.is_visible("Choose what the team has decided.")
    ann.click("Pause it")
    ann.type("What happens next, if anything", "Try a month without.")
    ann.click("Save decision")
    expect becomes_true(
      2s,
      () => bo.texts(css("#habit-2 .decided")) == ["Paused Try a month without."],
    )
    expect bo.count(css(".decided"), showing: "Nothing has been decided yet.") == 5

    ann.click("Revise: Standup")
    ann.click("Drop it")
    ann.click("Save decision")
    expect ann.texts(css("#habit-2 .decided")) == ["Dropped Try a month without."]
  })
}

test "a decision can be chosen by the arrow keys" with scenarios, test_tabs {
  play(() => {
    crew = crew_of(7)
    (tab, titles) =
      (crew.ann().open_tab("/rounds/{closed_round(crew, mixed_habits)}"), ["Standup", "Retro"])
    for title in titles { tab.click("Record a decision: {title}") }
    choices = ["Keep it", "Change it", "Pause it", "Drop it"]
    expect_arrows_stay_in_question(
      tab,
      titles.map(title => choices.map(choice => in_row(title, choice))),
    )
  })
}

test "two facilitators can't overwrite each other's decision unawares" with scenarios, test_tabs {
  play(() => {
    crew = crew_of(5)
    round_id = round_answered_by(crew, 5)
    crew.ann().send(Server.closing.close(round_id))
    crew.promote("Bo")
    tab = crew.ann().open_tab("/rounds/{round_id}")
    tab.click("Record a decision: Standup")
    tab.click("Keep it")
    _ = crew.bo().send(first_decision(round_id, 0, :dropped))
    wait(2s)
    tab.click("Save decision")
    expect tab.has_text(css("form"), "while you were editing")
    expect crew.ann().send(first_decision(round_id, 0, :kept)) fails e
      and e.code == "changed_elsewhere"
    expect results_of(crew.ann(), round_id).habits[0].decision?.outcome == :dropped
  })
}

test "only a facilitator can decide, and only about a habit that has a result" with scenarios {
  play(() => {
    crew = crew_of(5)
    too_few = round_answered_by(crew, 4)
    crew.ann().send(Server.closing.close(too_few))
    expect crew.ann().send(first_decision(too_few, 0, :kept)) fails e and e.kind is :invalid

    round_id = round_answered_by(crew, 5)
    expect crew.ann().send(first_decision(round_id, 0, :kept)) fails e and e.kind is :invalid
    crew.ann().send(Server.closing.close(round_id))
    expect crew.bo().send(first_decision(round_id, 0, :kept)) fails e and e.kind is :forbidden
    for position in [-1, 1] {
      expect crew.ann().send(first_decision(round_id, position, :kept)) fails e
        and e.kind is :invalid
    }
  })
}

test "the team's log has every decision, with the newest first" with scenarios, test_tabs {
  play(() => {
    crew = crew_of(7)
    round_id = closed_round(crew, mixed_habits)
    tab = crew.bo().open_tab("/teams/{crew.id}/decisions")
    expect tab.has_text(css("main"), "will be collected here")
    tab.close()

    _ = crew.ann().send(first_decision(round_id, 0, :kept))
    wait(24h)
    _ = crew.ann().send(first_decision(round_id, 4, :dropped, "Post a video instead."))
    log = crew.bo().open_tab("/teams/{crew.id}/decisions")
    expect log.texts(css("tbody tr")) == [
      "Friday demo Dropped Post a video instead. Kept out of politeness Spring review Mar 2, 2027",
      "Pairing Kept Quietly liked Spring review Mar 1, 2027",
    ]

    log.type("Search", "video")
    expect becomes_true(1s, () => log.texts(css("tbody strong")) == ["Friday demo"])
  })
}

// The round has every label, both sure and uncertain results, and every outcome.
test "any word that a row of the log shows will find that row" with scenarios, test_tabs {
  play(() => {
    crew = crew_of(7)
    round_id = closed_round(crew, mixed_habits)
    for position in 0..6 {
      _ = crew.ann()
        .send(first_decision(round_id, position, Outcome.all[position % 4], "Plan{position}"))
      wait(24h)
    }

    log = crew.bo().open_tab("/teams/{crew.id}/decisions")
    rows = log.texts(css("tbody tr"))
    var missed = List<Text>()
    expect rows.size == 6
    for word in Set.of(rows.flat_map(row => row.words().list().map(it => Text(it)))) {
      log.type("Search", word)
      wait(1s)
      found = log.texts(css("tbody tr"))
      if rows.any(row => row.words().list().has(word) and not found.has(row)) { missed.push(word) }
    }

    expect missed == []
  })
}

test "a round's results and decisions can be copied as text" with scenarios, test_tabs {
  play(() => {
    crew = crew_of(7)
    round_id = closed_round(crew, mixed_habits)
    _ = crew.ann().send(first_decision(round_id, 4, :dropped, "Post a video instead."))
    tab = crew.bo().open_tab("/rounds/{round_id}")
    tab.click("Copy summary")
    expect (tab.copied() else "").lines()[..9] == [
      "Spring review: 6 of 7 people responded.",
      "",
      "Friday demo: Kept out of politeness",
      "1 of 6 would keep it, and the middle guess was 5 of 6 teammates.",
      "Dropped. Post a video instead.",
      "",
      "Standup: Kept out of politeness (Uncertain)",
      "2 of 6 would keep it, and the middle guess was 3.5 of 6 teammates.",
      "",
    ]
  })
}
