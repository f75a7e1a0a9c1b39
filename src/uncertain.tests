// A result is marked if those who didn't respond could have changed its label.
import test_tabs { BrowserTab, css, role }
import server/scenarios { wait }
import ./helpers/crews { crew_of }
import ./helpers/stages { closed_round, column, decide }
import ./main { play }

fn headline(tab: BrowserTab) -> Text { tab.texts(css(".headline h2"))[0] }

test "with six responses of seven, one flag is sure and another isn't" with scenarios, test_tabs {
  play(() => {
    crew = crew_of(7)
    round_id = closed_round(crew, [
      column("Friday demo", keep_count: 1, guesses: [2, 4, 5, 5, 6, 6]),
      column("Standup", keep_count: 2, guesses: [0, 2, 3, 4, 5, 6]),
      column("Timesheets", keep_count: 1, guesses: [0, 1, 3, 3, 5, 6]),
      column("Retro", keep_count: 3, guesses: [2, 4, 4, 5, 5, 6]),
    ])

    tab = crew.bo().open_tab("/rounds/{round_id}")
    expect headline(tab) == "1 habit is being kept out of politeness, and 1 more may be"
    labels: List<Text> = [
      "Kept out of politeness",
      "Kept out of politeness Uncertain",
      "Not wanted",
      "Evenly split Uncertain",
    ]
    expect tab.texts(css("article .verdict")) == labels
    expect tab.texts(css(".legend .verdict")) == labels
    expect tab.texts(css(".possible"))
      == ["1 to 2", "2 to 3", "1 to 2", "3 to 4"].map(it => "Of all 7 asked, {it} would keep it")
  })
}

test "with five responses of six, exactly half is enough to be in doubt" with scenarios, test_tabs {
  play(() => {
    (keep_count, label, expected) = each(
      (1, "Kept out of politeness", "1 habit is being kept out of politeness"),
      (2, "Kept out of politeness Uncertain", "1 habit may be kept out of politeness"),
      (3, "Wanted Uncertain", "No habit was flagged"),
      (4, "Wanted", "No habit is being kept just out of politeness"),
    )
    crew = crew_of(6)
    round_id = closed_round(crew, [column("Standup", keep_count, guesses: [4, 4, 4, 4, 4])])
    tab = crew.bo().open_tab("/rounds/{round_id}")
    expect tab.texts(css("article .verdict")) == [label] and headline(tab) == expected
  })
}

test "if everyone responds, nothing is uncertain and no range is given" with scenarios, test_tabs {
  play(() => {
    (keep_count, expected) = each(
      (2, "2 habits are being kept out of politeness"),
      (3, "No habit is being kept just out of politeness"),
    )
    crew = crew_of(6)
    columns =
      ["Standup", "Demo"].map(title => column(title, keep_count, guesses: List.filled(6, 4)))
    tab = crew.bo().open_tab("/rounds/{closed_round(crew, columns)}")
    expect headline(tab) == expected
    expect not tab.screen().contains("Uncertain") and not tab.screen().contains("Of all")
  })
}

test "a flag from five of twelve is uncertain in the results, the summary and the log"
    with scenarios, test_tabs {
  play(() => {
    crew = crew_of(12)
    round_id = closed_round(crew, [column("Standup", keep_count: 2, guesses: [6, 6, 7, 7, 7])])
    tab = crew.bo().open_tab("/rounds/{round_id}")
    expect headline(tab) == "1 habit may be kept out of politeness"
    expect tab.texts(css("article.flagged .verdict")) == ["Kept out of politeness Uncertain"]
    expect tab.is_visible("Of all 12 asked, 2 to 9 would keep it")
    tab.click("Copy summary")
    expect tab.copied()?.contains("\nStandup: Kept out of politeness (Uncertain)\n") == true

    decide(crew, round_id, [:paused])
    tab.visit("/teams/{crew.id}/decisions")
    expect tab.texts(css("td .verdict")) == ["Kept out of politeness Uncertain"]
  })
}

fn found_by(log: BrowserTab, words: Str) -> List<Text> {
  log.type("Search", words)
  wait(1s)
  log.texts(css("tbody strong")).sorted()
}

test "the log's search finds uncertain results, and its filter doesn't set them apart"
    with scenarios, test_tabs {
  play(() => {
    crew = crew_of(6)
    round_id = closed_round(crew, [
      column("Demo", keep_count: 1, guesses: [4, 4, 4, 4, 4]),
      column("Standup", keep_count: 2, guesses: [4, 4, 4, 4, 4]),
      column("Pairing", keep_count: 5, guesses: [4, 4, 4, 4, 4]),
    ])
    decide(crew, round_id, [:paused, :paused, :paused])

    log = crew.bo().open_tab("/teams/{crew.id}/decisions")
    expect found_by(log, each("Uncertain", "uncertain")) == ["Standup"]
    expect found_by(log, "politeness") == ["Demo", "Standup"]
    expect found_by(log, "") == ["Demo", "Pairing", "Standup"]

    log.click(css("button[popovertarget]", text: "Result"))
    log.click(role(:checkbox, "Kept out of politeness"))
    expect log.texts(css("tbody strong")).sorted() == ["Demo", "Standup"]
  })
}

test "a list of rounds counts sure and unsure flags apart" with scenarios, test_tabs {
  play(() => {
    (keep_counts, expected) = each<(List<Int>, Text)>(
      ([1, 2], "1 kept out of politeness, 1 more may be"),
      ([2], "1 may be kept out of politeness"),
      ([1], "1 kept out of politeness"),
      ([2, 0, 3, 2, 1, 2], "2 kept out of politeness, 3 more may be"),
      ([3], "Nothing flagged"),
    )
    crew = crew_of(6)
    _ = closed_round(crew, List.filled_by(keep_counts.size, i => {
      column("Habit {i}", keep_count: keep_counts[i], guesses: [4, 4, 4, 4, 4])
    }))

    tab = crew.bo().open_tab("/")
    expect tab.texts(css(".team-card .badge")) == [expected]
    tab.click("Payments")
    expect tab.texts(css(".earlier .badge")) == [expected]
  })
}
