import test_tabs { BrowserTab, css, open_tab }
import server/scenarios
import ./closing
import ./helpers/crews { crew_of }
import ./helpers/stages { closed_round, column, keep, mixed_habits, respond, round_answered_by }
import ./main { play }

test "each habit shows its real and imagined support, with the flagged ones first"
    with scenarios, test_tabs {
  play(() => {
    crew = crew_of(7)
    tab = crew.person("Gus").open_tab("/rounds/{closed_round(crew, mixed_habits)}")
    expect tab.is_visible("1 habit is being kept out of politeness, and 1 more may be")
    expect tab.is_visible("6 of 7 people responded. Closed on Mar 1, 2027.")
    expect tab.texts(css("article h3"))
      == ["1 Friday demo", "2 Standup", "3 Timesheets", "4 Retro", "5 Pairing", "6 Code review"]
    expect tab.texts(css(".about .verdict")) == [
      "Kept out of politeness",
      "Kept out of politeness Uncertain",
      "Not wanted",
      "Evenly split Uncertain",
      "Quietly liked",
      "Wanted",
    ]
    expect tab.texts(css("article.flagged h3")) == ["1 Friday demo", "2 Standup"]
    expect tab.texts(css(".real strong"))
      == ["1 of 6", "2 of 6", "1 of 6", "3 of 6", "4 of 6", "6 of 6"]
    expect tab.texts(css(".imagined strong"))
      == ["5", "3.5", "3", "4.5", "2", "6"].map(guess => "{guess} of 6 teammates")
    expect tab.texts(css("#habit-2 .reading"))
      == ["Would keep it 2 of 6 · 33%", "Middle guess 3.5 of 6 teammates · 58%"]
    expect tab.texts(css("#habit-2 .guesses")) == ["All guesses: 0, 2, 3, 4, 5, 6"]
    expect tab.attribute(css("#habit-2 .real .fill"), "style") == "width: 33.3%;"
    expect tab.attribute(css("#habit-2 .imagined .fill"), "style") == "width: 58.3%;"
  })
}

test "support is out of the responses, and a guess is out of the others who were asked"
    with scenarios, test_tabs {
  play(() => {
    var crew = crew_of(9)
    round_id = round_answered_by(crew, 5)
    respond([crew.flo()], round_id, [keep(8)])
    crew.ann().send(Server.closing.close(round_id))
    tab = crew.add("Jo").open_tab("/rounds/{round_id}")
    expect tab.is_visible("No habit is being kept just out of politeness")
    expect tab.texts(css(".reading"))
      == ["Would keep it 1 of 6 · 17%", "Middle guess 4 of 8 teammates · 50%"]
  })
}

// Where a habit's marker is, as percentages of the plot's width and height from its bottom left.
fn position_of(tab: BrowserTab, number: Int) -> (Int, Int) {
  (plot, marker) = (css(".plot"), css(".marker:nth-of-type({number}) circle"))
  across = (measure(tab, marker, "cx") - measure(tab, plot, "x")) / measure(tab, plot, "width")
  down = (measure(tab, marker, "cy") - measure(tab, plot, "y")) / measure(tab, plot, "height")
  (percent(across), percent(1.0 - down))
}

fn measure(tab: BrowserTab, target: Str, name: Str) -> F64 {
  tab.attribute(target, name)?.to_float() else panic("that isn't a number")
}

fn percent(share: F64) -> Int {
  (share * 100.0).round().to_int() else panic("that isn't a share")
}

test "the chart puts real support across and imagined support up" with scenarios, test_tabs {
  play(() => {
    crew = crew_of(7)
    tab = crew.bo().open_tab("/rounds/{closed_round(crew, mixed_habits)}")
    expect [1, 2, 3, 4, 5, 6].map(number => position_of(tab, number))
      == [(17, 83), (33, 58), (17, 50), (50, 75), (67, 33), (100, 100)]
    expect tab.texts(css(".marker.flagged text")) == ["1", "2"]
    expect tab.texts(css(".legend li"))[..3] == [
      "1 Friday demo Kept out of politeness",
      "2 Standup Kept out of politeness Uncertain",
      "3 Timesheets Not wanted",
    ]

    // The shading is the top left quarter.
    (plot, shaded) = (css(".plot"), css(".flag-quarter"))
    for side in ["x", "y"] {
      expect measure(tab, shaded, side) == measure(tab, plot, side)
    }

    for size in ["width", "height"] {
      expect 2.0 * measure(tab, shaded, size) == measure(tab, plot, size)
    }
  })
}

test "habits with the same result stay in their order, and the chart says that it moved one"
    with scenarios, test_tabs {
  play(() => {
    crew = crew_of(6)
    columns =
      ["Standup", "Demo"].map(title => column(title, keep_count: 2, guesses: [4, 4, 4, 4, 4]))
    tab = crew.bo().open_tab("/rounds/{closed_round(crew, columns)}")
    expect tab.texts(css(".headline h2")) == ["2 habits may be kept out of politeness"]
    expect tab.texts(css("article h3")) == ["1 Standup", "2 Demo"]
    expect tab.texts(css("figcaption"))
      == ["Markers that would overlap are moved apart. The exact figures are below."]
  })
}

test "a visitor can see the made-up example" with scenarios, test_tabs {
  play(() => {
    tab = open_tab("/")
    tab.click("See the rest of this made-up round")
    expect tab.texts(css("article.flagged h3")) == ["1 Friday demo", "2 Daily standup"]
    expect tab.count(css(".marker")) == 5
  })
}
