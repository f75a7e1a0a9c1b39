import test_tabs { css, in_row }
import server/scenarios { becomes_true }
import ./helpers/accounts { joined }
import ./helpers/crews { crew_of }
import ./helpers/forms { expect_arrows_stay_in_question, pick }
import ./helpers/stages { drop, first_response, keep, open_round, survey_of }
import ./main { play }

test "a developer answers, is told what they've missed, and changes their mind"
    with scenarios, test_tabs {
  play(() => {
    crew = crew_of(5)
    round_id = open_round(crew, ["Standup", "Demo"])
    (ann, bo) =
      (crew.ann().open_tab("/rounds/{round_id}"), crew.bo().open_tab("/rounds/{round_id}"))
    expect bo.texts(css(".asked .name")) == ["Ann", "Bo", "Cy", "Di", "Ed"]
    expect bo.texts(css("article:first-of-type .options")) == ["Keep it Drop it", "0 1 2 3 4"]
    pick(bo, "Standup", "Drop it", 4)
    bo.click(in_row("Demo", "Keep it"))
    expect bo.is_visible("1 of 2 answered")
    bo.click("Send my answers")
    expect bo.texts(in_row("Demo", css(".field-error"))) == ["Guess a number from 0 to 4."]

    bo.click(in_row("Demo", "0"))
    bo.click("Send my answers")
    expect bo.is_visible("Your answers are in") and not bo.is_visible("Standup")
    expect survey_of(crew.bo(), round_id).my_sheet?.lines == [drop(4), keep(0)]
    expect becomes_true(2s, () => ann.is_visible("1 of 5 have responded"))
    expect ann.is_visible("There will be no results without 4 more responses.")

    bo.click("Change my answers")
    expect bo.is_checked(in_row("Standup", "Drop it")) and bo.is_checked(in_row("Standup", "4"))
    pick(bo, "Standup", "Keep it", 1)
    bo.click("Send my answers")
    expect survey_of(crew.bo(), round_id).my_sheet?.lines == [keep(1), keep(0)]
    expect bo.is_visible("Your answers are in") and bo.is_visible("1 of 5 have responded")
  })
}

test "an arrow key only changes the answer that has the focus" with scenarios, test_tabs {
  play(() => {
    crew = crew_of(5)
    round_id = open_round(crew, ["Standup", "Demo"])
    tab = crew.bo().open_tab("/rounds/{round_id}")
    pick(tab, "Demo", "Drop it", 1)
    pick(tab, "Standup", "Keep it", 4)
    tab.press_in(in_row("Standup", "4"), "arrowright")
    tab.click("Send my answers")
    expect survey_of(crew.bo(), round_id).my_sheet?.lines == [keep(0), drop(1)]
  })
}

test "each of the form's questions can be answered by the arrow keys" with scenarios, test_tabs {
  play(() => {
    (crew, titles) = (crew_of(5), ["Standup", "Demo"])
    tab = crew.bo().open_tab("/rounds/{open_round(crew, titles)}")
    expect_arrows_stay_in_question(tab, titles.flat_map(title => [
      ["Keep it", "Drop it"].map(choice => in_row(title, choice)),
      List.filled_by(5, guess => in_row(title, "{guess}")),
    ]))
  })
}

test "the browser asks before a reload loses answers that haven't been sent"
    with scenarios, test_tabs {
  play(() => {
    crew = crew_of(5)
    tab = crew.bo().open_tab("/rounds/{open_round(crew, ["Standup"])}")
    tab.reload()
    expect tab.browser_messages().is_empty()
    pick(tab, "Standup", "Drop it", 4)
    is_sent = each(false, true)
    if is_sent { tab.click("Send my answers") }
    tab.reload()
    expect tab.browser_messages().any(message => message.contains("Leave site?")) != is_sent
  })
}

test "the form says what the totals can give away, before anyone answers"
    with scenarios, test_tabs {
  play(() => {
    crew = crew_of(5)
    tab = crew.bo().open_tab("/rounds/{open_round(crew, ["Standup"])}")
    for warning in [
      "The team sees how many have responded",
      "If everyone says the same",
      "the only one to differ can tell what the rest said",
    ] {
      expect tab.has_text(css(".privacy"), warning)
    }
  })
}

test "a response that's incomplete or impossible is refused" with scenarios {
  play(() => {
    crew = crew_of(5)
    round_id = open_round(crew, ["Standup"])
    (lines, message): (List<Line>, Text) = each(
      ([], "Answer about every habit."),
      ([keep(1), keep(1)], "Answer about every habit."),
      ([Line { guess: 1 }], "Say whether you'd keep it."),
      ([keep(5)], "Guess a number from 0 to 4."),
    )
    change = Edit.of(Sheet { lines: [Line {}] }, Sheet { lines })
    expect crew.bo().send(Server.answers.submit(round_id, change)) fails e and e.message == message
    expect survey_of(crew.bo(), round_id).response_count == 0
  })
}

test "only those who were asked, and are still in the team, can answer" with scenarios, test_tabs {
  play(() => {
    var crew = crew_of(5)
    round_id = open_round(crew, ["Standup"])
    (late, response) = (crew.add("Flo"), first_response(round_id, [keep(1)]))
    expect late.open_tab("/rounds/{round_id}").has_text(css("main"), "you're sitting it out")
    expect late.send(response) fails e and e.kind is :forbidden
    expect joined("Mal").send(response) fails e and e.kind is :not_found

    crew.remove("Bo")
    expect crew.bo().send(response) fails e and e.kind is :not_found
  })
}

test "in a team of 13, a guess is still picked from buttons" with scenarios, test_tabs {
  play(() => {
    crew = crew_of(13)
    tab = crew.bo().open_tab("/rounds/{open_round(crew, ["Standup"])}")
    expect tab.texts(css("legend"))
      == ["Would you keep it?", "How many of your 12 teammates would keep it?"]
    expect tab.texts(css(".options")) == ["Keep it Drop it", "0 1 2 3 4 5 6 7 8 9 10 11 12"]
    expect tab.count(css("#ballot input")) == 15 and tab.count(css("#ballot [type=radio]")) == 15
  })
}

test "in a large team, a guess is typed" with scenarios, test_tabs {
  play(() => {
    crew = crew_of(14)
    round_id = open_round(crew, ["Standup"])
    tab = crew.bo().open_tab("/rounds/{round_id}")
    tab.click("Drop it")
    tab.type(css(".typed-guess"), "14")
    tab.click("Send my answers")
    expect tab.is_visible("Guess a number from 0 to 13.")
    tab.type(css(".typed-guess"), "13")
    tab.click("Send my answers")
    expect survey_of(crew.bo(), round_id).my_sheet?.lines == [drop(13)]
  })
}
