import test_tabs { css }
import server/scenarios { becomes_true }
import ./helpers/accounts { joined }
import ./helpers/crews { crew_of }
import ./helpers/stages { Column, closed_round, column, decide, nominated_in, round_with }
import ./main { play }
import ./rounds

test "a developer nominates a habit, corrects it and withdraws it" with scenarios, test_tabs {
  play(() => {
    crew = crew_of(3)
    round_id = round_with(crew, ["Friday demo"])
    (bo, cy) = (crew.bo().open_tab("/rounds/{round_id}"), crew.cy().open_tab("/rounds/{round_id}"))
    cy.type("Habit", " friday DEMO")
    cy.click("Nominate")
    expect cy.is_visible("That habit is already on the list.")
    cy.type("Habit", "Standop")
    cy.type("Details, if it needs any", "At 9:30")
    cy.click("Nominate")
    expect cy.value("Habit") == "" and not cy.is_visible("Edit Friday demo")

    cy.click("Edit Standop")
    cy.type(css("dialog input[placeholder='Daily standup']"), "Standup")
    cy.click("Save")
    expect becomes_true(2s, () => bo.texts(css(".habit")) == ["Friday demo", "Standup At 9:30"])
    cy.click("Withdraw Standup")
    cy.click("Withdraw")
    expect cy.texts(css(".habit")) == ["Friday demo"]
  })
}

test "a nomination can be changed by its nominator or a facilitator, and nobody else"
    with scenarios {
  play(() => {
    (crew, mal) = (crew_of(3), joined("Mal"))
    round_id = round_with(crew, ["Friday demo"])
    demo = nominated_in(crew.ann(), round_id)[0]
    renaming =
      Server.nominations.update(round_id, demo.id, Edit.of(demo.habit, Habit { title: "Demo" }))
    withdrawing = Server.nominations.withdraw(round_id, Seen.of(demo))
    expect crew.cy().send(renaming) fails e and e.kind is :forbidden
    expect crew.cy().send(withdrawing) fails e and e.kind is :forbidden
    expect mal.send(Server.nominations.add(round_id, Habit { title: "Naps" })) fails e
      and e.kind is :not_found

    _ = crew.ann().send(renaming)
    expect crew.bo().send(withdrawing) fails e and e.code == "changed_elsewhere"
  })
}

test "a round holds thirty habits" with scenarios {
  play(() => {
    crew = crew_of(2)
    round_id = round_with(crew, [])
    for number in 1..=30 {
      crew.bo().send(Server.nominations.add(round_id, Habit { title: "Meeting {number}" }))
    }

    expect crew.bo().send(Server.nominations.add(round_id, Habit { title: "One more" })) fails e
      and e.message.contains("this one is full")
    crew.ann().send(Server.rounds.delete(round_id, Seen.of(nominated_in(crew.ann(), round_id))))
  })
}

test "nominations stay in the order that they were made, whichever are withdrawn" with scenarios {
  play(() => {
    (crew, titles) = (crew_of(2), List.filled_by(12, i => "Meeting {i}"))
    (round_id, position) = (round_with(crew, titles), each(0, 5, 11))
    withdrawn = nominated_in(crew.bo(), round_id)[position]
    crew.bo().send(Server.nominations.withdraw(round_id, Seen.of(withdrawn)))
    crew.ann().send(Server.nominations.add(round_id, Habit { title: "Demo" }))
    expect crew.ann().send(Server.nominations.withdraw(round_id, Seen.of(withdrawn))) fails _
    expect nominated_in(crew.bo(), round_id).map(it => it.habit.title)
      == titles[..position] + titles[position + 1..] + ["Demo"]
  })
}

test "a new nomination follows those that an earlier release saved" {
  earlier_id = "0668a13e11b478321f4666e339d09df3"
  expect id_after([("round", earlier_id)]) > earlier_id
}

fn unwanted(titles: [Str]) -> List<Column> {
  titles.map(title => column(title, keep_count: 0, guesses: [0, 0, 0, 0, 0]))
}

test "habits that are still on trial are suggested, and so are common ones that haven't been decided"
    with scenarios, test_tabs {
  play(() => {
    crew = crew_of(5)
    earlier_id = closed_round(crew, unwanted(["Mobbing", "Timesheets", "friday demo", "Kanban"]))
    decide(crew, earlier_id, [:paused, :paused, :dropped, :changed])
    decide(crew, closed_round(crew, unwanted(["Timesheets"])), [:dropped])
    tab = crew.bo().open_tab("/rounds/{round_with(crew, ["Sprint retro"])}")
    on_trial = css("[aria-label='Paused or changed earlier'] button")
    expect tab.texts(on_trial) == ["Mobbing", "Kanban"]
    expect tab.texts(css("[aria-label='Common ones'] button"))[..2]
      == ["Daily standup", "Story point estimates"]

    tab.click("Mobbing")
    expect tab.texts(css(".habit")) == ["Sprint retro", "Mobbing"]
      and tab.texts(on_trial) == ["Kanban"]
  })
}

test "a habit that has since been dropped isn't suggested, however it was typed"
    with scenarios, test_tabs {
  play(() => {
    crew = crew_of(5)
    decide(crew, closed_round(crew, unwanted(["Übergabe", "Mobbing"])), [:paused, :paused])
    retyped = each("übergabe", "U\u{308}bergabe", "Übergabe\u{a0}", "Über\u{ad}gabe")
    decide(crew, closed_round(crew, unwanted([retyped])), [:dropped])
    tab = crew.bo().open_tab("/rounds/{round_with(crew, [])}")
    expect tab.texts(css("[aria-label='Paused or changed earlier'] button")) == ["Mobbing"]
  })
}
