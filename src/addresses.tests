// People choose their own names, so a team tells who is who by the addresses that they sign in
// with.
import test_tabs { css }
import server/scenarios
import ./account { joined, joined_as }
import ./answers { first_response, keep }
import ./main { play }
import ./roster { crew_of }
import ./rounds { open_round }

test "Ed can see that the round asks Ann's spare accounts, even one that she has removed"
    with scenarios, test_tabs {
  play(() => {
    var crew = crew_of(1)
    ed = crew.add("Ed")
    spares = List.filled_by(3, i => joined_as(["Bo", "Cy", "Di"][i], "spare{i + 1}@example.net"))
    for spare in spares { _ = spare.send(Server.roster.join(crew.code())) }
    round_id = open_round(crew, ["Standup"])
    for spare in spares[..each(3, 1, 0)] { _ = spare.send(first_response(round_id, [keep(2)])) }
    crew.ann().send(Server.roster.remove(crew.id, crew.id_of("Di")))

    tab = ed.open_tab("/rounds/{round_id}")
    expect tab.texts(css(".asked li")) == [
      "Ann ann@example.com",
      "Bo spare1@example.net",
      "Cy spare2@example.net",
      "Di spare3@example.net",
      "Ed ed@example.com",
    ]
    expect tab.has_text(css(".asked"), "Before you answer, check that these are your teammates")
    expect tab.count(css(".asked ~ * #ballot")) == 1  // The list comes before the form.

    tab.visit("/teams/{crew.id}/people")
    expect tab.texts(css(".who")) == [
      "Ann ann@example.com",
      "Bo spare1@example.net",
      "Cy spare2@example.net",
      "Ed (you) ed@example.com",
    ]
  })
}

test "Gus is told that teammates will see his address, and sees theirs once he has joined"
    with scenarios, test_tabs {
  play(() => {
    crew = crew_of(6)
    tab = joined("Gus").open_tab("/")
    expect tab.has_text(css("section"), "Your teammates will see your name and your email address")
    tab.visit("/join/{crew.code()}")
    expect tab.is_visible("You're invited to Payments")
    expect tab.has_text(css("main"), "Your teammates will see your name and your email address")
    expect not tab.received_text().contains("@example.com")

    tab.click("Join the team")
    tab.click("People")
    expect tab.texts(css(".who .address"))
      == ["ann", "bo", "cy", "di", "ed", "flo", "gus"].map(name => "{name}@example.com")
  })
}
