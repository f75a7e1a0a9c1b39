import test_tabs { css, open_tab }
import server/scenarios { anonymous }
import ./helpers/accounts { join_by_form, joined, signed_in }
import ./main { play }

test "a newcomer starts a team, and renames it" with scenarios, test_tabs {
  play(() => {
    tab = open_tab("/")
    join_by_form(tab, "Ann")
    expect tab.has_text(css("main"), "You aren't in a team yet.")
    tab.type("Team name", " ")
    tab.click("Start team")
    expect tab.is_visible("Enter a name of up to 60 characters.")
    tab.type("Team name", "Payments")
    tab.click("Start team")
    expect tab.texts(css("h1")) == ["Payments"]

    tab.click("Rename")
    tab.type("Team name", "Billing")
    tab.click("Save")
    tab.click("Your teams")
    expect tab.texts(css(".team-card h2")) == ["Billing"]
    expect tab.is_visible("1 person · You facilitate")
  })
}

test "a stranger can't see or rename a team, even as the site's admin" with scenarios {
  play(() => {
    team_id = joined("Ann").send(Server.teams.start("Payments"))
    for stranger in [joined("Mal"), signed_in("Admin")] {
      expect stranger.send(Server.teams.mine()).is_empty()
      expect stranger.send(Server.teams.one(team_id)) fails e and e.kind is :not_found
      expect stranger.send(Server.teams.rename(team_id, Edit.of("Payments", "Mine"))) fails e
        and e.kind is :not_found
    }

    expect anonymous().send(Server.teams.one(team_id)) fails e and e.kind is :signed_out
  })
}
