// Follows "Try a round" in README.md, in one browser. Change the two together.
import test_tabs { BrowserTab, css, open_tab }
import server/scenarios
import ./helpers/accounts { join_by_form, sign_in_by_form }
import ./main { play }

fn go_to_team_as(tab: BrowserTab, name: Str) {
  tab.click("Sign out")
  sign_in_by_form(tab, name, "a-password")
  tab.click("Payments")
}

test "one person can follow the README from a first account to a decision"
    with scenarios, test_tabs {
  play(() => {
    tab = open_tab("/")
    join_by_form(tab, "Ann")
    tab.type("Team name", "Payments")
    tab.click("Start team")
    tab.click("Copy link")
    code = Text(tab.copied()?.cut_last('/').1 else panic("a link was copied"))

    for name in ["Bo", "Cy", "Di", "Ed"] {
      tab.click("Sign out")
      tab.visit("/join/{code}")
      join_by_form(tab, name)
      tab.click("Join the team")
    }

    go_to_team_as(tab, "Ann")
    tab.click("Start round")
    tab.type("Habit", "Friday demo")
    for button in ["Nominate", "Open for answers", "Ask the team"] { tab.click(button) }

    for (name, choice, guess) in [
      ("Bo", "Keep it", "4"),
      ("Cy", "Drop it", "3"),
      ("Di", "Drop it", "4"),
      ("Ed", "Drop it", "2"),
      ("Ann", "Drop it", "3"),
    ] {
      go_to_team_as(tab, name)
      for button in ["Answer now", choice, guess, "Send my answers"] { tab.click(button) }
    }

    for button in ["Close the round", "Close it"] { tab.click(button) }
    expect tab.is_visible("1 habit is being kept out of politeness")
    expect tab.texts(css(".reading strong")) == ["1 of 5", "3 of 4 teammates"]

    for button in ["Record a decision: Friday demo", "Pause it", "Save decision"] {
      tab.click(button)
    }

    for link in ["Payments", "Decisions"] { tab.click(link) }
    expect tab.texts(css("tbody tr"))
      == ["Friday demo Paused Kept out of politeness March 2027 review Mar 1, 2027"]
  })
}
