// A name has to show something, and a habit's has to look different from the others in its round.
import test_tabs { css, open_tab }
import server/scenarios
import ./helpers/accounts { signed_in }
import ./helpers/crews { crew_of }
import ./helpers/stages { nominated_in, round_with }
import ./main { play }

const edited_title = css("dialog input[placeholder='Daily standup']")

test "a habit can't be listed again with other spaces, or with a character that shows nothing"
    with scenarios, test_tabs {
  play(() => {
    crew = crew_of(2)
    tab = crew.bo().open_tab("/rounds/{round_with(crew, ["Daily standup", "Demo"])}")
    double = each("Daily  standup", "Daily\tstandup", "Daily\u{a0}standup", "Daily stand\u{200b}up")
    if each(true, false) {
      tab.type("Habit", double)
      tab.click("Nominate")
    } else {
      tab.click("Edit Demo")
      tab.type(edited_title, double)
      tab.click("Save")
    }

    expect tab.texts(css(".field-error")) == ["That habit is already on the list."]
    expect tab.texts(css(".habit")) == ["Daily standup", "Demo"]
  })
}

test "a name that looks different is accepted, and is saved as it was typed" with scenarios {
  play(() => {
    crew = crew_of(2)
    titles = ["Daily standup", "Daily stand up", "👩\u{200d}💻 pairing"]
    expect nominated_in(crew.bo(), round_with(crew, titles)).map(it => it.habit.title[..]) == titles
  })
}

type Form = habit | habit_edit | round | team | team_edit | account | invitation

test "a name of just a NUL is refused as a blank one is, on every form" with scenarios, test_tabs {
  (form, name) = (each(Form.all), each(" ", "\u{0}"))
  play(() => {
    crew = crew_of(2)
    tab = match form {
      :habit | :habit_edit => crew.bo().open_tab("/rounds/{round_with(crew, ["Demo"])}")
      :round | :team_edit => crew.ann().open_tab("/teams/{crew.id}")
      :team => crew.ann().open_tab("/")
      :account => open_tab("/")
      :invitation => signed_in("Admin").open_tab("/people")
    }

    (field, button, message): (Str, Str, Str) = match form {
      :habit => ("Habit", "Nominate", "Name the habit, in up to 80 characters.")
      :habit_edit => {
        tab.click("Edit Demo")
        (edited_title, "Save", "Name the habit, in up to 80 characters.")
      }
      :round => ("Title", "Start round", "Enter a title of up to 80 characters.")
      :team => ("Team name", "Start team", "Enter a name of up to 60 characters.")
      :team_edit => {
        tab.click("Rename")
        ("Team name", "Save", "Enter a name of up to 60 characters.")
      }
      :account => {
        tab.click("Create an account")
        tab.type("Email", "gus@example.com")
        tab.type("Password", "a-password")
        ("Name", "Join", "Enter a name of up to 100 characters.")
      }
      :invitation => {
        tab.type("Their email", "gus@example.com")
        ("Their name", "Invite", "Enter a name of up to 100 characters.")
      }
    }

    tab.type(field, name)
    tab.click(button)
    expect tab.is_visible(message) and tab.value(field) == name

    // The server can't name the one field of that form, so its refusal goes under the buttons.
    if form is :team_edit and name != " " { return }
    expect tab.texts(css(".field-error")) == [message]
    expect tab.attribute(field, "aria-invalid") == "true"
  })
}
