// A name has to show something, and a habit's has to look different from the others in its round.
import calls { Edit, Seen }
import test_tabs { BrowserTab, css, open_tab }
import server/scenarios { checkpoint }
import ./helpers/accounts { mailed_code, signed_in }
import ./helpers/crews { crew_of }
import ./helpers/stages { closed_round, column, nominated_in, round_with }
import ./main { play }
import ./nominations { Habit }

const edited_title = css("dialog input[placeholder='Daily standup']")

test "a habit can't be listed again with other spaces, or with a character that shows nothing"
    with scenarios, test_tabs {
  play(() => {
    crew = crew_of(2)
    tab = crew.bo().open_tab("/rounds/{round_with(crew, ["Daily standup", "Demo"])}")
    double = each("Daily  standup", "Daily\tstandup", "Daily\u{a0}standup", "Daily stand\u{200b}up")
    if each(true, false) {
      tab.type("Habit", double)
      tab.click("Nominate")
    } else {
      tab.click("Edit Demo")
      tab.type(edited_title, double)
      tab.click("Save")
    }

    expect tab.texts(css(".field-error")) == ["That habit is already on the list."]
    expect tab.texts(css(".habit")) == ["Daily standup", "Demo"]
  })
}

test "a name that looks different is accepted, and is saved as it was typed" with scenarios {
  play(() => {
    crew = crew_of(2)
    titles = ["Daily standup", "Daily stand up", "👩\u{200d}💻 pairing"]
    expect nominated_in(crew.bo(), round_with(crew, titles)).map(it => it.habit.title[..]) == titles
  })
}

test "a name is free again once the habit that looked like it is withdrawn" with scenarios {
  play(() => {
    crew = crew_of(6)
    round_id = round_with(crew, ["👩\u{200d}💻 pairing"])
    without_joiner = Server.nominations.add(round_id, Habit { title: "👩💻 pairing" })
    expect crew.bo().send(without_joiner) fails e
      and e.message == "That habit is already on the list."

    first = nominated_in(crew.bo(), round_id)[0]
    crew.ann().send(Server.nominations.withdraw(round_id, Seen.of(first)))
    change = Edit.of(first.habit, Habit { ..first.habit, note: "Afternoons" })
    expect crew.bo().send(Server.nominations.update(round_id, first.id, change)) fails e
      and e.message == "That habit has been withdrawn."

    crew.bo().send(without_joiner)
    expect nominated_in(crew.bo(), round_id).map(it => it.habit.title) == ["👩💻 pairing"]
  })
}

// ## Each form that takes a name or a note

table Form   | field: Str                       | button: Str     | most: Int | refusal: Str {
  habit      | "Habit"                          | "Nominate"      | 80        | "Name the habit, in up to 80 characters."
  habit_edit | edited_title                     | "Save"          | 80        | "Name the habit, in up to 80 characters."
  round      | "Title"                          | "Start round"   | 80        | "Enter a title of up to 80 characters."
  team       | "Team name"                      | "Start team"    | 60        | "Enter a name of up to 60 characters."
  team_edit  | "Team name"                      | "Save"          | 60        | "Enter a name of up to 60 characters."
  account    | "Name"                           | "Join"          | 100       | "Enter a name of up to 100 characters."
  invitation | "Their name"                     | "Invite"        | 100       | "Enter a name of up to 100 characters."
  details    | "Details, if it needs any"       | "Nominate"      | 200       | "Keep the details to 200 characters."
  note       | "What happens next, if anything" | "Save decision" | 1_000     | "Keep the note to 1,000 characters."
}

// Returns a tab that shows the form, with its other fields filled in.
fn open_form(form: Form) -> BrowserTab {
  crew = crew_of(if form is :note { 5 } else { 2 })
  tab = match form {
    :habit | :habit_edit | :details => crew.bo().open_tab("/rounds/{round_with(crew, ["Demo"])}")
    :round | :team_edit => crew.ann().open_tab("/teams/{crew.id}")
    :team => crew.ann().open_tab("/")
    :account => open_tab("/")
    :invitation => signed_in("Admin").open_tab("/people")
    :note => {
      round_id = closed_round(crew, [column("Demo", keep_count: 0, guesses: [4, 4, 4, 4, 4])])
      crew.ann().open_tab("/rounds/{round_id}")
    }
  }

  match form {
    :habit | :round | :team => {}
    :habit_edit => tab.click("Edit Demo")
    :team_edit => tab.click("Rename")
    :account => {
      tab.click("Create an account")
      tab.type("Email", "gus@example.com")
      tab.type("Password", "a-password")
    }
    :invitation => tab.type("Their email", "gus@example.com")
    :details => tab.type("Habit", "Standup")
    :note => {
      tab.click("Record a decision: Demo")
      tab.click("Drop it")
    }
  }

  tab
}

test "a name of just a NUL is refused as a blank one is, on every form" with scenarios, test_tabs {
  (form, name) = (each(Form.all.filter(it => it is not :details | :note)), each(" ", "\u{0}"))
  play(() => {
    tab = open_form(form)
    tab.type(form.field, name)
    tab.click(form.button)
    expect tab.is_visible(form.refusal) and tab.value(form.field) == name

    // The server can't name the one field of that form, so its refusal goes under the buttons.
    if form is :team_edit and name != " " { return }
    expect tab.texts(css(".field-error")) == [form.refusal]
    expect tab.attribute(form.field, "aria-invalid") == "true"
  })
}

// An é is two bytes, so these would fail if a limit counted those.
test "each form takes text up to its limit, and refuses one more character"
    with scenarios, test_tabs {
  form = each(Form.all)
  longest = "\u{e9}".repeat(form.most)
  play(() => {
    (tab, since) = (open_form(form), checkpoint())
    tab.type(form.field, "{longest}\u{e9}")
    tab.click(form.button)
    expect tab.texts(css(".field-error")) == [form.refusal]

    tab.type(form.field, longest)
    tab.click(form.button)
    if form is :account {
      tab.type("Code", mailed_code("Gus", since))
      tab.click("Join")
    }

    expect tab.count(css(".field-error, .form-error")) == 0
    tab.reload()  // so that it only shows what the server saved
    expect tab.texts(css("body"))[0].contains(longest)
  })
}
