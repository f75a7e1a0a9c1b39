// People choose their own names, so a team tells who is who by the addresses that they sign in
// with.
import test_tabs { css }
import server/scenarios { TestClient, anonymous, checkpoint, wait }
import ./account
import ./helpers/accounts { joined, joined_as, set_disabled, signed_in }
import ./helpers/crews { Crew, crew_from, crew_of, leaving }
import ./helpers/stages { first_response, keep, open_round, respond, round_due_on_friday }
import ./main { play }

test "Ed can see that the round asks Ann's spare accounts, even one that she has removed"
    with scenarios, test_tabs {
  play(() => {
    var crew = crew_of(1)
    ed = crew.add("Ed")
    spares = List.filled_by(3, i => joined_as(["Bo", "Cy", "Di"][i], "spare{i + 1}@example.net"))
    for spare in spares { crew.admit(spare) }
    round_id = open_round(crew, ["Standup"])
    respond(spares[..each(3, 1, 0)], round_id, [keep(2)])
    crew.remove("spare3@example.net")

    tab = ed.open_tab("/rounds/{round_id}")
    expect tab.texts(css(".asked li")) == [
      "Ann ann@example.com",
      "Bo spare1@example.net",
      "Cy spare2@example.net",
      "Di spare3@example.net",
      "Ed ed@example.com",
    ]
    expect tab.has_text(css(".asked"), "Before you answer, check that these are your teammates")
    expect tab.count(css(".asked ~ * #ballot")) == 1  // The list comes before the form.

    tab.visit("/teams/{crew.id}/people")
    expect tab.texts(css(".who")) == [
      "Ann ann@example.com",
      "Bo spare1@example.net",
      "Cy spare2@example.net",
      "Ed (you) ed@example.com",
    ]
  })
}

test "Gus is told that teammates will see his address, and sees theirs once he has joined"
    with scenarios, test_tabs {
  play(() => {
    crew = crew_of(6)
    tab = joined("Gus").open_tab("/")
    expect tab.has_text(css("section"), "Your teammates will see your name and your email address")
    tab.visit("/join/{crew.code()}")
    expect tab.is_visible("You're invited to Payments")
    expect tab.has_text(css("main"), "Your teammates will see your name and your email address")
    expect not tab.received_text().contains("@example.com")

    tab.click("Join the team")
    tab.click("People")
    expect tab.texts(css(".who .address"))
      == ["ann", "bo", "cy", "di", "ed", "flo", "gus"].map(name => "{name}@example.com")
  })
}

// ## Addresses that look like another

// Each as it was signed up with, and as it's shown. The second has a capital i.
const look_alikes: List<(Text, Text)> = [
  ("bo@ex\u{430}mple.com", "bo@ex\u{430}mple.com Unusual characters: U+0430"),
  ("bo@exampIe.com", "bo@exampie.com"),
  ("josé@bücher.example", "josé@bücher.example Unusual characters: U+00E9 U+00FC"),
  ("mi\u{212a}e@example.com", "mi\u{212a}e@example.com Unusual characters: U+212A"),
]

fn crew_with_look_alikes() -> Crew {
  var crew = crew_of(6)
  for i, (address, _) in look_alikes { crew.admit(joined_as("Zed {i}", address)) }
  crew
}

test "Ed can tell an address from one that's made to look like it" with scenarios, test_tabs {
  play(() => {
    crew = crew_with_look_alikes()
    usual = ["ann", "bo", "cy", "di", "ed", "flo"].map(name => "{name}@example.com")
    expected = usual + look_alikes.map(it => it.1)
    tab = crew.ed().open_tab("/rounds/{open_round(crew, ["Standup"])}")
    expect tab.texts(css(".asked .address")) == expected
    expect tab.has_text(css(".asked p"), "can imitate ordinary letters")
    tab.visit("/teams/{crew.id}/people")
    expect tab.texts(css(".roster .address")) == expected
  })
}

test "someone with an unusual address signs in by it, and is mailed at it" with scenarios {
  play(() => {
    (crew, since) = (crew_with_look_alikes(), checkpoint())
    _ = open_round(crew, ["Standup"])
    wait(5s)
    recipients = since.outgoing_calls("MAIL").map(sent => sent.header("to"))
    expect recipients.size == 10
    expect recipients.has("bo@xn--exmple-4nf.com")  // Mail spells the first one's domain that way.
    for (address, _) in look_alikes[1..] { expect recipients.has(address) }
    for (address, _) in look_alikes {
      expect anonymous().post_call(Server.account.sign_in(address, "a-password")).status() == 200
    }
  })
}

// Some of these become ASCII, or another character, if they're put in lower case or a normal form.
table Glyph        | typed: Str  | shown: Str  | code: Str {
  small_l          | "l"         | "l"         | ""
  capital_a        | "A"         | "a"         | ""
  capital_z        | "Z"         | "z"         | ""
  tilde            | "~"         | "~"         | ""
  capital_e_acute  | "\u{c9}"    | "\u{c9}"    | " U+00C9"
  dotted_capital_i | "\u{130}"   | "\u{130}"   | " U+0130"
  combining_acute  | "\u{301}"   | "\u{301}"   | " U+0301"
  cyrillic_a       | "\u{430}"   | "\u{430}"   | " U+0430"
  kelvin_sign      | "\u{212a}"  | "\u{212a}"  | " U+212A"
  full_width_b     | "\u{ff42}"  | "\u{ff42}"  | " U+FF42"
  sans_serif_o     | "\u{1d5c8}" | "\u{1d5c8}" | " U+1D5C8"
}

type Glyphs = List<Glyph> where it.size <= 8

// The viewer is an admin too, so that no screen is closed to them.
test "no screen shows a teammate's address in capitals, or without the mark that it needs" (
  glyphs: Glyphs,
) with scenarios, test_tabs {
  set_time_limit(5m)
  var codes = List<Str>()
  for glyph in glyphs {
    if glyph.code != "" and not codes.has(glyph.code) { codes.push(glyph.code) }
  }

  address = "x{glyphs.map(it => it.typed).join("")}@odd.example"
  mark: Text = if codes.is_empty() { "" } else { " Unusual characters:{codes.join("")}" }
  expected = "x{glyphs.map(it => it.shown).join("")}@odd.example{mark}"
  play(() => {
    viewer = signed_in("Admin")
    crew = crew_from([joined("Ann"), joined("Bo"), joined("Cy"), viewer, joined_as("Di", address)])
    (round_id, team) = (open_round(crew, ["Standup"]), "/teams/{crew.id}")
    tab = viewer.open_tab("/")
    screens: List<(Text, Int)> = [
      ("/", 0),
      ("/account", 0),
      ("/people", 1),
      ("/join/{crew.code()}", 0),
      (team, 0),
      ("{team}/decisions", 0),
      ("{team}/people", 1),
      ("/rounds/{round_id}", 1),
    ]
    for (path, times) in screens {
      tab.visit(path)
      text = tab.texts(css("body"))[0].replace(")", "")
      expect (path, occurrences(text, "@odd.example")) == (path, times)
      expect (path, occurrences(text, expected)) == (path, times)
      expect occurrences(text, "Unusual characters:") == if codes.is_empty() { 0 } else { times }
      expect occurrences(text, "U+") == codes.size * times
    }
  })
}

fn occurrences(text: Str, part: Str) -> Int { text.split_text(part).list().size - 1 }

// ## Whoever comes and goes

// What someone does, or has done to them, while the round is open.
type Fate = stays | leaves | is_removed | is_disabled
data Part { is_asked: Bool, responds: Bool, fate: Fate }
type Parts = List<Part> where it.size <= 4

// Everyone after Ann and Bo is called Cy, so only an address tells them apart.
fn namesake_joins(edit crew: Crew, login: Str) -> TestClient {
  person = joined_as("Cy", "{login}@example.com")
  crew.admit(person)
  person
}

test "a round lists the address of everyone whose response could count, and of nobody else" (
  parts: Parts,
) with scenarios, test_tabs {
  set_time_limit(5m)
  play(() => {
    var crew = crew_of(2)
    var in_team: List<Text> = ["ann", "bo", "cy1", "cy2", "cy3"]
    for login in in_team[2..] { _ = namesake_joins(edit crew, login) }
    var asked = copy in_team, people = Map<Int, TestClient>()
    for i, part in parts {
      if not part.is_asked { continue }
      people[i] = namesake_joins(edit crew, "extra{i}")
      asked.push("extra{i}")
    }

    round_id = open_round(crew, ["Standup"])
    for i, part in parts {
      person = copy people.get(i) else namesake_joins(edit crew, "extra{i}")
      if part.responds {
        reply = person.post_call(first_response(round_id, [keep(2)]))
        expect (reply.status() == 200) == part.is_asked
      }

      match part.fate {
        :stays => {}
        :leaves => person.send(leaving(crew.id))
        :is_removed => crew.remove("extra{i}")
        :is_disabled => set_disabled("extra{i}", true)
      }

      if part.fate is :stays | :is_disabled { in_team.push("extra{i}") }
    }

    tab = crew.bo().open_tab("/rounds/{round_id}")
    expect tab.texts(css(".asked .address")) == asked.map(login => "{login}@example.com")
    tab.visit("/teams/{crew.id}/people")
    expect tab.texts(css(".who .address")) == in_team.map(login => "{login}@example.com")
  })
}

test "a phone's first screen has the warnings, every address and the first question"
    with scenarios, test_tabs {
  play(() => {
    crew = crew_of(6)
    tab = crew.bo().open_tab("/rounds/{round_due_on_friday(crew)}")
    tab.resize(390, 750)
    boxes =
      tab.bounding_boxes(css(".privacy, .asked p, .address, .question fieldset:first-of-type"))
    expect boxes.size == 9
    expect boxes.all(box => box.height > 0.0 and box.y + box.height <= 750.0)
  })
}

test "on a phone, no name hides an address, and no address is cut off" with scenarios, test_tabs {
  play(() => {
    var crew = crew_of(5)
    address = "{"a-very-long-address.".repeat(3)}x@example.net"
    crew.admit(joined_as("W".repeat(100), address))
    tab = crew.bo().open_tab("/rounds/{open_round(crew, ["Standup"])}")
    tab.resize(320, 600)
    expect tab.is_visible(address) and not tab.overflows_horizontally(css(".asked"))
    boxes = tab.bounding_boxes(css(".asked .name, .asked .address"))
    for i, box in boxes { expect not boxes[..i].any(other => other.overlaps(box)) }
  })
}
