// What may be given as a name. Names are saved as they're typed, and judged by what a reader can
// see of them.
import calls
import json { Json }
import unicode

// ## The kinds of name
// Each is checked twice. Its type refuses one that's blank or too long, and a form shows the
// message after the `where`. A type can't also refuse one that shows nothing, since an earlier
// release saved some. So a mutation that saves a name calls `check_visible`, which gives the same
// message.

pub type UserName = Text
  where not it.is_blank() and it.char_count() <= 100, "Enter a name of up to 100 characters."

pub type TeamName = Text
  where not it.is_blank() and it.char_count() <= 60, "Enter a name of up to 60 characters."

pub type RoundTitle = Text
  where not it.is_blank() and it.char_count() <= 80, "Enter a title of up to 80 characters."

pub type HabitTitle = Text
  where not it.is_blank() and it.char_count() <= 80, "Name the habit, in up to 80 characters."

// `field` is where its form shows a refusal.
pub table Kind | field: Str | message: Text {
  user         | "name"     | message_of<UserName>()
  team         | "name"     | message_of<TeamName>()
  round        | "title"    | message_of<RoundTitle>()
  habit        | "title"    | message_of<HabitTitle>()
}

pub fn check_visible(kind: Kind, name: Str) {
  claim succeeds == is_visible(name)

  if not is_visible(name) { fail calls.invalid(kind.message, field: kind.field) }
}

// A `where` can't take its message from a constant. So this gets it from the type, at build time,
// by reading a blank name.
fn message_of<Name: Json + Owned>() -> Text {
  _ = json.decode<Name>(`""`) catch refusal { return "{refusal.reason}" }
  panic("no name may be blank")
}

// ## What a reader sees

// Two names are the same if these are. That's when they differ only in capitals, in characters that
// show nothing, or in the kind or amount of space around their words.
pub fn key_of(name: Str) -> Text {
  var shown = ""
  for char in name.chars {
    if shows_a_gap(char) {
      shown.push(' ')
    } else if not shows_nothing(char) {
      shown.push_char(char)
    }
  }

  unicode.name_key(unicode.words(shown).join(" "))
}

pub fn is_visible(name: Str) -> Bool { not key_of(name).is_empty() }

// Unicode counts an empty Braille cell and a musical note with no head as symbols.
fn shows_a_gap(char: Char) -> Bool { char.is_space() or char is '\u{2800}' | '\u{1d159}' }

// The last four stand for annotations and embedded objects, which a page doesn't have.
fn shows_nothing(char: Char) -> Bool {
  unicode.category(char) is :control
    or unicode.is_default_ignorable(char)
    or char is '\u{fff9}'..='\u{fffc}'
}
