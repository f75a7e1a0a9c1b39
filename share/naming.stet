// What a reader can see of a name. Names are saved as they're typed, and only judged by this.
import calls
import unicode

// Two names are the same if these are. That's when they differ only in capitals, in characters that
// show nothing, or in the kind or amount of space around their words.
pub fn key_of(name: Str) -> Text {
  var shown = ""
  for char in name.chars {
    if shows_a_gap(char) {
      shown.push(' ')
    } else if not shows_nothing(char) {
      shown.push_char(char)
    }
  }

  unicode.name_key(unicode.words(shown).join(" "))
}

pub fn is_visible(name: Str) -> Bool { not key_of(name).is_empty() }

// The types of names can't refuse one that shows nothing, since saved ones still have to be read.
// So a mutation calls this, with the message that the type gives for a blank.
pub fn check_visible(name: Str, message: Str, field: Str) {
  claim succeeds == is_visible(name)

  if not is_visible(name) { fail calls.invalid(message, field) }
}

// Unicode counts an empty Braille cell and a musical note with no head as symbols.
fn shows_a_gap(char: Char) -> Bool { char.is_space() or char is '\u{2800}' | '\u{1d159}' }

// The last four stand for annotations and embedded objects, which a page doesn't have.
fn shows_nothing(char: Char) -> Bool {
  unicode.category(char) is :control
    or unicode.is_default_ignorable(char)
    or char is '\u{fff9}'..='\u{fffc}'
}
