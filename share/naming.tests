// These build a name from what a reader would see, and then disguise it.

table Letter | small: Str | capital: Str {
  a          | "a"        | "A"
  b          | "b"        | "B"
  e_acute    | "\u{e9}"   | "E\u{301}"
  e          | "e"        | "E"
  zhe        | "\u{436}"  | "\u{416}"
  hyphen     | "-"        | "-"
  laptop     | "💻"       | "💻"
}

table Gap     | text: Str {
  space       | " "
  tab         | "\t"
  line_feed   | "\n"
  next_line   | "\u{85}"
  no_break    | "\u{a0}"
  thin        | "\u{2009}"
  braille     | "\u{2800}"
  ideographic | "\u{3000}"
}

table Ghost       | text: Str {
  nul             | "\u{0}"
  escape          | "\u{1b}"
  delete          | "\u{7f}"
  soft_hyphen     | "\u{ad}"
  zero_width      | "\u{200b}"
  joiner          | "\u{200d}"
  right_to_left   | "\u{202e}"
  word_joiner     | "\u{2060}"
  hangul_filler   | "\u{3164}"
  variation       | "\u{fe0f}"
  byte_order_mark | "\u{feff}"
  object          | "\u{fffc}"
  tag             | "\u{e0041}"
}

type Piece = letter(Letter, is_capital: Bool) | gap(Gap) | ghost(Ghost)

fn typed(pieces: [Piece]) -> Text {
  pieces
    .map(piece => match piece {
      :letter(letter, is_capital) => if is_capital { letter.capital } else { letter.small }
      :gap(gap) => gap.text
      :ghost(ghost) => ghost.text
    })
    .join("")
}

fn words_seen(pieces: [Piece]) -> List<List<Letter>> {
  var words: List<List<Letter>> = [[]]
  for piece in pieces {
    match piece {
      :letter(letter, _) => words[words.size - 1].push(letter)
      :gap(_) => words.push([])
      :ghost(_) => {}
    }
  }

  words.filter(word => not word.is_empty())
}

test "a name is the same as the plain words that a reader sees in it" (pieces: List<Piece>) {
  plain = words_seen(pieces).map(word => word.map(letter => letter.small).join("")).join(" ")
  expect key_of(typed(pieces)) == key_of(plain)
}

test "two names are the same only if a reader sees the same words" (
  before: List<Piece>,
  one: Piece,
  another: Piece,
  after: List<Piece>,
) {
  (first, second) = (before + [one] + after, before + [another] + after)
  expect (key_of(typed(first)) == key_of(typed(second)))
    == (words_seen(first) == words_seen(second))
}

test "a name is visible if a reader sees a word in it" (pieces: List<Piece>) {
  expect is_visible(typed(pieces)) == not words_seen(pieces).is_empty()
}

// An accent has to be joined to its letter after what's between them has gone.
expect key_of("Cafe\u{200b}\u{301}") == key_of("café")
