// The first `keep_count` people would keep the habit.
fn verdict_of(keep_count: Int, guesses: [Size], teammate_count: Size) -> Verdict? {
  answers = List.filled_by(guesses.size, i => {
    Answer { choice: if i < keep_count { :keep } else { :drop }, guess: guesses[i] }
  })

  count(answers, teammate_count).map(counted => counted.verdict())
}

test "there's no tally of fewer than five answers" {
  expect verdict_of(0, [], 6) is none
  expect verdict_of(0, [6, 6, 6, 6], 6) is none
  expect verdict_of(0, [6, 6, 6, 6, 6], 6) == :flagged
}

test "exactly half is neither fewer than half nor more" {
  expect verdict_of(2, [4, 4, 4, 4, 4, 4], 6) == :flagged
  expect verdict_of(3, [4, 4, 4, 4, 4, 4], 6) == :split
  expect verdict_of(2, [3, 3, 3, 3, 3, 3], 6) == :unwanted
  expect verdict_of(4, [3, 3, 3, 3, 3, 3], 6) == :wanted
  expect verdict_of(4, [2, 2, 2, 2, 2, 2], 6) == :underrated
}

test "the middle guess is the median, and not the mean or the one that came third" {
  expect verdict_of(1, [4, 4, 0, 0, 4], 6) == :flagged
  expect verdict_of(1, [3, 3, 6, 6, 3], 6) == :unwanted
}

test "with an even number of guesses, the middle is halfway between two" {
  expect verdict_of(1, [6, 0, 3, 4, 0, 6], 6) == :flagged
  expect verdict_of(1, [6, 0, 2, 4, 0, 6], 6) == :unwanted
}

test "support is measured among those who responded, and guesses among all who were asked" {
  expect verdict_of(3, [15, 15, 15, 15, 15], 19) == :wanted
  expect verdict_of(2, [9, 9, 9, 9, 9], 19) == :unwanted
}

fn is_uncertain_with(keep_count: Size, guesses: List<Size>, asked_count: Size) -> Bool {
  Tally { keep_count, guesses, teammate_count: asked_count - 1 }.is_uncertain()
}

test "one missing response can change a label by its answer, or by its guess alone" {
  expect not is_uncertain_with(1, [2, 4, 5, 5, 6, 6], 7)
  expect is_uncertain_with(2, [0, 2, 3, 4, 5, 6], 7)
  expect not is_uncertain_with(1, [0, 1, 3, 3, 5, 6], 7)
  expect is_uncertain_with(3, [2, 4, 4, 5, 5, 6], 7)
}

test "a result is uncertain if the missing response could make it exactly half" {
  expect [1, 2, 3, 4].map(keep_count => is_uncertain_with(keep_count, [4, 4, 4, 4, 4], 6))
    == [false, true, true, false]
  expect not is_uncertain_with(each(0, 1, 2, 3, 4, 5, 6), [4, 4, 4, 4, 4, 4], 6)
}

// A slow model of `is_uncertain`: each who is missing tries every answer and every guess.
fn could_end_otherwise(answers: List<Answer>, teammate_count: Size, label: Verdict) -> Bool {
  if answers.size > teammate_count { return count(answers, teammate_count)?.verdict() != label }
  for choice in Choice.all {
    for guess in 0..=teammate_count {
      if could_end_otherwise(answers + [Answer { choice, guess }], teammate_count, label) {
        return true
      }
    }
  }

  false
}

type UpToThree = Int where 0 <= it <= 3

test "a result is uncertain just when some way of filling it in has another label" (
  drawn: [(Choice, u8); 8],
  extra_count: UpToThree,
  missing_count: UpToThree,
) {
  teammate_count = Size(4 + extra_count + missing_count)
  answers = drawn[..5 + extra_count].map(((choice, guess)) => {
    Answer { choice, guess: Size(Int(guess) % (teammate_count + 1)) }
  })

  counted = count(answers, teammate_count) else panic("there are five")
  expect counted.is_uncertain() == could_end_otherwise(answers, teammate_count, counted.verdict())
}
