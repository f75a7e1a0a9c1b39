// The first `keep_count` people would keep the habit.
fn verdict_of(keep_count: Int, guesses: [Size], teammate_count: Size) -> Verdict? {
  answers = List.filled_by(guesses.size, i => {
    Answer { choice: if i < keep_count { :keep } else { :drop }, guess: guesses[i] }
  })

  count(answers, teammate_count).map(counted => counted.verdict())
}

test "there's no tally of fewer than five answers" {
  expect verdict_of(0, [], 6) is none
  expect verdict_of(0, [6, 6, 6, 6], 6) is none
  expect verdict_of(0, [6, 6, 6, 6, 6], 6) == :flagged
}

test "exactly half is neither fewer than half nor more" {
  expect verdict_of(2, [4, 4, 4, 4, 4, 4], 6) == :flagged
  expect verdict_of(3, [4, 4, 4, 4, 4, 4], 6) == :split
  expect verdict_of(2, [3, 3, 3, 3, 3, 3], 6) == :unwanted
  expect verdict_of(4, [3, 3, 3, 3, 3, 3], 6) == :wanted
  expect verdict_of(4, [2, 2, 2, 2, 2, 2], 6) == :underrated
}

test "the middle guess is the median, and not the mean or the one that came third" {
  expect verdict_of(1, [4, 4, 0, 0, 4], 6) == :flagged
  expect verdict_of(1, [3, 3, 6, 6, 3], 6) == :unwanted
}

test "with an even number of guesses, the middle is halfway between two" {
  expect verdict_of(1, [6, 0, 3, 4, 0, 6], 6) == :flagged
  expect verdict_of(1, [6, 0, 2, 4, 0, 6], 6) == :unwanted
}

test "support is measured among those who responded, and guesses among all who were asked" {
  expect verdict_of(3, [15, 15, 15, 15, 15], 19) == :wanted
  expect verdict_of(2, [9, 9, 9, 9, 9], 19) == :unwanted
}
