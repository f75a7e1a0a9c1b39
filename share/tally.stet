// How a round's answers about one habit are counted, and what the count is taken to mean.

// With fewer responses than this, a total would say too much about each person.
pub const min_responses = 5

pub type Choice = keep | drop

// `guess` is how many of their teammates the person thinks would keep the habit.
pub data Answer { choice: Choice, guess: Size }

// All that's kept of the answers about a habit. The guesses are sorted, so their order says nothing
// about who made them. Each is out of `teammate_count`, which is everyone else who was asked.
pub data Tally { keep_count: Size, guesses: List<Size>, teammate_count: Size }
  where guesses.size >= min_responses
    and keep_count <= guesses.size
    and teammate_count > 0
    and guesses.is_sorted()

// Returns none if there are too few answers to show.
pub fn count(answers: [Answer], teammate_count: Size) -> Tally? {
  require teammate_count > 0
  claim (result is none) == (answers.size < 5)
  claim if result is some(counted) {
    counted.keep_count == answers.count(answer => answer.choice == :keep)
      and is_permutation(counted.guesses, answers.map(answer => answer.guess))
      and counted.guesses == answers.map(answer => answer.guess).sorted()
      and counted.teammate_count == teammate_count
  }

  if answers.size < min_responses { return none }
  Tally {
    keep_count: answers.count(answer => answer.choice == :keep),
    guesses: answers.map(answer => answer.guess).sorted(),
    teammate_count,
  }
}

pub fn Tally.response_count(self) -> Size { @guesses.size }

// The median may be halfway between two guesses. Doubling it keeps it whole, so that comparing it
// with half the team needs no rounding.
pub fn Tally.twice_middle_guess(self) -> Int {
  claim any low in @guesses {
    any high in @guesses {
      is_lower_middle(low, @guesses) and is_upper_middle(high, @guesses) and result == low + high
    }
  }

  (low, high) = (@guesses[(@guesses.size - 1) / 2], @guesses[@guesses.size / 2])
  proof sorted_guess_ranks(@guesses, (@guesses.size - 1) / 2)
  proof sorted_guess_ranks(@guesses, @guesses.size / 2)
  prove is_lower_middle(low, @guesses) and is_upper_middle(high, @guesses)
  low + high
}

// These two find the middle by counting, so they share no index and no sort with the code. With an
// odd number of guesses, they're the same guess.
spec fn is_lower_middle(middle: Int, guesses: [Size]) -> Bool {
  2 * guesses.count(guess => guess < middle) < guesses.size
    and 2 * guesses.count(guess => guess > middle) <= guesses.size
}

spec fn is_upper_middle(middle: Int, guesses: [Size]) -> Bool {
  2 * guesses.count(guess => guess > middle) < guesses.size
    and 2 * guesses.count(guess => guess < middle) <= guesses.size
}

pub type Verdict = flagged | unwanted | split | underrated | wanted

pub fn Tally.verdict(self) -> Verdict {
  spec responses = @guesses.size
  spec drop_count = responses - @keep_count
  spec expect_most_to_keep = @guesses.count(guess => 2 * guess > @teammate_count)

  // The brief's rule.
  claim (result == :flagged)
    == (2 * @keep_count < responses and @twice_middle_guess() > @teammate_count)

  // A team is never told that it's only being polite if half of it wants the habit, or if most of
  // it could tell that the others don't.
  claim if result == :flagged {
    drop_count > @keep_count and 2 * expect_most_to_keep >= responses
  }

  // Nor is a habit missed that most would drop while most believe that the others would keep it.
  claim if drop_count > @keep_count and 2 * expect_most_to_keep > responses { result == :flagged }

  // The other labels, which go by the same two halves.
  claim (result == :split) == (@keep_count == drop_count)
  claim (result is :underrated | :wanted) == (@keep_count > drop_count)
  claim (result == :underrated)
    == (@keep_count > drop_count and @twice_middle_guess() < @teammate_count)

  proof sorted_guesses_split(@guesses, @teammate_count, (responses - 1) / 2)
  proof sorted_guesses_split(@guesses, @teammate_count, responses / 2)
  verdict_for(
    real: against_half(2 * @keep_count, @response_count()),
    imagined: against_half(@twice_middle_guess(), @teammate_count),
  )
}

type Level = below_half | half | above_half

fn against_half(twice_part: Int, whole: Int) -> Level {
  if twice_part < whole { :below_half } else if twice_part > whole { :above_half } else { :half }
}

table verdict_for(real: Level, imagined: Level) -> Verdict {
  :below_half | :above_half => :flagged
  :below_half | _           => :unwanted
  :half       | _           => :split
  :above_half | :below_half => :underrated
  :above_half | _           => :wanted
}

// ## What the missing responses could have changed

pub fn Tally.asked_count(self) -> Int { @teammate_count + 1 }

// How many were asked and didn't respond.
pub fn Tally.missing_count(self) -> Int { max(0, @asked_count() - @response_count()) }

// Whether the missing responses could have given the habit another verdict. Each verdict covers
// one stretch of real support and one of imagined, so it's enough to try the two extremes.
pub fn Tally.is_uncertain(self) -> Bool {
  // It's uncertain exactly when some answers from those who are missing would change the verdict.
  claim result == any missing: List<Answer> {
    @could_be_missing(missing) and @with_answers(missing).verdict() != @verdict()
  }

  // A team is never told for sure that it's only being polite if half of it may want the habit.
  claim if @verdict() == :flagged and not result {
    2 * (@guesses.size - @keep_count) > @teammate_count + 1
  }

  // Nor is doubt cast on a result that has everyone's response.
  claim if @guesses.size > @teammate_count { not result }

  least = List.filled(@missing_count(), Answer { choice: :drop, guess: 0 })
  most = List.filled(@missing_count(), Answer { choice: :keep, guess: @teammate_count })
  (lowest, highest) = (@with_answers(least), @with_answers(most))
  prove @could_be_missing(least) and @could_be_missing(most)
  prove every missing: List<Answer> {
    if @could_be_missing(missing) and @with_answers(missing) returns full {
      lowest.twice_middle_guess() <= full.twice_middle_guess() <= highest.twice_middle_guess()
    }
  } by {
    higher_guesses_raise_middle(self, least, missing)
    higher_guesses_raise_middle(self, missing, most)
  }

  lowest.verdict() != @verdict() or highest.verdict() != @verdict()
}

// Whether this has a possible answer from each person who was asked and didn't respond.
spec fn Tally.could_be_missing(self, answers: [Answer]) -> Bool {
  answers.size == max(0, @teammate_count + 1 - @guesses.size)
    and every answer in answers { answer.guess <= @teammate_count }
}

// The tally that there would have been if these answers had come in too.
fn Tally.with_answers(self, more: [Answer]) -> Tally {
  claim result.keep_count == @keep_count + more.count(answer => answer.choice == :keep)
  claim is_permutation(result.guesses, @guesses + more.map(answer => answer.guess))
  claim result.teammate_count == @teammate_count

  Tally {
    keep_count: @keep_count + more.count(answer => answer.choice == :keep),
    guesses: (@guesses + more.map(answer => answer.guess)).sorted(),
    teammate_count: @teammate_count,
  }
}

// ## Lemmas

// If each of the added guesses is raised or left alone, the middle guess can't fall.
proof fn higher_guesses_raise_middle(counted: Tally, lower: [Answer], higher: [Answer]) {
  require lower.size == higher.size
  require every i, answer in lower { answer.guess <= higher[i].guess }
  claim if counted.with_answers(lower) returns low and counted.with_answers(higher) returns high {
    low.twice_middle_guess() <= high.twice_middle_guess()
  }

  if counted.with_answers(lower) returns low and counted.with_answers(higher) returns high {
    prove every limit: Int {
      low.guesses.count(guess => guess > limit) <= high.guesses.count(guess => guess > limit)
    } by {
      more_are_over(lower, higher, limit)
    }

    rank_is_no_higher(low.guesses, high.guesses, (low.guesses.size - 1) / 2)
    rank_is_no_higher(low.guesses, high.guesses, low.guesses.size / 2)
  }
}

proof fn more_are_over(lower: [Answer], higher: [Answer], limit: Int) {
  require lower.size == higher.size
  require every i, answer in lower { answer.guess <= higher[i].guess }
  claim lower.count(answer => answer.guess > limit) <= higher.count(answer => answer.guess > limit)

  if lower.size > 0 { more_are_over(lower[1..], higher[1..], limit) }
}

// The guess in one place is no higher than another list's, unless more of its guesses are over
// that.
proof fn rank_is_no_higher(low: [Size], high: [Size], at: Int) {
  require low.is_sorted() and high.is_sorted() and low.size == high.size and 0 <= at < low.size
  require low.count(guess => guess > high[at]) <= high.count(guess => guess > high[at])
  claim low[at] <= high[at]

  sorted_guess_ranks(high, at)
  prove low.count(guess => guess > high[at])
    == low[..at].count(guess => guess > high[at]) + low[at..].count(guess => guess > high[at])
}

// In a sorted list, the guesses that are over half are the last ones.
proof fn sorted_guesses_split(guesses: [Size], whole: Size, at: Int) {
  require guesses.is_sorted() and 0 <= at < guesses.size
  claim (2 * guesses[at] > whole)
    == (guesses.count(guess => 2 * guess > whole) >= guesses.size - at)

  prove guesses.count(guess => 2 * guess > whole)
    == guesses[..at].count(guess => 2 * guess > whole)
      + guesses[at..].count(guess => 2 * guess > whole)
}

// In a sorted list, only earlier guesses can be lower than this one, and only later ones higher.
proof fn sorted_guess_ranks(guesses: [Size], at: Int) {
  require guesses.is_sorted() and 0 <= at < guesses.size
  claim guesses.count(guess => guess < guesses[at]) <= at
  claim guesses.count(guess => guess > guesses[at]) < guesses.size - at

  prove guesses.count(guess => guess < guesses[at])
    == guesses[..at].count(guess => guess < guesses[at])
      + guesses[at..].count(guess => guess < guesses[at])
  prove guesses.count(guess => guess > guesses[at])
    == guesses[..at + 1].count(guess => guess > guesses[at])
      + guesses[at + 1..].count(guess => guess > guesses[at])
}
