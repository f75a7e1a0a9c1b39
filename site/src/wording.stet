// How a result is put into words, wherever it's shown.
import ../../share/tally { Tally, Verdict }
import ../../src/decisions { Outcome }
import ../../src/results { HabitResult }

pub table verdict_label(verdict: Verdict) -> Str {
  :flagged    => "Kept out of politeness"
  :unwanted   => "Not wanted"
  :split      => "Evenly split"
  :underrated => "Quietly liked"
  :wanted     => "Wanted"
}

pub table verdict_meaning(verdict: Verdict) -> Str {
  :flagged    => "Most would drop it, while believing that most would keep it."
  :unwanted   => "Most would drop it, and that's no great surprise."
  :split      => "Half would keep it, and half would drop it."
  :underrated => "Most would keep it, while believing that most would drop it."
  :wanted     => "Most would keep it, and that's no great surprise."
}

pub const uncertain_label = "Uncertain"

pub view VerdictBadges(verdict: Verdict, is_uncertain: Bool) {
  <span class="verdict">
    <span
      class="badge"
      class.flag={verdict is :flagged}
      class.success={verdict is :wanted | :underrated}
    >
      {verdict_label(verdict)}
    </span>
    if is_uncertain { " " <span class="badge uncertain">{uncertain_label}</span> }
  </span>
}

// The share of the responses that would keep the habit, from 0 to 1.
pub fn real_support(counted: Tally) -> F64 {
  F64(counted.keep_count) / F64(counted.response_count())
}

// The middle guess as a share of a person's teammates, from 0 to 1.
pub fn imagined_support(counted: Tally) -> F64 {
  F64(counted.twice_middle_guess()) / F64(2 * counted.teammate_count)
}

pub fn real_figure(counted: Tally) -> Text { "{counted.keep_count} of {counted.response_count()}" }

pub fn imagined_figure(counted: Tally) -> Text {
  twice = counted.twice_middle_guess()
  "{twice / 2}{if twice % 2 == 1 { ".5" } else { "" }} of {counted.teammate_count}"
}

pub fn figures(counted: Tally) -> Text {
  "{real_figure(counted)} would keep it, and the middle guess was {imagined_figure(counted)} teammates"
}

// Returns none if everyone responded.
pub fn possible_support(counted: Tally) -> Text? {
  if counted.missing_count() == 0 { return none }
  most = counted.keep_count + counted.missing_count()
  "Of all {counted.asked_count()} asked, {counted.keep_count} to {most} would keep it"
}

pub fn headline(habits: [HabitResult]) -> Text {
  sure_count = habits.count(it => it.verdict is :flagged and not it.is_uncertain)
  unsure_count = habits.count(it => it.verdict is :flagged and it.is_uncertain)
  sure = "{sure_count.with_noun("habit is", "habits are")} being kept out of politeness"
  match (sure_count, unsure_count) {
    (0, 0) if habits.any(it => it.is_uncertain) => "No habit was flagged"
    (0, 0) => "No habit is being kept just out of politeness"
    (0, _) => "{unsure_count.with_noun("habit", "habits")} may be kept out of politeness"
    (_, 0) => sure
    else => "{sure}, and {unsure_count} more may be"
  }
}

pub table outcome_choice(outcome: Outcome) -> Str {
  :kept    => "Keep it"
  :changed => "Change it"
  :paused  => "Pause it"
  :dropped => "Drop it"
}

pub table outcome_label(outcome: Outcome) -> Str {
  :kept    => "Kept"
  :changed => "Changed"
  :paused  => "Paused"
  :dropped => "Dropped"
}

pub view OutcomeBadge(outcome: Outcome) {
  <span class="badge primary">{outcome_label(outcome)}</span>
}
