// What's saved about a round.
import server/store
import ../share/naming { HabitTitle, RoundTitle }
import ../share/tally { Answer, Tally, min_responses }

pub type HabitNote = Text where it.char_count() <= 200, "Keep the details to 200 characters."

pub data Habit { title: HabitTitle, note: HabitNote = "" }

// Everyone has to answer about every habit, so the list mustn't wear them out.
pub const max_habits = 30

pub data Nomination { habit: Habit, nominator_id: Text }

// What's being asked, and of whom. From here on, a habit is known by its position in `habits`.
pub data Survey { habits: List<Habit>, asked_ids: List<Text> }
  where not habits.is_empty() and asked_ids.size >= min_responses

// How many others each person guesses about.
pub fn Survey.teammate_count(self) -> Size { @asked_ids.size - 1 }

// One person's response, with an answer for each of the survey's habits.
pub data Ballot { answers: List<Answer> }

pub data Finding { habit: Habit, tally: Tally }

// All that's left of a round once it has closed. Only this stage has a place for results.
pub data Closing { at: Moment, asked_count: Size, response_count: Size, findings: List<Finding> }

pub type Stage = nominating | answering(Survey) | closed(Closing)

// One that has lapsed came with too few responses, and will never close its round.
pub data Deadline { at: Moment, has_lapsed: Bool = false }

// Only an open round has a deadline.
pub data Round {
  team_id: Text,
  title: RoundTitle,
  stage: Stage = :nominating,
  deadline: Deadline? = none,
}

pub fn Round.has_result_at(self, position: Int) -> Bool {
  @stage is :closed(closing) and 0 <= position < closing.findings.size
}

// The deadline's time, if that has come and the round hasn't yet been closed or marked overdue.
pub fn Round.due_deadline(self, now: Moment) -> Moment? {
  deadline = try @deadline
  if not deadline.has_lapsed and deadline.at <= now { deadline.at } else { none }
}

pub data RoundIndexes { team: store.Index<Text>, under_way: store.Index<Text>, deadline: store.Due }

pub RoundIndexes is store.Indexes<Text, Round> {
  fn add_keys(edit self, _id: Text, round: Round) {
    @team.add(round.team_id)
    if round.stage is not :closed(_) { @under_way.add_unique(round.team_id) }
    if round.deadline is some(due) and not due.has_lapsed { @deadline.add(due.at) }
  }
}

// When an open round's reminders are next due, and when they last went out. It doesn't say to whom.
pub data Reminders { due_at: Moment?, last_at: Moment? }

pub data ReminderIndexes { due: store.Due }

pub ReminderIndexes is store.Indexes<Text, Reminders> {
  fn add_keys(edit self, _round_id: Text, planned: Reminders) { @due.add(planned.due_at) }
}

pub type Outcome = kept | changed | paused | dropped

pub type DecisionNote = Text where it.char_count() <= 1_000, "Keep the note to 1,000 characters."

pub data Decision { outcome: Outcome, note: DecisionNote = "" }
pub data RecordedDecision { decision: Decision, at: Moment }
