// What's saved about a round.
import server/store

pub type RoundTitle = Text
  where not it.is_blank() and it.char_count() <= 80, "Enter a title of up to 80 characters."

pub type HabitTitle = Text
  where not it.is_blank() and it.char_count() <= 80, "Name the habit, in up to 80 characters."

pub type HabitNote = Text where it.char_count() <= 200, "Keep the details to 200 characters."

pub data Habit { title: HabitTitle, note: HabitNote = "" }

// Everyone has to answer about every habit, so the list mustn't wear them out.
pub const max_habits = 30

pub data Nomination { habit: Habit, nominator_id: Text }

pub type Stage = | nominating

pub data Round { team_id: Text, title: RoundTitle, stage: Stage = :nominating }

pub data RoundIndexes { team: store.Index<Text>, under_way: store.Index<Text> }

pub RoundIndexes is store.Indexes<Text, Round> {
  fn add_keys(edit self, _id: Text, round: Round) {
    @team.add(round.team_id)
    @under_way.add_unique(round.team_id)
  }
}
