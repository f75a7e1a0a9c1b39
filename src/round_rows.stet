// What's saved about a round.
import server/store

pub type RoundTitle = Text
  where not it.is_blank() and it.char_count() <= 80, "Enter a title of up to 80 characters."

pub type Stage = | nominating

pub data Round { team_id: Text, title: RoundTitle, stage: Stage = :nominating }

pub data RoundIndexes { team: store.Index<Text>, under_way: store.Index<Text> }

pub RoundIndexes is store.Indexes<Text, Round> {
  fn add_keys(edit self, _id: Text, round: Round) {
    @team.add(round.team_id)
    @under_way.add_unique(round.team_id)
  }
}
