// Starting a round, and what its team sees of it at each stage.
import calls
import server/backend { Tx, User }
import ./access
import ./nominations
import ./nominations { ListedNomination }
import ./round_rows { Round }
import ./state { State }

pub type RoundTitle = round_rows.RoundTitle

// How far a round has got, as a list shows it.
pub type Progress = | nominating

pub data RoundSummary { key id: Text, title: Text, progress: Progress }

fn summary(id: Str, round: Round) -> RoundSummary {
  RoundSummary { id, title: round.title, progress: :nominating }
}

// Gives the newest first.
export query list(user: User, db: State, team_id: Text) -> List<RoundSummary> {
  access.rounds(db, access.seat(db, user, team_id)).map(((id, round)) => summary(id, round))
}

pub type ShownStage = | nominating(List<ListedNomination>)

pub data ShownRound {
  key id: Text,
  title: Text,
  team_id: Text,
  team_name: Text,
  is_facilitator: Bool,
  stage: ShownStage,
}

export query one(user: User, db: State, round_id: Text) -> ShownRound {
  (viewer, round) = access.round(db, user, round_id)
  ShownRound {
    id: round_id,
    title: round.title,
    team_id: round.team_id,
    team_name: access.team(db, viewer).name,
    is_facilitator: viewer.is_facilitator(),
    stage: :nominating(nominations.listed(db, viewer, round_id)),
  }
}

// Returns the new round's id.
export mutation start(
  user: User,
  edit db: State,
  edit tx: Tx,
  team_id: Text,
  title: RoundTitle,
) -> Text {
  access.seat(db, user, team_id).check_facilitator()
  if db.rounds.find(it => it.under_way, team_id) is not none {
    fail calls.invalid("This team already has a round under way.")
  }

  round_id = tx.new_id()
  db.rounds.insert(round_id, Round { team_id, title })
  round_id
}

export mutation delete(user: User, edit db: State, round_id: Text) {
  (viewer, _) = access.round(db, user, round_id)
  viewer.check_facilitator()
  nominations.remove_all(edit db, round_id)
  db.rounds.remove(round_id)
}
