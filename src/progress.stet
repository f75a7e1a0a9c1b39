// How far each of a team's rounds has got, as a list shows it.
import server/backend { User }
import ./access
import ./access { Seat }
import ./round_rows { Round }
import ./state { State }

pub type Progress =
  | nominating(habit_count: Int)
  | answering(response_count: Int, asked_count: Int, awaits_me: Bool)
  | no_results(closed_at: Moment)
  | results(closed_at: Moment, habit_count: Int, flagged_count: Int, decided_count: Int)

pub data RoundSummary { key id: Text, title: Text, progress: Progress, is_under_way: Bool }

// Gives the newest first.
export query list(user: User, db: State, team_id: Text) -> List<RoundSummary> {
  viewer = access.seat(db, user, team_id)
  access.rounds(db, viewer).map(((id, round)) => summary(db, viewer, id, round))
}

pub fn latest(db: State, viewer: Seat) -> RoundSummary? {
  all_rounds = access.rounds(db, viewer)
  (id, round) = try all_rounds.first()
  summary(db, viewer, id, round)
}

pub fn summary(db: State, viewer: Seat, id: Str, round: Round) -> RoundSummary {
  RoundSummary {
    id,
    title: round.title,
    progress: progress_of(db, viewer, id, round),
    is_under_way: round.stage is not :closed(_),
  }
}

fn progress_of(db: State, viewer: Seat, id: Str, round: Round) -> Progress {
  match round.stage {
    :nominating => :nominating(db.nominations.count_under(id))
    :answering(survey) => {
      awaits_me = viewer.is_asked(survey) and access.own_ballot(db, viewer, id) is none
      :answering(db.ballots.count_under(id), survey.asked_ids.size, awaits_me)
    }
    :closed(closing) if closing.findings.is_empty() => :no_results(closing.at)
    :closed(closing) => {
      flagged_count = closing.findings.count(finding => finding.tally.verdict() is :flagged)
      :results(closing.at, closing.findings.size, flagged_count, db.decisions.count_under(id))
    }
  }
}
