// How far each of a team's rounds has got, as a list shows it.
import server/backend { User }
import ./access
import ./access { Seat }
import ./round_rows { Deadline, Finding, Round }
import ./state { State }

pub type Progress =
  | nominating(habit_count: Int)
  | answering(response_count: Int, asked_count: Int, awaits_me: Bool)
  | no_results(closed_at: Moment)
  | results(closed_at: Moment, habit_count: Int, flags: Flags, decided_count: Int)

// How many habits were flagged, by whether the missing responses could have changed that.
pub data Flags { sure_count: Int, unsure_count: Int }

pub data RoundSummary {
  key id: Text,
  title: Text,
  progress: Progress,
  is_under_way: Bool,
  deadline: Deadline?,
}

// Whether this is one of the team's rounds, with the figures that are saved for it.
pub spec fn RoundSummary.is_true(self, db: State, team_id: Str) -> Bool {
  round = db.rounds.row(@id) else return false
  round.team_id == team_id and round.deadline == @deadline and match (round.stage, @progress) {
    (:nominating, :nominating(habit_count)) => habit_count == db.nominations.count_in(:under(@id))
    (:answering(survey), :answering(response_count, asked_count, _)) =>
      response_count == db.ballots.count_in(:under(@id)) and asked_count == survey.asked_ids.size
    (:closed(closing), :no_results(closed_at)) =>
      closed_at == closing.at and closing.findings.is_empty()
    (:closed(closing), :results(closed_at, habit_count, flags, decided_count)) => closed_at
        == closing.at
      and habit_count == closing.findings.size
      and habit_count > 0
      and flags.sure_count == closing.findings.count(
        it => it.tally.verdict() == :flagged and not it.tally.is_uncertain()
      )
      and flags.unsure_count
        == closing.findings.count(it => it.tally.verdict() == :flagged and it.tally.is_uncertain())
      and decided_count == db.decisions.count_in(:under(@id))
    else => false
  }
}

// Gives the newest first.
export query list(user: User, db: State, team_id: Text) -> List<RoundSummary> {
  claim succeeds == (db.role_in(team_id, user.id) is not none)
  claim if succeeds {
    every it in result { it.is_true(db, team_id) }
  }

  // None is left out.
  claim every id: Text {
    if succeeds and db.rounds.row(id)?.team_id == team_id {
      any it in result { it.id == id }
    }
  }

  viewer = access.seat(db, user, team_id)
  access.rounds(db, viewer).map(((id, round)) => summary(db, viewer, id, round))
}

pub fn latest(db: State, viewer: Seat) -> RoundSummary? {
  claim if result is some(it) { it.is_true(db, viewer.team_id) }

  all_rounds = access.rounds(db, viewer)
  (id, round) = try all_rounds.first()
  summary(db, viewer, id, round)
}

pub fn summary(db: State, viewer: Seat, id: Str, round: Round) -> RoundSummary {
  claim if db.rounds.row(id) == round { result.is_true(db, round.team_id) }

  RoundSummary {
    id,
    title: round.title,
    progress: progress_of(db, viewer, id, round),
    is_under_way: round.stage is not :closed(_),
    deadline: round.deadline,
  }
}

fn progress_of(db: State, viewer: Seat, id: Str, round: Round) -> Progress {
  match round.stage {
    :nominating => :nominating(db.nominations.count_under(id))
    :answering(survey) => {
      awaits_me = viewer.is_asked(survey) and access.own_ballot(db, viewer, id) is none
      :answering(db.ballots.count_under(id), survey.asked_ids.size, awaits_me)
    }
    :closed(closing) if closing.findings.is_empty() => :no_results(closing.at)
    :closed(closing) => {
      flags = flags_in(closing.findings)
      :results(closing.at, closing.findings.size, flags, db.decisions.count_under(id))
    }
  }
}

fn flags_in(findings: [Finding]) -> Flags {
  flagged_count = findings.count(it => it.tally.verdict() is :flagged)
  unsure_count = findings.count(it => it.tally.verdict() is :flagged and it.tally.is_uncertain())
  Flags { sure_count: flagged_count - unsure_count, unsure_count }
}
