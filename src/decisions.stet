// What a team decides to do about each habit, once it has seen the results.
import calls { Edit }
import server/backend { Now, User }
import ../share/tally { Verdict }
import ./access
import ./state { State }
import ./round_rows { Habit, RecordedDecision }

pub type Decision = round_rows.Decision
pub type Outcome = round_rows.Outcome

// Records a decision, or revises one. It's an Edit so that two facilitators can't overwrite each
// other unawares.
export mutation record(
  user: User,
  edit db: State,
  now: Now,
  round_id: Text,
  position: Int,
  decision: Edit<Decision?>,
) -> Decision? {
  // It's saved as it was typed, for that habit and no other.
  claim if succeeds {
    decision.over((old db).decisions.row((round_id, position))?.decision) returns typed
      and db.decisions.row((round_id, position))?.decision == typed
      and every key: (Text, Int) {
        key == (round_id, position) or db.decisions.row(key) == (old db).decisions.row(key)
      }
  }

  (viewer, round) = access.round(db, user, round_id)
  viewer.check_facilitator()
  if not round.has_result_at(position) {
    fail calls.invalid("A decision can only be recorded for a habit that has a result.")
  }

  decided = decision.over(db.decisions.get((round_id, position))?.decision)
    else fail calls.invalid("Choose what the team has decided.", field: "outcome")
  db.decisions.put((round_id, position), RecordedDecision { decision: decided, at: now })
  decided
}

pub data LogEntry {
  round_id: Text,
  round_title: Text,
  position: Int,
  habit: Habit,
  verdict: Verdict,
  is_uncertain: Bool,
  decision: Decision,
  at: Moment,
}

// Whether this is what the team recorded, beside the verdict on that same habit.
spec fn LogEntry.is_true(self, db: State, team_id: Str) -> Bool {
  db.rounds.row(@round_id) is some(round)
    and round.team_id == team_id
    and round.stage is :closed(closing)
    and closing.findings.get(@position) is some(finding)
    and @habit == finding.habit
    and @verdict == finding.tally.verdict()
    and @is_uncertain == finding.tally.is_uncertain()
    and db.decisions.row((@round_id, @position))
      == RecordedDecision { decision: @decision, at: @at }
}

// Gives the newest round's decisions first.
export query log(user: User, db: State, team_id: Text) -> List<LogEntry> {
  claim succeeds == (db.role_in(team_id, user.id) is not none)
  claim if succeeds {
    every entry in result { entry.is_true(db, team_id) }
  }

  var entries = List<LogEntry>()
  for (round_id, round) in access.rounds(db, access.seat(db, user, team_id)) {
    :closed(closing) = round.stage else continue
    for position, finding in closing.findings {
      recorded = db.decisions.get((round_id, position)) else continue
      entries.push(LogEntry {
        round_id,
        round_title: round.title,
        position,
        habit: finding.habit,
        verdict: finding.tally.verdict(),
        is_uncertain: finding.tally.is_uncertain(),
        decision: recorded.decision,
        at: recorded.at,
      })
    }
  }

  entries
}
