// What a team sees of a closed round.
import ../share/tally { Tally, Verdict }
import ./round_rows { Closing, Decision, Habit }
import ./state { State }

// `position` is the habit's place in the round's list.
pub data HabitResult {
  key position: Int,
  habit: Habit,
  tally: Tally,
  verdict: Verdict,
  decision: Decision?,
}

// `habits` is empty if too few people responded.
pub data Results {
  closed_at: Moment,
  asked_count: Int,
  response_count: Int,
  habits: List<HabitResult>,
}

// The flagged habits come first, and then the others from the least wanted to the most.
pub fn shown(db: State, round_id: Str, closing: Closing) -> Results {
  var habits = List<HabitResult>()
  for position, finding in closing.findings {
    habits.push(HabitResult {
      position,
      habit: finding.habit,
      tally: finding.tally,
      verdict: finding.tally.verdict(),
      decision: db.decisions.get((round_id, position))?.decision,
    })
  }

  Results {
    closed_at: closing.at,
    asked_count: closing.asked_count,
    response_count: closing.response_count,
    habits: habits.sorted_by(it => (it.verdict is not :flagged, it.tally.keep_count)),
  }
}
