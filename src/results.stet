// What a team sees of a closed round.
import ../share/tally { Tally, Verdict }
import ./round_rows { Closing, Decision, Finding, Habit }
import ./state { State }

// `position` is the habit's place in the round's list.
pub data HabitResult {
  key position: Int,
  habit: Habit,
  tally: Tally,
  verdict: Verdict,
  is_uncertain: Bool,
  decision: Decision?,
}

// `habits` is empty if too few people responded.
pub data Results {
  closed_at: Moment,
  asked_count: Int,
  response_count: Int,
  habits: List<HabitResult>,
}

// Whether this lists each of the round's habits once, with what was saved about that habit.
pub spec fn Results.shows(self, db: State, round_id: Str, closing: Closing) -> Bool {
  @closed_at == closing.at
    and @asked_count == closing.asked_count
    and @response_count == closing.response_count
    and is_permutation(@habits.map(it => it.position), range_list(0, closing.findings.size))
    and every it in @habits {
      closing.findings.get(it.position) is some(finding) and it.shows(db, round_id, finding)
    }
}

spec fn HabitResult.shows(self, db: State, round_id: Str, finding: Finding) -> Bool {
  @habit == finding.habit
    and @tally == finding.tally
    and @verdict == finding.tally.verdict()
    and @is_uncertain == finding.tally.is_uncertain()
    and @decision == db.decisions.row((round_id, @position))?.decision
}

// The flagged habits come first, and then the others from the least wanted to the most.
pub fn shown(db: State, round_id: Str, closing: Closing) -> Results {
  claim result.shows(db, round_id, closing)

  var habits = List<HabitResult>()
  for position, finding in closing.findings {
    invariant habits.size == position and every i, it in habits {
      it.position == i and it.shows(db, round_id, closing.findings[i])
    }

    habits.push(HabitResult {
      position,
      habit: finding.habit,
      tally: finding.tally,
      verdict: finding.tally.verdict(),
      is_uncertain: finding.tally.is_uncertain(),
      decision: db.decisions.get((round_id, position))?.decision,
    })
  }

  Results {
    closed_at: closing.at,
    asked_count: closing.asked_count,
    response_count: closing.response_count,
    habits: habits.sorted_by(it => (it.verdict is not :flagged, it.tally.keep_count)),
  }
}
