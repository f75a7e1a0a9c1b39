// Closing a round, which is the one time that everyone's answers are read.
import calls
import server/backend { Now, User }
import server/private_rows
import ../share/tally
import ./access
import ./ballot_rules
import ./round_rows { Ballot, Closing, Finding, Survey }
import ./state { State }

// Replaces the round's ballots with their totals.
export mutation close(user: User, edit db: State, now: Now, round_id: Text) {
  // A facilitator is never refused, however few have responded.
  claim succeeds
    == (old db.rounds.row(round_id) is some(open)
      and open.stage is :answering(_)
      and old db.role_in(open.team_id, user.id) == :facilitator)
  claim if succeeds { db.rounds.row(round_id)?.stage is some(:closed(_)) }

  (viewer, round) = access.round(db, user, round_id)
  viewer.check_facilitator()
  :answering(survey) =
    round.stage else fail calls.invalid("This round isn't open, so it can't be closed.")

  ballots: List<Ballot> = db.ballots.all().under(round_id).values().map(stored => {
    stored.read(private_rows.read_as(stored.owner)) else panic("that's its owner")
  })

  // `State.invariants` keeps this condition true, so `findings_from` has what it requires.
  prove if ballot_rules.has_full_ballots(db) {
    every ballot in ballots { ballot.answers.size == survey.habits.size }
  }

  closing = Closing {
    at: now,
    asked_count: survey.asked_ids.size,
    response_count: ballots.size,
    findings: findings_from(survey, ballots),
  }

  _ = db.rounds.update(round_id, saved => { saved.stage = :closed(closing) })
  _ = db.ballots.remove_range(:under(round_id))
}

fn findings_from(survey: Survey, ballots: [Ballot]) -> List<Finding> {
  require every ballot in ballots { ballot.answers.size == survey.habits.size }
  claim result.size == if ballots.size < 5 { 0 } else { survey.habits.size }

  // Each habit gets the totals of the answers about that habit.
  claim every i, finding in result {
    finding.habit == survey.habits[i]
      and finding.tally.keep_count == ballots.count(ballot => ballot.answers[i].choice == :keep)
      and is_permutation(finding.tally.guesses, ballots.map(ballot => ballot.answers[i].guess))
      and finding.tally.guesses == ballots.map(ballot => ballot.answers[i].guess).sorted()
      and finding.tally.teammate_count == survey.asked_ids.size - 1
  }

  var findings = List<Finding>()
  for i, habit in survey.habits {
    answers = ballots.map(ballot => ballot.answers[i])
    counted = tally.count(answers, survey.teammate_count()) else return []
    findings.push(Finding { habit, tally: counted })
  }

  findings
}
