// Closing a round, which is the one time that everyone's answers are read.
import calls
import server/backend { Tx, User }
import server/private_rows
import ../share/tally
import ./access
import ./ballot_rules
import ./deadlines
import ./round_mail
import ./round_rows { Ballot, Closing, Deadline, Finding, Round, Survey }
import ./state { State }

export mutation close(user: User, edit db: State, edit tx: Tx, round_id: Text) {
  // A facilitator is never refused, however few have responded.
  claim succeeds
    == (old db.rounds.row(round_id) is some(open)
      and open.stage is :answering(_)
      and old db.role_in(open.team_id, user.id) == :facilitator)

  // `State.rules` has the totals. Nothing else in the round could hold a trace of a response.
  claim if succeeds {
    old db.rounds.row(round_id) is some(open)
      and db.rounds.row(round_id) is some(closed)
      and closed == Round { ..open, stage: closed.stage, deadline: none }
      and closed.stage is :closed(totals)
      and totals.at == ((old db).unsaved_closing_time(round_id, tx.now) else tx.now)
  }

  claim if succeeds { finish.calls.size == 1 }

  (viewer, round) = access.round(db, user, round_id)
  viewer.check_facilitator()

  // This goes by the saved stage, since it may be the call that saves a deadline's closing.
  :answering(survey) =
    round.stage else fail calls.invalid("This round isn't open, so it can't be closed.")

  at = db.unsaved_closing_time(round_id, tx.now) else tx.now
  finish(edit db, edit tx, round_id, survey, at)
}

// Runs when a round's deadline has come, or as soon after that as the server is up.
pub fn meet_deadline(edit db: State, edit tx: Tx, round_id: Str) {
  // With five responses it closes as of the deadline, and with fewer it's only marked overdue.
  claim if old db.rounds.row(round_id) is some(open)
      and open.stage is :answering(_)
      and open.deadline is some(due)
      and not due.has_lapsed
      and due.at <= tx.now {
    db.rounds.row(round_id) is some(round)
      and if (old db).ballots.count_in(:under(round_id)) >= 5 {
        round.stage is :closed(totals) and totals.at == due.at
      } else {
        round.stage == open.stage
          and round.deadline == Deadline { at: due.at, has_lapsed: true }
          and identical(db.ballots, (old db).ballots)
      }
  }

  claim if (old db).unsaved_closing_time(round_id, tx.now) is not none { finish.calls.size == 1 }

  some(:answering(survey)) = db.rounds.get(round_id)?.stage else panic("only an open round has one")
  match db.unsaved_closing_time(round_id, tx.now) {
    some(at) => finish(edit db, edit tx, round_id, survey, at)
    none => deadlines.lapse_if_due(edit db, edit tx, round_id)
  }
}

// Replaces the round's ballots with their totals, and tells the team if there are results.
fn finish(edit db: State, edit tx: Tx, round_id: Str, survey: Survey, at: Moment) {
  proved require db.rounds.row(round_id)?.stage == :answering(survey)

  // No request to answer is left waiting.
  claim round_mail.withdraw(mailing: :opening, round_id: round_id) called
  claim round_mail.withdraw(mailing: :reminders, round_id: round_id) called

  // The whole team is mailed if there are results, and nobody else is.
  claim round_mail.queue.calls.size
    == if (old db).ballots.count_in(:under(round_id)) >= 5 { 1 } else { 0 }
  claim before round_mail.queue(_, occasion, id, user_ids) {
    occasion == :results
      and id == round_id
      and old db.rounds.row(id) is some(it)
      and every user_id: Text {
        user_ids.has(user_id) == (old db.role_in(it.team_id, user_id) is not none)
      }
  }

  closing = totals_of(db, round_id, survey, at)
  _ = db.rounds.update(round_id, saved => {
    saved.stage = :closed(closing)
    saved.deadline = none
  })

  remove_ballots(edit db, round_id)
  db.reminders.remove(round_id)
  round_mail.withdraw(edit tx, :opening, round_id)
  round_mail.withdraw(edit tx, :reminders, round_id)
  if closing.findings.is_empty() { return }
  round = db.rounds.get(round_id) else panic("it has just been closed")
  round_mail.queue(edit tx, :results, round_id, db.people_in(round.team_id))
}

fn totals_of(db: State, round_id: Str, survey: Survey, now: Moment) -> Closing {
  proved require db.rounds.row(round_id)?.stage == :answering(survey)
  claim if ballot_rules.has_totals_of(result, db, round_id, survey) returns is_right { is_right }

  ballots = ballots_in(db, round_id)

  // `State.invariants` keeps this condition true, so `findings_from` has what it requires.
  prove if ballot_rules.has_full_ballots(db) {
    every ballot in ballots { ballot.answers.size == survey.habits.size }
  }

  Closing {
    at: now,
    asked_count: survey.asked_ids.size,
    response_count: ballots.size,
    findings: findings_from(survey, ballots),
  }
}

// main.stet lets only `close`, `meet_deadline` and the State's own checks call this.
pub fn ballots_in(db: State, round_id: Str) -> List<Ballot> {
  // `State.rules` calls this too, so only these claims would notice a mistake in it.
  spec keys = db.ballots.keys_in(:under(round_id))
  claim result.size == db.ballots.count_in(:under(round_id))
  claim every i, ballot in result {
    db.ballots.row(keys[i]) is some(stored)
      and stored.read(private_rows.read_as(stored.owner)) == ballot
  }

  db.ballots.keys_in(:under(round_id)).map(key => {
    stored = db.ballots.get(key) else panic("that's one of its keys")
    stored.read(private_rows.read_as(stored.owner)) else panic("that's its owner")
  })
}

fn remove_ballots(edit db: State, round_id: Str) {
  claim every key: (Text, Text) {
    if key.0 == round_id {
      db.ballots.row(key) is none
    } else {
      identical(db.ballots.row(key), (old db).ballots.row(key))
    }
  }

  claim every id: Text {
    db.ballots.count_in(:under(id))
      == if id == round_id { 0 } else { (old db).ballots.count_in(:under(id)) }
  }

  _ = db.ballots.remove_range(:under(round_id))
}

fn findings_from(survey: Survey, ballots: [Ballot]) -> List<Finding> {
  require every ballot in ballots { ballot.answers.size == survey.habits.size }
  claim result.size == if ballots.size < 5 { 0 } else { survey.habits.size }

  // Each habit gets the totals of the answers about that habit.
  claim every i, finding in result {
    finding.habit == survey.habits[i]
      and finding.tally.keep_count == ballots.count(ballot => ballot.answers[i].choice == :keep)
      and is_permutation(finding.tally.guesses, ballots.map(ballot => ballot.answers[i].guess))
      and finding.tally.guesses == ballots.map(ballot => ballot.answers[i].guess).sorted()
      and finding.tally.teammate_count == survey.asked_ids.size - 1
  }

  var findings = List<Finding>()
  for i, habit in survey.habits {
    answers = ballots.map(ballot => ballot.answers[i])
    counted = tally.count(answers, survey.teammate_count()) else return []
    findings.push(Finding { habit, tally: counted })
  }

  findings
}

// The results are the same if people swap their answers about a habit, or just their guesses.
pub proof fn totals_hide_who_answered(survey: Survey, a: [Ballot], b: [Ballot]) {
  require every ballot in a { ballot.answers.size == survey.habits.size }
  require every ballot in b { ballot.answers.size == survey.habits.size }
  require every i in 0..survey.habits.size {
    a.count(ballot => ballot.answers[i].choice == :keep)
        == b.count(ballot => ballot.answers[i].choice == :keep)
      and is_permutation(
        a.map(ballot => ballot.answers[i].guess),
        b.map(ballot => ballot.answers[i].guess),
      )
  }

  claim findings_from(survey, a) == findings_from(survey, b)

  prove is_permutation(
    a.map(ballot => ballot.answers[0].guess),
    b.map(ballot => ballot.answers[0].guess),
  )
  prove a.size == b.size
  prove every i in 0..survey.habits.size {
    a.map(ballot => ballot.answers[i].guess).sorted()
      == b.map(ballot => ballot.answers[i].guess).sorted()
  }

  prove every i, finding in findings_from(survey, a) { finding == findings_from(survey, b)[i] }
}
