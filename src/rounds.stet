// Starting a round, and what its team sees of it at each stage.
import calls { Seen }
import error
import server/backend { Now, Request, Tx, User }
import ../share/naming { RoundTitle }
import ../share/tally { min_responses }
import ./access
import ./allowance
import ./answers
import ./answers { OpenSurvey }
import ./ballot_rules { has_full_ballots }
import ./deadlines
import ./nominations
import ./nominations { ListedNomination, Nominated }
import ./reminder_offer { ReminderOffer, offer_to }
import ./results
import ./results { Results }
import ./round_mail
import ./round_rows { Deadline, Habit, Round, Survey }
import ./state { Accounts, State, are_saved, read_with_accounts, store_gave_up }

pub type ShownStage = nominating(List<ListedNomination>) | answering(OpenSurvey) | closed(Results)

pub data ShownRound {
  key id: Text,
  title: Text,
  team_id: Text,
  team_name: Text,
  people_ids: List<Text>,
  is_facilitator: Bool,
  needs_facilitator: Bool,
  deadline: Deadline?,
  reminder: ReminderOffer?,
  stage: ShownStage,
}

export query one(user: User, request: Request, now: Now, round_id: Text) -> ShownRound {
  // The reply or the refusal is `shown_to`'s, for the caller and the saved data.
  claim before shown_to(viewer, db, accounts, id, at) {
    identical(viewer, user) and id == round_id and at == now and are_saved(db, accounts)
  }

  claim if succeeds {
    any shown_to(_, _, _, _, _) returned it { identical(it, result) }
  }

  claim if fails calls.CallError(refusal) {
    any shown_to(_, _, _, _, _) failed it { identical(it, refusal) }
  }

  claim if fails error.Error(_) { store_gave_up() }

  read_with_accounts(request, (db, accounts) => shown_to(user, db, accounts, round_id, now))
}

pub fn shown_to(
  user: User,
  db: State,
  accounts: Accounts,
  round_id: Str,
  now: Moment,
) -> ShownRound {
  spec saved = db.rounds.row(round_id)
  claim succeeds == (saved is some(it) and db.role_in(it.team_id, user.id) is not none)
  claim if succeeds and saved is some(it) {
    result.needs_facilitator == db.needs_facilitator(accounts, it.team_id)
      and result.deadline == it.deadline
  }

  claim if succeeds and access.round(db, user, round_id) returns (seat, _) {
    result.reminder == offer_to(db, accounts, seat, round_id, now)
  }

  // Only a closed round is sent with results, and they're the ones that it saved.
  claim if succeeds {
    match (saved?.stage, result.stage) {
      (some(:nominating), :nominating(_)) => true
      (some(:answering(survey)), :answering(shown)) => shown.habits == survey.habits
        and answers.lists_asked(shown.asked, accounts, survey)
        and shown.response_count == db.ballots.count_in(:under(round_id))
      (some(:closed(closing)), :closed(shown)) => shown.shows(db, round_id, closing)
      else => false
    }
  }

  // So nobody's response can be counted with mine unless I was shown their address.
  claim every id: Text {
    if succeeds and has_full_ballots(db) and db.ballots.row((round_id, id)) is not none {
      result.stage is :answering(shown)
        and any it in shown.asked { accounts.get(id)?.name == it.address }
    }
  }

  (viewer, round) = access.round(db, user, round_id)
  ShownRound {
    id: round_id,
    title: round.title,
    team_id: round.team_id,
    team_name: access.team(db, viewer).name,
    people_ids: access.people(db, viewer).map(person => person.0),
    is_facilitator: viewer.is_facilitator(),
    needs_facilitator: db.needs_facilitator(accounts, round.team_id),
    deadline: round.deadline,
    reminder: offer_to(db, accounts, viewer, round_id, now),
    stage: match round.stage {
      :nominating => :nominating(nominations.listed(db, viewer, round_id))
      :answering(survey) => :answering(answers.shown(db, accounts, viewer, round_id, survey))
      :closed(closing) => :closed(results.shown(db, round_id, closing))
    },
  }
}

// Returns the new round's id.
export mutation start(
  user: User,
  edit db: State,
  edit tx: Tx,
  team_id: Text,
  title: RoundTitle,
) -> Text {
  access.seat(db, user, team_id).check_facilitator()
  naming.check_visible(:round, title)
  if db.rounds.find(it => it.under_way, team_id) is not none {
    fail calls.invalid("This team already has a round under way.")
  }

  allowance.count_start(edit db, user.id, tx.now)
  round_id = tx.new_id()
  db.rounds.insert(round_id, Round { team_id, title })
  round_id
}

export mutation delete(user: User, edit db: State, round_id: Text, seen: Seen<List<Nominated>>) {
  // No nomination goes that the facilitator hasn't seen.
  claim if succeeds {
    seen.value.map(it => it.habit) == habits_in(old db, round_id)
  }

  viewer = access.seat_while_nominating(db, user, round_id)
  viewer.check_facilitator()
  seen.check_unchanged(
    nominations.listed(db, viewer, round_id).map(entry => entry.nominated),
    message: "The list has just changed. Have a look before you delete it.",
  )
  nominations.remove_all(edit db, round_id)
  db.rounds.remove(round_id)
}

spec fn habits_in(db: State, round_id: Str) -> List<Habit> {
  db.nominations.keys_in(:under(round_id)).filter_map(key => db.nominations.row(key)?.habit)
}

// What a facilitator agrees to ask, and of whom.
pub data Lineup { nominated: List<Nominated>, people_ids: List<Text> }

export mutation open(
  user: User,
  edit db: State,
  edit tx: Tx,
  round_id: Text,
  seen: Seen<Lineup>,
  deadline: Moment? = none,
) {
  claim if succeeds { db.rounds.row(round_id)?.deadline?.at == deadline }

  // Everyone whom it asks is mailed, and nobody else.
  claim if succeeds { round_mail.queue.calls.size == 1 }
  claim before round_mail.queue(_, occasion, id, user_ids) {
    occasion == :opened and id == round_id and user_ids == seen.value.people_ids
  }

  // It asks just what the facilitator agreed to, of just the people whom they agreed to.
  claim if succeeds {
    db.rounds.row(round_id)?.stage is some(:answering(asked))
      and asked.habits == seen.value.nominated.map(it => it.habit)
      and asked.asked_ids == seen.value.people_ids
  }

  // It asks about just what was nominated, and asks each of the team's people once.
  claim if succeeds {
    db.rounds.row(round_id) is some(opened)
      and opened.stage is :answering(asked)
      and asked.habits == habits_in(old db, round_id)
      and asked.asked_ids.size == db.team_members.count_in(:under(opened.team_id))
      and every id: Text {
        asked.asked_ids.has(id) == (db.role_in(opened.team_id, id) is not none)
      }
  }

  survey = agreed_survey(db, user, round_id, seen)
  _ = db.rounds.update(round_id, round => { round.stage = :answering(survey) })
  deadlines.save(edit db, round_id, deadline, tx.now)
  round_mail.queue(edit tx, :opened, round_id, survey.asked_ids)

  // The survey has all that's needed of the nominations, and doesn't say who made them.
  nominations.remove_all(edit db, round_id)
}

// Refuses unless this person may open the round, with the habits and the people that they saw.
fn agreed_survey(db: State, user: User, round_id: Str, seen: Seen<Lineup>) -> Survey {
  viewer = access.seat_while_nominating(db, user, round_id)
  viewer.check_facilitator()
  nominated = nominations.listed(db, viewer, round_id).map(entry => entry.nominated)
  asked_ids = access.people(db, viewer).map(person => person.0)
  change: Str = if asked_ids == seen.value.people_ids {
    "The list has just changed."
  } else {
    "Someone has just joined or left the team."
  }

  seen.check_unchanged(
    Lineup { nominated, people_ids: asked_ids },
    message: "{change} Have a look, and then open it.",
  )
  if nominated.is_empty() { fail calls.invalid("Nominate at least one habit first.") }
  if asked_ids.size < min_responses {
    fail calls.invalid("Results take {min_responses} responses, so invite more people first.")
  }

  Survey { habits: nominated.map(entry => entry.habit), asked_ids }
}
