// What a facilitator is shown about sending a reminder by hand.
import ./access
import ./access { Seat }
import ./account
import ./ballot_rules { has_full_ballots }
import ./reminders
import ./round_rows { Survey }
import ./state { Accounts, State }

pub type ReminderOffer = ready(Headcount) | held(until: Moment)

// How many people a reminder would mail. These only differ if the exact number is a secret.
pub data Headcount { least: Int, most: Int }

// Returns none if this person can't send one, or there's surely nobody to mail.
pub fn offer_to(
  db: State,
  accounts: Accounts,
  viewer: Seat,
  round_id: Str,
  now: Moment,
) -> ReminderOffer? {
  spec last_at = db.reminders.row(round_id)?.last_at
  spec is_held = last_at is some(last) and now < last + 24h

  // A facilitator of an open round is given the button or the time, as `reminders.send_now` would
  // accept or refuse them.
  claim if db.rounds.row(round_id)?.stage is some(:answering(asked))
      and viewer.role == :facilitator
      and db.is_open(round_id, now) {
    spec counted = headcount(db, accounts, viewer, round_id, asked)
    match result {
      none => counted.most <= 0
      some(:ready(shown)) => shown == counted and counted.most > 0 and not is_held
      some(:held(next_at)) => is_held and last_at.map(at => at + 24h) == next_at
    }
  } else {
    result is none
  }

  if not viewer.is_facilitator() { return none }
  survey = try db.open_survey(round_id, now)
  people = headcount(db, accounts, viewer, round_id, survey)
  if people.most <= 0 { return none }
  if reminders.held_until(db, round_id, now) is some(until) { :held(until) } else { :ready(people) }
}

// Reminders skip anyone who has left or is disabled. Counting their recipients would tell a
// facilitator, who can remove anyone, whether that person had responded. So this only goes by what
// the viewer already knows: who can be mailed, how many have responded, and whether they have.
fn headcount(
  db: State,
  accounts: Accounts,
  viewer: Seat,
  round_id: Str,
  survey: Survey,
) -> Headcount {
  has_responded = access.own_ballot(db, viewer, round_id) is not none
  own_count = Int(viewer.is_asked(survey) and not has_responded)
  others_responded = db.ballots.count_under(round_id) - Int(has_responded)
  others_awaited = survey.asked_ids.size - db.ballots.count_under(round_id) - own_count
  others_reachable = survey.asked_ids.count(id => {
    id != viewer.user_id
      and db.role_in(viewer.team_id, id) is not none
      and not account.is_disabled(accounts, id)
  })

  Headcount {
    least: own_count + max(0, others_reachable - others_responded),
    most: own_count + min(others_reachable, others_awaited),
  }
}

// ## The number is true

// The conditions hold of any open round, and of anyone who can see it.
pub proof fn headcount_is_true(
  db: State,
  accounts: Accounts,
  viewer: Seat,
  round_id: Str,
  survey: Survey,
) {
  require has_full_ballots(db), db.rounds.row(round_id)?.stage == :answering(survey)
  require survey.asked_ids.all_distinct(id => id)
  require is_reachable(db, accounts, viewer.team_id, viewer.user_id)
  require db.ballots.keys_in(:under(round_id)) returns _

  // So it never mails more than the button says, and there's a button whenever it would mail
  // anyone.
  claim if headcount(db, accounts, viewer, round_id, survey) returns it {
    it.least
      <= survey.asked_ids.count(
        id => is_reachable(db, accounts, viewer.team_id, id)
          and db.ballots.row((round_id, id)) is none
      )
      <= it.most
  }

  // It's one number while everyone who was asked can be mailed.
  claim if headcount(db, accounts, viewer, round_id, survey) returns it
      and every id in survey.asked_ids { is_reachable(db, accounts, viewer.team_id, id) } {
    it.least == it.most
  }

  responses_are_from_asked(db, round_id, survey)
}

spec fn is_reachable(db: State, accounts: Accounts, team_id: Str, id: Str) -> Bool {
  db.team_members.row((team_id, id)) is not none and accounts.get(id)?.disabled != true
}

proof fn responses_are_from_asked(db: State, round_id: Str, survey: Survey) {
  require has_full_ballots(db), db.rounds.row(round_id)?.stage == :answering(survey)
  require survey.asked_ids.all_distinct(id => id), db.ballots.keys_in(:under(round_id)) returns _
  claim db.ballots.count_in(:under(round_id))
    == survey.asked_ids.count(id => db.ballots.row((round_id, id)) is not none)

  keys = db.ballots.keys_in(:under(round_id))
  responders = survey.asked_ids.filter(id => db.ballots.row((round_id, id)) is not none)
  prove every key in keys { key == (round_id, key.1) and db.ballots.row(key) is not none }
  prove every key in keys { survey.asked_ids.has(key.1) }
  prove every key in keys { responders.has(key.1) }
  pigeonhole(keys, key => key.1, responders)
  prove every id in responders { keys.has((round_id, id)) }
  pigeonhole(responders, id => (round_id, id), keys)
}
