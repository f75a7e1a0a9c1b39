// What a facilitator is shown about sending a reminder by hand.
import ./access
import ./access { Seat }
import ./account
import ./deadlines
import ./reminders
import ./round_rows { Survey }
import ./state { Accounts, State }

pub type ReminderOffer = ready(Headcount) | held(until: Moment)

// How many people a reminder would mail. These only differ if the exact number is a secret.
pub data Headcount { least: Int, most: Int }

// Returns none if this person can't send one, or there's surely nobody to mail.
pub fn offer_to(
  db: State,
  accounts: Accounts,
  viewer: Seat,
  round_id: Str,
  now: Moment,
) -> ReminderOffer? {
  some(:answering(survey)) = db.rounds.get(round_id)?.stage else return none
  if not viewer.is_facilitator() or deadlines.closed_at(db, round_id, now) is not none {
    return none
  }

  people = headcount(db, accounts, viewer, round_id, survey)
  if people.most <= 0 { return none }
  if reminders.held_until(db, round_id, now) is some(until) { :held(until) } else { :ready(people) }
}

// Reminders skip anyone who has left or is disabled. Counting their recipients would tell a
// facilitator, who can remove anyone, whether that person had responded. So this only goes by what
// the viewer already knows: who can be mailed, how many have responded, and whether they have.
fn headcount(
  db: State,
  accounts: Accounts,
  viewer: Seat,
  round_id: Str,
  survey: Survey,
) -> Headcount {
  has_responded = access.own_ballot(db, viewer, round_id) is not none
  own_count = Int(viewer.is_asked(survey) and not has_responded)
  others_responded = db.ballots.count_under(round_id) - Int(has_responded)
  others_awaited = survey.asked_ids.size - db.ballots.count_under(round_id) - own_count
  others_reachable = survey.asked_ids.count(id => {
    id != viewer.user_id
      and db.role_in(viewer.team_id, id) is not none
      and not account.is_disabled(accounts, id)
  })

  Headcount {
    least: own_count + max(0, others_reachable - others_responded),
    most: own_count + min(others_reachable, others_awaited),
  }
}
