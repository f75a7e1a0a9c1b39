// Proves that no reply depends on what someone else answered, on who has responded, or on who made
// a nomination. Each proof makes the same call on two States that differ only in those secrets.
// Nothing calls this code, and nothing adds a new export to it, so do that by hand.
import server/backend { User }
import ./access
import ./access { Seat }
import ./account
import ./answers
import ./decisions
import ./nominations
import ./progress
import ./reminder_offer { offer_to }
import ./roster
import ./round_mail
import ./round_mail { Letter }
import ./round_rows { Round, Survey }
import ./rounds
import ./state { Accounts, State }
import ./teams

pub type Proof = ProofOnly<Bool>

// ## What's secret

// The two tables that hold secrets come from `other`, and everything else from `db`.
pub fn with_secrets_of(db: State, other: State) -> State {
  var mixed = copy db
  mixed.ballots = copy other.ballots
  mixed.nominations = copy other.nominations
  mixed
}

// This is all that a person may know of those two tables. It says nothing of anyone's role, or of
// whether a secret's owner is still in the team.
pub spec fn look_alike(a: State, b: State, user_id: Str) -> Bool {
  have_same_counts(a, b)
    and have_same_own_ballots(a, b, user_id)
    and have_same_habits(a, b, user_id)
}

spec fn have_same_counts(a: State, b: State) -> Bool {
  every round_id: Text {
    a.ballots.count_in(:under(round_id)) == b.ballots.count_in(:under(round_id))
      and a.nominations.count_in(:under(round_id)) == b.nominations.count_in(:under(round_id))
  }
}

spec fn have_same_own_ballots(a: State, b: State, user_id: Str) -> Bool {
  every round_id: Text {
    identical(a.ballots.row((round_id, user_id)), b.ballots.row((round_id, user_id)))
  }
}

// The same habits are nominated, and the same ones of those are this person's own.
spec fn have_same_habits(a: State, b: State, user_id: Str) -> Bool {
  every key: (Text, Text) {
    (in_a, in_b) = (a.nominations.row(key), b.nominations.row(key))
    in_a?.habit == in_b?.habit
      and (in_a?.nominator_id == user_id) == (in_b?.nominator_id == user_id)
  }
}

// ## Queries
// There's a proof here for each query that reads the State. One that reads the accounts too uses a
// port, so it can't be run twice. Its proof is of the function that it calls, and its own claims
// say that it hands that the saved data, and passes on just its result or its refusal.

// If two States look alike to the user, the query gives the same reply in both, or the same
// refusal.
inline fn same_reply<T, E>(
  user: User,
  db: State,
  other: State,
  query: fn(State) -> T fails E,
) -> Proof {
  mixed = with_secrets_of(db, other)
  (first, second) = (reply(() => query(db)), reply(() => query(mixed)))
  proof_only(if look_alike(db, mixed, user.id) { identical(first, second) })
}

type Reply<T, E> = sent(T) | refused(E)

fn reply<T, E>(call: fn() -> T fails E) -> Reply<T, E> {
  :sent(call() catch refusal { return :refused(refusal) })
}

pub fn my_name(user: User, db: State, other: State) -> Proof fails nothing {
  claim result

  same_reply(user, db, other, it => account.my_name(user, it))
}

pub fn my_teams(user: User, db: State, other: State) -> Proof fails nothing {
  claim result

  spec mixed = with_secrets_of(db, other)
  prove every viewer: Seat {
    if look_alike(db, mixed, viewer.user_id)
        and teams.summary(db, viewer) returns first
        and teams.summary(mixed, viewer) returns second {
      identical(first, second)
    }
  }

  same_reply(user, db, other, it => teams.mine(user, it))
}

pub fn one_team(user: User, db: State, other: State, team_id: Text) -> Proof fails nothing {
  claim result

  proof if access.seat(db, user, team_id) returns viewer { same_progress(db, other, viewer) }
  same_reply(user, db, other, it => teams.one(user, it, team_id))
}

pub fn team_roster(user: User, db: State, other: State, accounts: Accounts, team_id: Text) -> Proof
    fails nothing {
  claim result

  same_reply(user, db, other, it => roster.listed(user, it, accounts, team_id))
}

pub fn invitation(user: User, db: State, other: State, accounts: Accounts, code: Text) -> Proof
    fails nothing {
  claim result

  same_reply(user, db, other, it => roster.invitation_for(user, it, accounts, code))
}

pub fn round_list(user: User, db: State, other: State, team_id: Text) -> Proof fails nothing {
  claim result

  proof if access.seat(db, user, team_id) returns viewer { same_progress(db, other, viewer) }
  same_reply(user, db, other, it => progress.list(user, it, team_id))
}

pub fn decision_log(user: User, db: State, other: State, team_id: Text) -> Proof fails nothing {
  claim result

  same_reply(user, db, other, it => decisions.log(user, it, team_id))
}

pub fn one_round(
  user: User,
  db: State,
  other: State,
  accounts: Accounts,
  round_id: Text,
  now: Moment,
) -> Proof fails nothing {
  claim result

  proof if access.round(db, user, round_id) returns (viewer, _) {
    same_list(db, with_secrets_of(db, other), viewer, round_id)
    same_survey(db, other, accounts, viewer, round_id)
    same_offer(db, other, accounts, viewer, round_id, now)
  }

  same_reply(user, db, other, it => rounds.shown_to(user, it, accounts, round_id, now))
}

// ## Mail

// Whether I'm mailed, and what it says, doesn't depend on anyone else's secrets.
pub fn my_mail(
  user: User,
  db: State,
  other: State,
  accounts: Accounts,
  letter: Letter,
  now: Moment,
) -> Proof fails nothing {
  claim result

  mine = Letter { ..letter, user_id: user.id }
  same_reply(user, db, other, it => round_mail.notice_for(it, accounts, mine, now))
}

// ## Lemmas

proof fn same_list(a: State, b: State, viewer: Seat, round_id: Str) {
  claim if look_alike(a, b, viewer.user_id)
      and nominations.listed(a, viewer, round_id) returns in_a
      and nominations.listed(b, viewer, round_id) returns in_b {
    identical(in_a, in_b)
  }

  same_keys(a, b, viewer.user_id, round_id)
}

// The viewer's own nominations may differ here, since it's someone else who can't tell a from b.
pub proof fn same_habits(a: State, b: State, user_id: Str, round_id: Str) {
  claim every viewer: Seat {
    if look_alike(a, b, user_id)
        and nominations.listed(a, viewer, round_id) returns in_a
        and nominations.listed(b, viewer, round_id) returns in_b {
      identical(in_a.map(entry => entry.nominated), in_b.map(entry => entry.nominated))
    }
  }

  same_keys(a, b, user_id, round_id)
}

pub proof fn same_keys(a: State, b: State, user_id: Str, round_id: Str) {
  claim if have_same_habits(a, b, user_id)
      and a.nominations.keys_in(:under(round_id)) returns in_a
      and b.nominations.keys_in(:under(round_id)) returns in_b {
    in_a == in_b
  }

  if have_same_habits(a, b, user_id) {
    same_members_sorted(
      a.nominations.keys_in(:under(round_id)),
      b.nominations.keys_in(:under(round_id)),
      (first, second) => first < second,
    )
  }
}

proof fn same_progress(a: State, b: State, viewer: Seat) {
  claim every round_id: Text {
    every round: Round {
      if look_alike(a, b, viewer.user_id)
          and progress.summary(a, viewer, round_id, round) returns in_a
          and progress.summary(with_secrets_of(a, b), viewer, round_id, round) returns in_b {
        identical(in_a, in_b)
      }
    }
  }
}

proof fn same_survey(a: State, b: State, accounts: Accounts, viewer: Seat, round_id: Str) {
  claim every survey: Survey {
    if look_alike(a, b, viewer.user_id)
        and answers.shown(a, accounts, viewer, round_id, survey) returns in_a
        and answers.shown(with_secrets_of(a, b), accounts, viewer, round_id, survey) returns in_b {
      identical(in_a, in_b)
    }
  }
}

proof fn same_offer(
  a: State,
  b: State,
  accounts: Accounts,
  viewer: Seat,
  round_id: Str,
  now: Moment,
) {
  claim if look_alike(a, b, viewer.user_id)
      and offer_to(a, accounts, viewer, round_id, now) returns in_a
      and offer_to(with_secrets_of(a, b), accounts, viewer, round_id, now) returns in_b {
    identical(in_a, in_b)
  }

  mixed = with_secrets_of(a, b)
  if not look_alike(a, b, viewer.user_id) { return }
  prove a.ballots.count_in(:under(round_id)) == mixed.ballots.count_in(:under(round_id))
  prove a.open_survey(round_id, now) == mixed.open_survey(round_id, now)
  prove access.own_ballot(a, viewer, round_id) == access.own_ballot(mixed, viewer, round_id)
}
