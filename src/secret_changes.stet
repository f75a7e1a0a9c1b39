// Proves of the mutations what secrets.stet does of the queries.
import calls { Edit, Seen }
import server/backend { Now, Staff, Tx, User }
import ../share/naming { RoundTitle, TeamName }
import ./access
import ./answers
import ./answers { Sheet }
import ./closing
import ./deadlines
import ./decisions
import ./decisions { Decision }
import ./nominations
import ./nominations { Habit, Nominated }
import ./people
import ./reminders
import ./roster
import ./roster { TeamRole }
import ./rounds
import ./rounds { Lineup }
import ./secrets
import ./secrets { Proof, look_alike, with_secrets_of }
import ./state { State }
import ./teams

// One call, to be made on `db`, and again with the secrets of `other`. The observer is anyone who
// looks afterward, and may be the caller.
pub type Trial { user: User, tx: Tx, db: State, other: State, observer_id: Text }

type Outcome<T, E> = saved(reply: T, db: State, tx: Tx) | refused(E)

// To the prover, the same edit of the job queue may end differently each time. So the proof of a
// call that can queue mail leaves that out. main.stet lists the functions that can queue any, and
// their claims say exactly when and for whom.
type Mail = compared | left_out

inline fn outcome<T, E>(
  db: State,
  tx: Tx,
  mail: Mail,
  mutation: fn(edit State, edit Tx) -> T fails E,
) -> Outcome<T, E> {
  var new_db = copy db, new_tx = copy tx
  reply = mutation(edit new_db, edit new_tx) catch refusal { return :refused(refusal) }
  :saved(reply, new_db, if mail is :left_out { without_mail(tx, new_tx) } else { new_tx })
}

// Keeps just a call's edits of the accounts and the files.
inline fn without_mail(before: Tx, after: Tx) -> Tx {
  var kept = copy before
  kept.members = copy after.members
  kept.files = copy after.files
  kept
}

// Whether both calls got the same reply or refusal, and saved States that the observer can't tell
// apart.
spec fn end_alike<T, E>(first: Outcome<T, E>, second: Outcome<T, E>, observer_id: Str) -> Bool {
  (:saved(reply, a, tx), :saved(other_reply, b, other_tx)) =
    (first, second) else return identical(first, second)
  identical(reply, other_reply) and identical(tx, other_tx) and differ_secretly(a, b, observer_id)
}

// Nothing has been copied from a secret into another table, or into what the observer may know.
spec fn differ_secretly(a: State, b: State, observer_id: Str) -> Bool {
  identical(with_secrets_of(a, b), b) and look_alike(a, b, observer_id)
}

fn Trial.mixed(self) -> State { with_secrets_of(@db, @other) }

// The caller's own secrets may differ too, unless they're the observer.
spec fn Trial.starts_alike(self) -> Bool { look_alike(@db, @mixed(), @observer_id) }

inline fn Trial.run<T: Owned, E>(
  self,
  mail: Mail,
  mutation: fn(edit State, edit Tx) -> T fails E,
) -> (Outcome<T, E>, Outcome<T, E>) {
  (outcome(@db, @tx, mail, mutation), outcome(@mixed(), @tx, mail, mutation))
}

// If the observer couldn't tell the States apart before, they still can't.
inline fn Trial.shows_nothing<T, E>(self, first: Outcome<T, E>, second: Outcome<T, E>) -> Proof {
  proof_only(if @starts_alike() { end_alike(first, second, @observer_id) })
}

inline fn Trial.agrees<T: Owned, E>(
  self,
  mail: Mail = :compared,
  mutation: fn(edit State, edit Tx) -> T fails E,
) -> Proof {
  (first, second) = @run(mail, mutation)
  @shows_nothing(first, second)
}

// For a mutation of the caller's own secret, which may rightly be refused if that differs. Each of
// these also needs a proof with an Either, below, to show that it doesn't give its caller away.
inline fn Trial.agrees_on_others<T: Owned, E>(
  self,
  mail: Mail = :compared,
  mutation: fn(edit State, edit Tx) -> T fails E,
) -> Proof {
  (first, second) = @run(mail, mutation)
  proof_only(
    if @starts_alike() and look_alike(@db, @mixed(), @user.id) {
      end_alike(first, second, @observer_id)
    }
  )
}

// Closing is meant to reveal the totals, which it saves in the round. It reveals nothing else.
inline fn Trial.agrees_but_for_totals<T: Owned, E>(
  self,
  round_id: Str,
  mail: Mail,
  mutation: fn(edit State, edit Tx) -> T fails E,
) -> Proof {
  (first, second) = @run(mail, mutation)
  spec totals_differ = first is :saved(_, a, _)
    and second is :saved(_, b, _)
    and a.rounds.row(round_id)?.stage is some(:closed(totals))
    and b.rounds.row(round_id)?.stage is some(:closed(other_totals))
    and not identical(totals, other_totals)
  proof_only(if @starts_alike() and not totals_differ { end_alike(first, second, @observer_id) })
}

// ## No mutation brings a secret out
// There's a proof here for each mutation that changes a team or a round.

pub fn start_team(trial: Trial, name: TeamName) -> Proof fails nothing {
  claim result

  trial.agrees((db, tx) => teams.start(trial.user, edit db, edit tx, name))
}

pub fn rename_team(trial: Trial, team_id: Text, name: Edit<TeamName>) -> Proof fails nothing {
  claim result

  trial.agrees((db, _) => teams.rename(trial.user, edit db, team_id, name))
}

pub fn join(trial: Trial, code: Text) -> Proof fails nothing {
  claim result

  trial.agrees((db, tx) => roster.join(trial.user, edit db, edit tx, code))
}

pub fn replace_link(trial: Trial, team_id: Text) -> Proof fails nothing {
  claim result

  trial.agrees((db, tx) => roster.replace_link(trial.user, edit db, edit tx, team_id))
}

pub fn set_role(trial: Trial, team_id: Text, member_id: Text, role: TeamRole) -> Proof
    fails nothing {
  claim result

  trial.agrees((db, _) => roster.set_role(trial.user, edit db, team_id, member_id, role))
}

pub fn take_over(trial: Trial, team_id: Text) -> Proof fails nothing {
  claim result

  trial.agrees((db, tx) => roster.take_over(trial.user, edit db, edit tx, team_id))
}

pub fn remove(trial: Trial, team_id: Text, member_id: Text) -> Proof fails nothing {
  claim result

  trial.agrees((db, tx) => roster.remove(trial.user, edit db, edit tx, team_id, member_id))
}

pub fn leave(trial: Trial, team_id: Text, is_last: Seen<Bool>) -> Proof fails nothing {
  claim result

  trial.agrees((db, tx) => roster.leave(trial.user, edit db, edit tx, team_id, is_last))
}

pub fn set_disabled(trial: Trial, staff: Staff, id: Text, is_disabled: Bool) -> Proof
    fails nothing {
  claim result

  trial.agrees((db, tx) => people.set_disabled(staff, edit db, edit tx, id, is_disabled))
}

pub fn start_round(trial: Trial, team_id: Text, title: RoundTitle) -> Proof fails nothing {
  claim result

  trial.agrees((db, tx) => rounds.start(trial.user, edit db, edit tx, team_id, title))
}

pub fn delete_round(trial: Trial, round_id: Text, seen: Seen<List<Nominated>>) -> Proof
    fails nothing {
  claim result

  proof secrets.same_habits(trial.db, trial.mixed(), trial.observer_id, round_id)
  trial.agrees((db, _) => rounds.delete(trial.user, edit db, round_id, seen))
}

pub fn open_round(trial: Trial, round_id: Text, seen: Seen<Lineup>, deadline: Moment?) -> Proof
    fails nothing {
  claim result

  proof secrets.same_habits(trial.db, trial.mixed(), trial.observer_id, round_id)
  (first, second) = trial.run(
    mail: :left_out,
    (db, tx) => rounds.open(trial.user, edit db, edit tx, round_id, seen, deadline),
  )

  // This is `trial.agrees`, with one step. The prover only gets through all of opening once it
  // knows that both calls are refused, or neither is.
  prove if trial.starts_alike() { (first is :refused(_)) == (second is :refused(_)) }
  trial.shows_nothing(first, second)
}

pub fn set_deadline(trial: Trial, round_id: Text, deadline: Edit<Moment?>) -> Proof fails nothing {
  claim result

  proof same_count(trial, round_id)
  trial.agrees(
    mail: :left_out,
    (db, tx) => deadlines.set(trial.user, edit db, edit tx, round_id, deadline),
  )
}

pub fn remind_for_deadline(trial: Trial, round_id: Text) -> Proof fails nothing {
  claim result

  trial.agrees(mail: :left_out, (db, tx) => reminders.send_for_deadline(edit db, edit tx, round_id))
}

pub fn remind_now(trial: Trial, round_id: Text) -> Proof fails nothing {
  claim result

  proof same_count(trial, round_id)
  trial.agrees(
    mail: :left_out,
    (db, tx) => reminders.send_now(trial.user, edit db, edit tx, round_id),
  )
}

pub fn nominate(trial: Trial, round_id: Text, habit: Habit) -> Proof fails nothing {
  claim result

  proof secrets.same_keys(trial.db, trial.mixed(), trial.observer_id, round_id)
  trial.agrees((db, _) => nominations.add(trial.user, edit db, round_id, habit))
}

pub fn edit_nomination(trial: Trial, round_id: Text, id: Text, habit: Edit<Habit>) -> Proof
    fails nothing {
  claim result

  trial.agrees_on_others((db, _) => nominations.update(trial.user, edit db, round_id, id, habit))
}

pub fn withdraw(trial: Trial, round_id: Text, seen: Seen<Nominated>) -> Proof fails nothing {
  claim result

  trial.agrees_on_others((db, _) => nominations.withdraw(trial.user, edit db, round_id, seen))
}

pub fn respond(trial: Trial, round_id: Text, sheet: Edit<Sheet>) -> Proof fails nothing {
  claim result

  proof same_count(trial, round_id)
  trial.agrees_on_others(
    mail: :left_out,
    (db, tx) => answers.submit(trial.user, edit db, edit tx, round_id, sheet),
  )
}

pub fn decide(
  trial: Trial,
  now: Now,
  round_id: Text,
  position: Int,
  decision: Edit<Decision?>,
) -> Proof fails nothing {
  claim result

  trial.agrees((db, _) => decisions.record(trial.user, edit db, now, round_id, position, decision))
}

pub fn close_round(trial: Trial, round_id: Text) -> Proof fails nothing {
  claim result

  proof same_count(trial, round_id)
  trial.agrees_but_for_totals(
    round_id,
    mail: :left_out,
    (db, tx) => closing.close(trial.user, edit db, edit tx, round_id),
  )
}

pub fn meet_deadline(trial: Trial, round_id: Text) -> Proof fails nothing {
  claim result

  proof same_count(trial, round_id)
  trial.agrees_but_for_totals(
    round_id,
    mail: :left_out,
    (db, tx) => closing.meet_deadline(edit db, edit tx, round_id),
  )
}

// ## Making a secret leaves no other trace

// A Tx has a time and a caller's id of its own, and either could give its caller away.
pub type Caller { user: User, tx: Tx }

// Either of two people acts, or one person acts in either of two ways, at any two times. The
// observer is someone else.
pub type Either { one: Caller, another: Caller, db: State, observer_id: Text }

spec fn Either.is_hidden<T, E>(self, first: Outcome<T, E>, second: Outcome<T, E>) -> Bool {
  if @observer_id != @one.user.id
      and @observer_id != @another.user.id
      and first is :saved(_, a, tx)
      and second is :saved(_, b, other_tx) {
    differ_secretly(a, b, @observer_id)
      and if identical(@one.tx, @another.tx) { identical(tx, other_tx) }
  }
}

inline fn Either.hides_who<T, E>(
  self,
  mutation: fn(User, edit State, edit Tx) -> T fails E,
) -> Proof {
  first = outcome(@db, @one.tx, :compared, (db, tx) => mutation(@one.user, edit db, edit tx))
  second =
    outcome(@db, @another.tx, :compared, (db, tx) => mutation(@another.user, edit db, edit tx))
  proof_only(@is_hidden(first, second))
}

// The team does see that there's one more response, so this compares two first responses, or two
// changes of mind. It sees a deadline lapse too, so both are before that's due, or both after.
pub fn either_responds(
  either: Either,
  round_id: Text,
  sheet: Edit<Sheet>,
  other_sheet: Edit<Sheet>,
) -> Proof fails nothing {
  claim result

  Either { one, another, db: before, observer_id: _ } = either
  first = outcome(
    before,
    one.tx,
    mail: :left_out,
    (db, tx) => answers.submit(one.user, edit db, edit tx, round_id, sheet),
  )
  second = outcome(
    before,
    another.tx,
    mail: :left_out,
    (db, tx) => answers.submit(another.user, edit db, edit tx, round_id, other_sheet),
  )
  is_count_same =
    before.ballots.has((round_id, one.user.id)) == before.ballots.has((round_id, another.user.id))
  round = before.rounds.get(round_id)
  is_due_same = round?.due_deadline(one.tx.now) == round?.due_deadline(another.tx.now)
  proof_only(if is_count_same and is_due_same { either.is_hidden(first, second) })
}

pub fn either_nominates(either: Either, round_id: Text, habit: Habit) -> Proof fails nothing {
  claim result

  either.hides_who((user, db, _) => nominations.add(user, edit db, round_id, habit))
}

// Only its nominator or a facilitator can change a nomination, so who did that is a secret too.
pub fn either_edits(either: Either, round_id: Text, id: Text, habit: Edit<Habit>) -> Proof
    fails nothing {
  claim result

  either.hides_who((user, db, _) => nominations.update(user, edit db, round_id, id, habit))
}

pub fn either_withdraws(either: Either, round_id: Text, seen: Seen<Nominated>) -> Proof
    fails nothing {
  claim result

  either.hides_who((user, db, _) => nominations.withdraw(user, edit db, round_id, seen))
}

// ## Lemmas

proof fn same_count(trial: Trial, round_id: Str) {
  claim if trial.starts_alike() {
    trial.db.ballots.count_in(:under(round_id)) == trial.other.ballots.count_in(:under(round_id))
  }
}
