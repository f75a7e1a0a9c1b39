// What the server saves, and the rules that it follows. Rows are held in memory, and each change is
// synced to a log on disk before the reply is sent.
import calls
import server/backend { Request }
import server/members
import server/private_rows { Private }
import server/saved_state
import server/store
import ../share/naming { UserName }
import ../share/tally { min_responses }
import ./account
import ./allowance { Starts }
import ./ballot_rules
import ./ballot_rules { has_full_ballots }
import ./deadline_rules
import ./name_rules
import ./roles { Role }
import ./round_rows {
  Ballot, Nomination, RecordedDecision, ReminderIndexes, Reminders, Round, RoundIndexes, Survey,
}
import ./round_rules
import ./team_rows { MemberIndexes, MemberKey, Team, TeamIndexes, TeamRole }
import ./team_rules

pub type State {
  // By user id. People choose their own, so two may be the same.
  pub names: store.Table<Text, UserName> = store.Table(),
  pub teams: store.Table<Text, Team, store.InMemory, TeamIndexes> = store.Table(),  // by id
  pub team_members: store.Table<MemberKey, TeamRole, store.InMemory, MemberIndexes> = store.Table(),
  pub rounds: store.Table<Text, Round, store.InMemory, RoundIndexes> = store.Table(),  // by id
  pub nominations: store.Table<(Text, Text), Nomination> = store.Table(),  // by round and id

  // By round and user. main.stet lists the only functions that can look inside one.
  pub ballots: store.Table<(Text, Text), Private<Ballot>> = store.Table(),

  // By round.
  pub reminders: store.Table<Text, Reminders, store.InMemory, ReminderIndexes> = store.Table(),

  // By round, and the habit's position in that.
  pub decisions: store.Table<(Text, Int), RecordedDecision> = store.Table(),

  pub starts: store.Table<Text, Starts> = store.Table(),  // by user id
}

pub State is store.Tables

pub const database = saved_state.Database<State>.new()

// The sign-in library's own table, which has each account's address and whether it's disabled.
pub type Accounts = members.Members

// A query that takes `db` isn't given the accounts, so one that needs both reads them by this.
pub fn read_with_accounts<T: Copy + Owned>(
  request: Request,
  query: pure fn(State, Accounts) -> T fails calls.CallError,
) -> T {
  // The accounts are read second, so that they have everyone whom the State names.
  saved = database.state()
  accounts = database.members()
  saved_state.read(request, saved, db => query(db, accounts))
}

// Whether these are the State and the accounts that the store has just given out.
pub spec fn are_saved(db: State, accounts: Accounts) -> Bool {
  (any saved_state.Database<State>.state(_) returned it { identical(it.value, db) })
    and any saved_state.Database<State>.members(_) returned it { identical(it.value, accounts) }
}

// It may do that to any query, as when the read runs out of time.
pub spec fn store_gave_up() -> Bool { saved_state.read failed _ }

// Users sign in with an email address that they've shown is theirs. Their session is in a cookie.
pub const store_options: saved_state.Options = saved_state.Options {
  // Each reply to a mutation is kept for a day, so this limits how much of those one account has.
  max_idempotency_keys_per_caller: 5_000,
  members: members.Options {
    token_transport: :cookie,
    names: :confirmed_emails,
    top_role: Role.admin.rank(),  // so that an admin who leaves can be removed by another
  },
}

pub State is saved_state.Stored {
  keeps_members = true
  keeps_jobs = true
  staff_role = Role.staff.rank()  // The lowest rank for an export that takes `Staff`.

  // This runs after every change, whichever mutation, job or sign-up made it. If a rule is broken,
  // nothing is saved. `stet prove` shows that no mutation breaks one that has a `proved require`.
  fn rules(before: State, after: State, edit tx: saved_state.Tx) {
    // A new table won't compile until it's listed here, as a reminder to give it a rule.
    State {
      names,
      teams: _,
      team_members: _,
      rounds: _,
      nominations: _,
      ballots: _,
      reminders: _,
      decisions: _,
      starts,
    } = after

    only_own_name = names.all_changes(before.names, (member_id, _, _) => member_id == tx.user_id)
    tx.guard_rule(
      "only staff can set someone else's name",
      only_own_name or tx.role >= Role.staff.rank(),
    )

    only_own_starts =
      starts.all_changes(before.starts, (member_id, _, _) => member_id == tx.user_id)
    tx.guard_rule("nobody uses up someone else's allowance", only_own_starts)

    tx.guard_rule(
      "nobody is given a name that can't be seen",
      name_rules.people_have_visible_names(before, after),
    )

    kept_visible = tx.keeps_rule(
      "no team, round or habit is given a name that can't be seen",
      name_rules.other_names_are_visible(before, after),
    )
    proved require kept_visible

    kept_different = tx.keeps_rule(
      "no two habits in a round are given the same name",
      name_rules.habits_have_different_names(before, after),
    )
    proved require kept_different

    kept_teams = tx.keeps_rule(
      "only its facilitators can change a team",
      team_rules.only_facilitators_edit(before, after, tx.members, tx.user_id, tx.role),
    )
    proved require kept_teams

    kept_team_ids = tx.keeps_rule("a team is never removed", team_rules.teams_stay(before, after))
    proved require kept_team_ids

    kept_joining = tx.keeps_rule(
      "people only add themselves, and as facilitator only to a new team",
      team_rules.people_add_themselves(before, after, tx.user_id),
    )
    proved require kept_joining

    kept_pause = tx.keeps_rule(
      "nobody joins a team while all of its facilitators are disabled",
      team_rules.joining_takes_a_facilitator(before, after, tx.members),
    )
    proved require kept_pause

    kept_people = tx.keeps_rule(
      "only a facilitator can give a role or remove someone else, apart from taking over",
      team_rules.only_facilitators_manage_people(before, after, tx.members, tx.user_id),
    )
    proved require kept_people

    tx.guard_rule(
      "a team that has people has a facilitator",
      team_rules.facilitator_remains(before, after),
      message: "The team needs a facilitator. Make someone else one first.",
    )

    tx.guard_rule(
      "nobody gets back in by an old link",
      team_rules.leaving_replaces_link(before, after),
    )

    tx.guard_rule(
      "taking over replaces the link",
      team_rules.taking_over_replaces_link(before, after, tx.members, tx.user_id),
    )

    kept_rounds = tx.keeps_rule(
      "only a team's facilitators can run its rounds, apart from what a deadline does",
      round_rules.only_facilitators_run(before, after, tx.user_id, tx.now),
    )
    proved require kept_rounds

    kept_nominations = tx.keeps_rule(
      "a nomination is only changed by its nominator or a facilitator",
      round_rules.nominations_are_respected(before, after, tx.user_id),
    )
    proved require kept_nominations

    kept_nominators = tx.keeps_rule(
      "who nominated what is deleted when answering opens",
      round_rules.opening_deletes_nominations(before, after),
    )
    proved require kept_nominators

    kept_stages = tx.keeps_rule(
      "a round only moves forward, and what it asks is fixed once it's open",
      round_rules.stages_go_forward(before, after),
    )
    proved require kept_stages

    kept_deadlines = tx.keeps_rule(
      "a deadline is set from an hour to 30 days ahead, on an open round",
      deadline_rules.deadlines_are_in_range(before, after, tx.now),
    )
    proved require kept_deadlines

    kept_closing_time = tx.keeps_rule(
      "a round that has five responses at its deadline can only be closed, as of then",
      deadline_rules.deadlines_are_final(before, after, tx.now),
    )
    proved require kept_closing_time

    kept_lateness = tx.keeps_rule(
      "no response is saved after a deadline, unless that has lapsed",
      deadline_rules.responses_are_in_time(before, after, tx.now),
    )
    proved require kept_lateness

    tx.guard_rule(
      "only an open round has reminders, which are due 24 hours before its deadline",
      deadline_rules.reminders_follow_deadlines(before, after),
    )

    kept_reminding = tx.keeps_rule(
      "only a facilitator of an open round starts its reminders, unless they're due",
      deadline_rules.only_facilitators_remind(before, after, tx.user_id, tx.now),
    )
    proved require kept_reminding

    kept_gap = tx.keeps_rule(
      "a round's reminders start at most once in 24 hours",
      deadline_rules.reminders_are_a_day_apart(before, after),
    )
    proved require kept_gap

    kept_ballots = tx.keeps_rule(
      "only I can change my response, and only while the round is open",
      round_rules.ballots_are_respected(before, after, tx.user_id),
    )
    proved require kept_ballots

    kept_threshold = tx.keeps_rule(
      "results take at least five responses",
      round_rules.results_take_five_responses(before, after),
    )
    proved require kept_threshold

    kept_totals = tx.keeps_rule(
      "a round closes with the totals of its own responses",
      ballot_rules.closing_saves_the_totals(before, after),
    )
    proved require kept_totals

    kept_deletion = tx.keeps_rule(
      "everyone's answers are deleted when a round closes",
      round_rules.closing_deletes_ballots(before, after),
    )
    proved require kept_deletion

    kept_decisions = tx.keeps_rule(
      "only a facilitator records a decision, about a habit that has a result",
      round_rules.only_facilitators_decide(before, after, tx.user_id),
    )
    proved require kept_decisions
  }

  // This runs after every change too. A new release also runs it on the rows that it starts with,
  // as if they were all added to an empty State.
  fn invariants(before: State, after: State, edit checks: saved_state.Checks) {
    are_full = ballot_rules.new_ballots_are_full(before, after)
    kept_full = checks.keeps_rule("a response answers all that its open round asks", are_full)
    proved require kept_full

    // So that's true of every saved response, whatever a change does to its round.
    proved require if has_full_ballots(before) and are_full and checks.have_passed() {
      has_full_ballots(after)
    }
  }
}

// ## Teams and their people
// These give ids, and don't ask who wants to know. access.stet does that.

pub fn State.role_in(self, team_id: Str, user_id: Str) -> TeamRole? {
  // The rules and the exports both call this, so only this claim would notice a mistake in it.
  claim result == @team_members.row((team_id, user_id))

  @team_members.get((team_id, user_id))
}

pub fn State.teams_of(self, user_id: Str) -> List<Text> {
  claim every id: Text { result.has(id) == (@role_in(id, user_id) is not none) }

  @team_members.all_with_key(it => it.user, user_id).keys().map(key => key.0)
}

pub fn State.people_in(self, team_id: Str) -> List<Text> {
  claim every id: Text { result.has(id) == (@role_in(team_id, id) is not none) }

  keys = @team_members.keys_in(:under(team_id))
  prove every key in keys { key == (team_id, key.1) }
  prove every id: Text {
    if @role_in(team_id, id) is not none { keys.has((team_id, id)) }
  }

  keys.map(key => key.1)
}

pub fn State.facilitators_of(self, team_id: Str) -> List<Text> {
  claim every id: Text { result.has(id) == (@role_in(team_id, id) == :facilitator) }

  @team_members.all_with_key(it => it.facilitated_team, team_id).keys().map(key => key.1)
}

// Whether all of the team's facilitators are disabled.
pub fn State.needs_facilitator(self, accounts: Accounts, team_id: Str) -> Bool {
  // The rules and the exports both call this too.
  claim result == every id: Text {
    if @team_members.row((team_id, id)) == :facilitator { accounts.get(id)?.disabled == true }
  }

  @facilitators_of(team_id).all(id => account.is_disabled(accounts, id))
}

// ## Whether a round is open
// Its saved stage doesn't settle that. A deadline closes it at once, but `closing.meet_deadline`
// may only save that after other calls, as when the server has been down.

// Returns what the round asks, if it's open for answers.
pub fn State.open_survey(self, round_id: Str, now: Moment) -> Survey? {
  claim (result is not none) == @is_open(round_id, now)
  claim if result is some(survey) { @rounds.row(round_id)?.stage == :answering(survey) }

  if @unsaved_closing_time(round_id, now) is not none { return none }
  :answering(survey) = take (try @rounds.get(round_id)).stage else return none
  survey
}

pub spec fn State.is_open(self, round_id: Str, now: Moment) -> Bool {
  @rounds.row(round_id)?.stage is some(:answering(_)) and not @has_met_deadline(round_id, now)
}

// Returns the round's deadline, if that has closed it and the closing hasn't been saved yet.
pub fn State.unsaved_closing_time(self, round_id: Str, now: Moment) -> Moment? {
  claim (result is not none) == @has_met_deadline(round_id, now)
  claim if result is not none { result == @rounds.row(round_id)?.deadline?.at }

  at = try try @rounds.read(round_id, round => round.due_deadline(now))
  if @ballots.count_under(round_id) >= min_responses { at } else { none }
}

spec fn State.has_met_deadline(self, round_id: Str, now: Moment) -> Bool {
  @rounds.row(round_id)?.deadline is some(due)
    and not due.has_lapsed
    and due.at <= now
    and @ballots.count_in(:under(round_id)) >= 5
}
