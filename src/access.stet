// Who may see and do what. Queries and mutations get their rows from these functions, and don't
// test the user themselves. A site's staff and admins have no special rights in a team.
import calls
import server/backend { User }
import server/private_rows
import ../share/naming { TeamName }
import ./account
import ./round_rows { Ballot, Nomination, Round, Survey }
import ./state { Accounts, State }
import ./team_rows { Team, TeamRole }

// A user's place in one team. Only this module can make one, so an export can't skip the check.
pub check Seat {
  pub readonly user_id: Text,
  pub readonly team_id: Text,
  pub readonly role: TeamRole,
}

// A stranger gets the same answer whether or not there's such a team.
pub fn seat(db: State, user: User, team_id: Str) -> Seat {
  claim succeeds == (db.role_in(team_id, user.id) is not none)
  claim if succeeds {
    result.user_id == user.id
      and result.team_id == team_id
      and db.role_in(team_id, user.id) == result.role
  }

  role = db.role_in(team_id, user.id) else fail calls.not_found(not_in_team)
  Seat { user_id: user.id, team_id, role }
}

const not_in_team = "There's nothing here, or it belongs to a team that you aren't in."

pub fn all_seats(db: State, user: User) -> List<Seat> {
  db.teams_of(user.id).map(team_id => seat(db, user, team_id))
}

pub fn Seat.is_facilitator(self) -> Bool { @role is :facilitator }

pub fn Seat.check_facilitator(self) {
  if not @is_facilitator() {
    fail calls.forbidden("Only a facilitator of this team can do that.")
  }
}

pub fn Seat.check_may_take_over(self, db: State, accounts: Accounts) {
  if not db.needs_facilitator(accounts, @team_id) {
    fail calls.forbidden("This team has a facilitator, so you can't take over.")
  }
}

pub fn team(db: State, viewer: Seat) -> Team {
  db.teams.get(viewer.team_id) else panic("a team is never removed")
}

// Only facilitators are shown the code. One who was disabled while their request was under way
// mustn't get the code that replaced theirs.
pub fn invite_code(db: State, accounts: Accounts, viewer: Seat) -> Text? {
  if not viewer.is_facilitator() or account.is_disabled(accounts, viewer.user_id) { return none }
  team(db, viewer).invite_code
}

// Returns the id and the name of the team that a link invites to, which is all that it reveals.
pub fn invited_team(db: State, code: Str) -> (Text, TeamName) {
  claim succeeds == any team_id: Text { db.teams.row(team_id)?.invite_code == code }
  claim if succeeds {
    db.teams.row(result.0) == Team { name: result.1, invite_code: code }
  }

  (team_id, invited) = db.teams.find(it => it.invite_code, code) else fail calls.not_found(
    "That invitation link doesn't work. Ask your facilitator for a new one."
  )

  (team_id, invited.name)
}

// The team's people, by user id.
pub fn people(db: State, viewer: Seat) -> List<(Text, TeamRole)> {
  claim result.size == db.team_members.count_in(:under(viewer.team_id))
  claim every (id, role) in result { db.role_in(viewer.team_id, id) == role }
  claim every id: Text {
    if db.role_in(viewer.team_id, id) is not none {
      any person in result { person.0 == id }
    }
  }

  db.team_members.all().under(viewer.team_id).to_list().map(((key, role)) => (key.1, role))
}

// ## Rounds

// Returns a round of one of the user's teams, with their seat in that team.
pub fn round(db: State, user: User, round_id: Str) -> (Seat, Round) {
  claim if succeeds { db.role_in(result.1.team_id, user.id) == result.0.role }

  saved = db.rounds.get(round_id) else fail calls.not_found(not_in_team)
  (seat(db, user, saved.team_id), saved)
}

// The team's rounds by id, with the newest first.
pub fn rounds(db: State, viewer: Seat) -> List<(Text, Round)> {
  claim every (id, saved) in result {
    db.rounds.row(id) == saved and saved.team_id == viewer.team_id
  }

  claim every id: Text {
    if db.rounds.row(id)?.team_id == viewer.team_id {
      any entry in result { entry.0 == id }
    }
  }

  db.rounds
    .all_with_key(it => it.team, viewer.team_id)
    .reversed()
    .map(row => (row.key(), row.value()))
}

// ## Nominations

// Returns the user's seat, if the round's list of habits can still change.
pub fn seat_while_nominating(db: State, user: User, round_id: Str) -> Seat {
  (viewer, saved) = round(db, user, round_id)
  if saved.stage is not :nominating {
    fail calls.invalid("It's too late for that. This round has already been opened for answers.")
  }

  viewer
}

pub fn Seat.may_change(self, nomination: Nomination) -> Bool {
  @is_facilitator() or nomination.nominator_id == @user_id
}

pub fn nomination_to_change(db: State, user: User, round_id: Str, id: Str) -> Nomination {
  viewer = seat_while_nominating(db, user, round_id)
  saved =
    db.nominations.get((round_id, id)) else fail calls.not_found("That habit has been withdrawn.")
  if not viewer.may_change(saved) {
    fail calls.forbidden("Only its nominator or a facilitator can change that.")
  }

  saved
}

// ## Answers

pub fn Seat.is_asked(self, survey: Survey) -> Bool { survey.asked_ids.has(@user_id) }

pub fn survey_to_answer(db: State, user: User, round_id: Str, now: Moment) -> (Seat, Survey) {
  claim succeeds
    == (db.rounds.row(round_id) is some(it)
      and db.role_in(it.team_id, user.id) is not none
      and db.is_open(round_id, now)
      and it.stage is :answering(open)
      and open.asked_ids.has(user.id))
  claim if succeeds {
    result.0.user_id == user.id and db.rounds.row(round_id)?.stage == :answering(result.1)
  }

  (viewer, _) = round(db, user, round_id)
  survey = db.open_survey(round_id, now)
    else fail calls.invalid("This round isn't open for answers, so yours weren't saved.")
  if not viewer.is_asked(survey) {
    fail calls.forbidden("You joined after this round opened, so you're sitting it out.")
  }

  (viewer, survey)
}

pub fn own_ballot(db: State, viewer: Seat, round_id: Str) -> Ballot? {
  claim if result is not none {
    db.ballots.row((round_id, viewer.user_id))?.owner == viewer.user_id
  }

  stored = try db.ballots.get((round_id, viewer.user_id))
  stored.read(private_rows.read_as(viewer.user_id))
}
