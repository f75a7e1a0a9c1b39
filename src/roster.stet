// Who is in a team, and how people come and go.
import calls { Seen }
import error
import server/backend { Request, Tx, User }
import ./access { Seat }
import ./account
import ./links
import ./state { Accounts, State, are_saved, read_with_accounts, store_gave_up }
import ./team_rows { MemberKey }

pub type TeamRole = team_rows.TeamRole

pub data Teammate {
  key id: Text,
  name: Text,
  address: Text,
  role: TeamRole,
  is_disabled: Bool,
  is_me: Bool,
}

// `invite_code` is none for anyone but a facilitator who isn't disabled.
pub data Roster {
  people: List<Teammate>,
  invite_code: Text?,
  may_manage: Bool,
  needs_facilitator: Bool,
}

export query list(user: User, request: Request, team_id: Text) -> Roster {
  // The reply or the refusal is `listed`'s, for the caller and the saved data.
  claim before listed(viewer, db, accounts, id) {
    identical(viewer, user) and id == team_id and are_saved(db, accounts)
  }

  claim if succeeds {
    any listed(_, _, _, _) returned it { identical(it, result) }
  }

  claim if fails calls.CallError(refusal) {
    any listed(_, _, _, _) failed it { identical(it, refusal) }
  }

  claim if fails error.Error(_) { store_gave_up() }

  read_with_accounts(request, (db, accounts) => listed(user, db, accounts, team_id))
}

pub fn listed(user: User, db: State, accounts: Accounts, team_id: Str) -> Roster {
  claim succeeds == (db.role_in(team_id, user.id) is not none)
  spec may_invite =
    db.role_in(team_id, user.id) == :facilitator and accounts.get(user.id)?.disabled != true
  claim if succeeds {
    result.invite_code == if may_invite { db.teams.row(team_id)?.invite_code } else { none }
  }

  claim if succeeds {
    result.needs_facilitator == db.needs_facilitator(accounts, team_id)
  }

  // It lists all of the team's people and nobody else, each with their own address.
  claim if succeeds {
    every it in result.people {
      db.role_in(team_id, it.id) == it.role
        and accounts.get(it.id) is some(member)
        and member.name == it.address
        and member.disabled == it.is_disabled
    }
  }

  claim every id: Text {
    if succeeds and db.role_in(team_id, id) is not none {
      any it in result.people { it.id == id }
    }
  }

  viewer = access.seat(db, user, team_id)
  people = access.people(db, viewer).map(((id, role)) => {
    Teammate {
      id,
      name: account.name_of(db, id),
      address: account.address_of(accounts, id),
      role,
      is_disabled: account.is_disabled(accounts, id),
      is_me: id == user.id,
    }
  })

  Roster {
    people: people.sorted_by(
      person => (person.role is :developer, person.name.lower_ascii(), person.address[..])
    ),
    invite_code: access.invite_code(db, accounts, viewer),
    may_manage: viewer.is_facilitator(),
    needs_facilitator: db.needs_facilitator(accounts, team_id),
  }
}

// ## Invitations

pub data Invitation { team_name: Text, is_in_team: Bool, needs_facilitator: Bool }

export query invitation(user: User, request: Request, code: Text) -> Invitation {
  // The reply or the refusal is `invitation_for`'s, for the caller and the saved data.
  claim before invitation_for(viewer, db, accounts, given) {
    identical(viewer, user) and given == code and are_saved(db, accounts)
  }

  claim if succeeds {
    any invitation_for(_, _, _, _) returned it { identical(it, result) }
  }

  claim if fails calls.CallError(refusal) {
    any invitation_for(_, _, _, _) failed it { identical(it, refusal) }
  }

  claim if fails error.Error(_) { store_gave_up() }

  read_with_accounts(request, (db, accounts) => invitation_for(user, db, accounts, code))
}

pub fn invitation_for(user: User, db: State, accounts: Accounts, code: Str) -> Invitation {
  claim succeeds == any team_id: Text { db.teams.row(team_id)?.invite_code == code }

  (team_id, team_name) = access.invited_team(db, code)
  Invitation {
    team_name,
    is_in_team: db.role_in(team_id, user.id) is not none,
    needs_facilitator: db.needs_facilitator(accounts, team_id),
  }
}

// Returns the team's id. Someone who is in it already keeps their role.
export mutation join(user: User, edit db: State, edit tx: Tx, code: Text) -> Text {
  // A team's current link works, unless it needs a facilitator and you're new. Nothing else does.
  claim succeeds == any team_id: Text {
    old db.teams.row(team_id)?.invite_code == code
      and (old db.role_in(team_id, user.id) is not none
        or not (old db).needs_facilitator((old tx).members, team_id))
  }

  claim if succeeds {
    old db.teams.row(result)?.invite_code == code
      and db.role_in(result, user.id) == (old db.role_in(result, user.id) else :developer)
      and every key: MemberKey {
        key == (result, user.id) or db.team_members.row(key) == (old db).team_members.row(key)
      }
  }

  (team_id, _) = access.invited_team(db, code)
  if db.role_in(team_id, user.id) is not none { return team_id }
  if db.needs_facilitator(tx.members, team_id) {
    fail calls.forbidden("Nobody can join while all of this team's facilitators are disabled.")
  }

  db.team_members.insert((team_id, user.id), :developer)
  team_id
}

export mutation replace_link(user: User, edit db: State, edit tx: Tx, team_id: Text) {
  viewer = access.seat(db, user, team_id)
  viewer.check_facilitator()
  links.replace(edit db.teams, edit tx, [viewer.team_id])
}

// ## Roles, and leaving
// `State.rules` refuses any of these that would leave a team without a facilitator.

export mutation set_role(
  user: User,
  edit db: State,
  team_id: Text,
  member_id: Text,
  role: TeamRole,
) {
  // This adds nobody.
  claim every key: MemberKey {
    (db.team_members.row(key) is none) == ((old db).team_members.row(key) is none)
  }

  viewer = access.seat(db, user, team_id)
  viewer.check_facilitator()
  if db.role_in(team_id, member_id) is none { fail calls.not_found("They've left the team.") }
  db.team_members.put((team_id, member_id), role)
}

// For when all of the team's facilitators are disabled. They keep their role.
export mutation take_over(user: User, edit db: State, edit tx: Tx, team_id: Text) {
  claim succeeds
    == (old db.role_in(team_id, user.id) is not none
      and (old db).needs_facilitator((old tx).members, team_id))

  // Nothing changes but the caller's role and the team's link.
  claim if succeeds {
    db.role_in(team_id, user.id) == :facilitator
      and db.team_members.differs_only_at(old db.team_members, (team_id, user.id))
      and db.teams.differs_only_at(old db.teams, team_id)
      and db.teams.row(team_id)?.name == old db.teams.row(team_id)?.name
      and identical(db, State { ..old db, teams: db.teams, team_members: db.team_members })
  }

  viewer = access.seat(db, user, team_id)
  viewer.check_may_take_over(db, tx.members)
  db.team_members.put((team_id, user.id), :facilitator)
  links.replace(edit db.teams, edit tx, [team_id])  // Whoever has gone still knows the old one.
}

export mutation remove(user: User, edit db: State, edit tx: Tx, team_id: Text, member_id: Text) {
  viewer = access.seat(db, user, team_id)
  viewer.check_facilitator()
  if db.role_in(team_id, member_id) is none { fail calls.not_found("They've left the team.") }
  take_out(edit db, edit tx, viewer, member_id)
}

export mutation leave(user: User, edit db: State, edit tx: Tx, team_id: Text, is_last: Seen<Bool>) {
  // A team is only left empty, and so lost, by someone who knows that.
  claim if succeeds {
    is_last.value == (db.team_members.count_in(:under(team_id)) == 0)
  }

  viewer = access.seat(db, user, team_id)
  is_last.check_unchanged(
    access.people(db, viewer).size == 1,
    message: "Someone has just joined or left the team. Have a look before you leave.",
  )
  take_out(edit db, edit tx, viewer, user.id)
}

// They still know the link that they joined by, so it's replaced.
fn take_out(edit db: State, edit tx: Tx, viewer: Seat, member_id: Str) {
  db.team_members.remove((viewer.team_id, member_id))
  links.replace(edit db.teams, edit tx, [viewer.team_id])
}
