// Starting a team, and what its people see of it as a whole.
import calls { Edit }
import server/backend { Tx, User }
import ../share/naming { TeamName }
import ./access { Seat }
import ./allowance
import ./progress { RoundSummary }
import ./state { State }
import ./team_rows { MemberKey, Team }

pub data TeamSummary {
  key id: Text,
  name: TeamName,
  size: Int,
  is_facilitator: Bool,
  latest_round: RoundSummary?,
}

spec fn TeamSummary.is_true(self, db: State) -> Bool {
  db.teams.row(@id)?.name == @name and if @latest_round is some(latest) { latest.is_true(db, @id) }
}

pub fn summary(db: State, viewer: Seat) -> TeamSummary {
  TeamSummary {
    id: viewer.team_id,
    name: access.team(db, viewer).name,
    size: db.team_members.count_under(viewer.team_id),
    is_facilitator: viewer.is_facilitator(),
    latest_round: progress.latest(db, viewer),
  }
}

export query mine(user: User, db: State) -> List<TeamSummary> {
  claim if succeeds {
    every it in result { db.role_in(it.id, user.id) is not none and it.is_true(db) }
  }

  access.all_seats(db, user).map(viewer => summary(db, viewer))
}

export query one(user: User, db: State, team_id: Text) -> TeamSummary {
  claim succeeds == (db.role_in(team_id, user.id) is not none)
  claim if succeeds { result.id == team_id and result.is_true(db) }

  summary(db, access.seat(db, user, team_id))
}

// Returns the new team's id.
export mutation start(user: User, edit db: State, edit tx: Tx, name: TeamName) -> Text {
  // This takes no link, so it only adds the caller, and to a team that didn't exist.
  claim if succeeds {
    (old db).teams.row(result) is none
      and db.role_in(result, user.id) == :facilitator
      and every key: MemberKey {
        key == (result, user.id) or db.team_members.row(key) == (old db).team_members.row(key)
      }
  }

  naming.check_visible(:team, name)
  allowance.count_start(edit db, user.id, tx.now)
  team_id = tx.new_id()
  db.teams.insert(team_id, Team { name, invite_code: tx.new_id() })
  db.team_members.insert((team_id, user.id), :facilitator)
  team_id
}

export mutation rename(
  user: User,
  edit db: State,
  team_id: Text,
  name: Edit<TeamName>,
) -> TeamName {
  viewer = access.seat(db, user, team_id)
  viewer.check_facilitator()
  var team = access.team(db, viewer)
  team.name = name.over(team.name)
  naming.check_visible(:team, team.name)
  db.teams.put(team_id, team)
  team.name
}
