// What's saved about a team and its people.
import server/store
import ../share/naming { TeamName }

// `invite_code` is the secret part of its link, so anyone who knows that may join.
pub data Team { name: TeamName, invite_code: Text }

pub type Teams = store.Table<Text, Team, store.InMemory, TeamIndexes>

pub data TeamIndexes { invite_code: store.Index<Text> }

pub TeamIndexes is store.Indexes<Text, Team> {
  fn add_keys(edit self, _id: Text, team: Team) { @invite_code.add_unique(team.invite_code) }
}

pub type TeamRole = developer | facilitator

// A team's id, and then a user's.
pub type MemberKey = (Text, Text)

pub data MemberIndexes { user: store.Index<Text>, facilitated_team: store.Index<Text> }

pub MemberIndexes is store.Indexes<MemberKey, TeamRole> {
  fn add_keys(edit self, key: MemberKey, role: TeamRole) {
    (team_id, user_id) = key
    @user.add(user_id)
    if role is :facilitator { @facilitated_team.add(team_id) }
  }
}
