// A team's invitation link, which is /join/ and then its `invite_code`.
import server/backend { Tx }
import ./team_rows { Team, Teams }

// Gives each of these teams a new link. It's only given the teams, so what it does can't depend on
// anyone's secrets.
pub fn replace(edit teams: Teams, edit tx: Tx, team_ids: [Text]) {
  // Each new code is all of an id that has just been drawn, and owes nothing to what anyone knows.
  claim every id: Text {
    if team_ids.has(id) {
      teams.row(id) is some(team)
        and team.name == (old teams).row(id)?.name
        and Tx.new_id returned team.invite_code
    } else {
      teams.row(id) == (old teams).row(id)
    }
  }

  for team_id in team_ids {
    saved = teams.get(team_id) else panic("a team is never removed")
    teams.put(team_id, Team { ..saved, invite_code: tx.new_id() })
  }
}
