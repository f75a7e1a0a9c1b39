// A team's people, and the link that invites more.
import avatar { Avatar }
import browser
import icons { Icon }
import widgets/dialog
import ../../src/roster { Teammate }
import ./copying
import ./team_screen { TeamLayout }

view RosterScreen(team_id: Text) at "/teams/{team_id}/people" in TeamLayout {
  live team = await Server.roster.list(team_id)

  if @team.invite_code is some(code) { <InviteCard team_id={team_id} code={code}/> }
  <h2>{@team.people.size.with_noun("person", "people")}</h2>
  <ul class="list roster">
    for person in @team.people { <TeammateRow person={person}/> }
  </ul>
}

view TeammateRow(person: Teammate) {
  <li tabindex="-1">
    <Avatar name={person.name}/>
    <div class="who">
      {person.name}
      if person.is_me { " (you)" }
    </div>
    if person.role is :facilitator { <span class="badge primary">"Facilitator"</span> }
  </li>
}

pub view InviteCard(team_id: Text, code: Text) {
  var origin = ""
  live link = "{@origin}/join/{code}"

  // The server draws this screen first, and only the browser knows the site's address.
  task find_origin { @origin = window.origin }

  action replace_link() {
    skip if running

    detail = "The old one will stop working. Everyone who has joined stays in the team."
    if await dialog.confirm("Replace the invitation link?", detail, accept: "Replace") {
      await Server.roster.replace_link(team_id)
    }
  }

  <div class="card stack">
    <hgroup>
      <h2>"Invite your team"</h2>
      <p>"Anyone who has this link can join, so post it where only the team will see it."</p>
    </hgroup>
    <div class="row">
      <input class="invite-link" aria-label="Invitation link" readonly value={@link}/>
      <button on.click={copying.copy_text(@link)}><Icon name={icons.link}/>"Copy link"</button>
      <button class="ghost" on.click={replace_link()}>"Replace link"</button>
    </div>
  </div>
}
