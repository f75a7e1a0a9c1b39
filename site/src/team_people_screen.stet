// A team's people, and the link that invites more.
import avatar { Avatar }
import browser
import calls { Seen }
import icons { Icon }
import router
import widgets/dialog
import widgets/menus
import ../../src/roster { Teammate, TeamRole }
import ./copying
import ./takeover_offer { TakeoverOffer }
import ./team_layout { TeamLayout }
import ./who { Who }

view TeamPeopleScreen(team_id: Text) at "/teams/{team_id}/people" in TeamLayout {
  live team = await Server.roster.list(team_id)

  action leave() {
    skip if running

    // allow(unchecked-edit): the question that follows says which it is.
    is_last = Seen.of(@team.people.size == 1)
    detail = if is_last.value {
      "You're its last person, so nobody will be able to reach it or its rounds again."
    } else {
      "You'll need a new invitation to come back. If you've responded in an open round, that still counts."
    }

    if await dialog.confirm("Leave this team?", detail, accept: "Leave", is_destructive: true) {
      await Server.roster.leave(team_id, is_last)
      router.replace("/")
    }
  }

  <TakeoverOffer team_id={team_id} is_needed={@team.needs_facilitator}/>
  if @team.invite_code is some(code) { <InviteCard team_id={team_id} code={code}/> }
  <h2>{@team.people.size.with_noun("person", "people")}</h2>
  <ul class="list roster">
    for person in @team.people {
      <TeammateRow team_id={team_id} person={person} may_manage={@team.may_manage}/>
    }
  </ul>
  <div><button on.click={leave()}><Icon name={icons.log_out}/>"Leave the team"</button></div>
}

view TeammateRow(team_id: Text, person: Teammate, may_manage: Bool) {
  <li tabindex="-1">
    <Avatar name={person.name}/>
    <Who name={person.name} address={person.address} is_me={person.is_me}/>
    if person.is_disabled { <span class="badge warning">"Disabled"</span> }
    if person.role is :facilitator { <span class="badge primary">"Facilitator"</span> }
    if may_manage { <TeammateMenu team_id={team_id} person={person}/> }
  </li>
}

view TeammateMenu(team_id: Text, person: Teammate) {
  live other_role: TeamRole = if person.role is :developer { :facilitator } else { :developer }

  action remove() {
    skip if running

    detail = "The invitation link will be replaced, so that they can't come back by it."
    if await dialog.confirm(
      "Remove {person.name}?",
      detail,
      accept: "Remove",
      is_destructive: true,
    ) {
      await Server.roster.remove(team_id, person.id)
    }
  }

  <menus.Menu class="ghost icon" aria-label="Manage {person.name}">
    view label() { <Icon name={icons.ellipsis}/> }
    <menus.MenuItem on.click={Server.roster.set_role(team_id, person.id, @other_role)}>
      "Make a {@other_role.name}"
    </menus.MenuItem>
    if not person.is_me {
      <menus.MenuItem on.click={remove()}>"Remove from the team"</menus.MenuItem>
    }
  </menus.Menu>
}

pub view InviteCard(team_id: Text, code: Text) {
  var origin = ""
  live link = "{@origin}/join/{code}"

  // The server draws this screen first, and only the browser knows the site's address.
  task find_origin { @origin = window.origin }

  action replace_link() {
    skip if running

    detail = "The old one will stop working. Everyone who has joined stays in the team."
    if await dialog.confirm("Replace the invitation link?", detail, accept: "Replace") {
      await Server.roster.replace_link(team_id)
    }
  }

  <div class="card stack">
    <hgroup>
      <h2>"Invite your team"</h2>
      <p>"Anyone who has this link can join, so post it where only the team will see it."</p>
    </hgroup>
    <div class="row">
      <input class="invite-link" aria-label="Invitation link" readonly value={@link}/>
      <button on.click={copying.copy_text(@link)}><Icon name={icons.link}/>"Copy link"</button>
      <button class="ghost" on.click={replace_link()}>"Replace link"</button>
    </div>
  </div>
}
