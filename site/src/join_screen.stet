// What an invitation link opens. A visitor signs in first, and comes back to the same address.
import router
import ../../src/roster
import ./layout { Shell }

view JoinScreen(code: Text) at "/join/{code}" in Shell {
  live invitation = await Server.roster.invitation(code)

  fn join() {
    team_id = await Server.roster.join(code)
    router.replace("/teams/{team_id}")
  }

  <title>"Join {@invitation.team_name}"</title>
  <div class="card stack short-form centered">
    if @invitation.is_in_team {
      <h1>"You're already in {@invitation.team_name}"</h1>
      <button class="primary" on.click={await join()}>"Go to the team"</button>
    } else if @invitation.needs_facilitator {
      <h1>"You can't join {@invitation.team_name} yet"</h1>
      <p class="muted">
        "Nobody can join while all of this team's facilitators are disabled. Once one of its people has taken over, ask them for the new link."
      </p>
    } else {
      <h1>"You're invited to {@invitation.team_name}"</h1>
      <p class="muted">
        "This team is asking which of its habits anyone really wants. Your teammates will see your name and your email address, though never beside your answers."
      </p>
      <button class="primary" on.click={await join()}>"Join the team"</button>
    }
  </div>
}
