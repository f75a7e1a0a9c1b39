// What an invitation link opens. A visitor signs in first, and comes back to the same address.
import router
import ../../src/roster
import ./layout { Shell }

view JoinScreen(code: Text) at "/join/{code}" in Shell {
  live invitation = await Server.roster.invitation(code)

  <title>"Join {@invitation.team_name}"</title>
  <div class="card stack short-form centered">
    if @invitation.is_in_team {
      <h1>"You're already in {@invitation.team_name}"</h1>
    } else {
      <h1>"You're invited to {@invitation.team_name}"</h1>
      <p class="muted">
        "This team is asking which of its habits anyone really wants. Your teammates will see your name and your email address, though never beside your answers."
      </p>
    }
    <button
      class="primary"
      on.click={
        team_id = await Server.roster.join(code)
        router.replace("/teams/{team_id}")
      }
    >
      if @invitation.is_in_team { "Go to the team" } else { "Join the team" }
    </button>
  </div>
}
