// The first screen has the user's teams, and a form to start another.
import router
import ../../src/teams { TeamSummary }
import ./deadline_view { DeadlineLine }
import ./layout { Field, Shell }
import ./progress_text { ProgressBadge }

view HomeScreen() at "/" in Shell {
  live my_teams = await Server.teams.mine()

  <title>"Your teams"</title>
  <h1>"Your teams"</h1>
  if @my_teams.is_empty() {
    <p class="empty">
      "You aren't in a team yet. Ask your facilitator for the invitation link, or start one below."
    </p>
  } else {
    <ul class="team-cards">
      for team in @my_teams { <li><TeamCard team={team}/></li> }
    </ul>
  }
  <section>
    <hgroup>
      <h2>"Start a team"</h2>
      <p>
        "You'll be its facilitator, and get a link to invite the others. Your teammates will see your name and your email address."
      </p>
    </hgroup>
    <form
      class="inline-form"
      on.submit={
        team_id = await Server.teams.start(form)
        form.reset()
        router.push("/teams/{team_id}")
      }
    >
      <Field label="Team name" name="name" placeholder="Payments" required autocomplete="off"/>
      <button class.primary={@my_teams.is_empty()}>"Start team"</button>
    </form>
    <p><a href="/example">"See an example of what a team finds out"</a></p>
  </section>
}

view TeamCard(team: TeamSummary) {
  <a class="card team-card" href="/teams/{team.id}" aria-label={team.name}>
    <h2>{team.name}</h2>
    <small class="muted">
      {team.size.with_noun("person", "people")}
      if team.is_facilitator { " · You facilitate" }
    </small>
    <div class="latest">
      if team.latest_round is some(round) {
        <span>{round.title}</span>
        <ProgressBadge progress={round.progress}/>
        <DeadlineLine deadline={round.deadline}/>
      } else {
        <span class="muted">"No rounds yet"</span>
      }
    </div>
  </a>
}
