// The heading that a team's screens share.
import editing { Draft }
import icons { Icon }
import router
import widgets/dialog
import ../../src/teams { TeamSummary }
import ./layout { Field, Shell }

pub view TeamLayout(team_id: Text, children: view()) at "/teams/{team_id}" in Shell {
  live team = await Server.teams.one(team_id)
  live section = router.segments().get(2) else ""
  var is_renaming = false

  <title>{@team.name}</title>
  <header>
    <hgroup>
      <a class="back" href="/"><Icon name={icons.arrow_left}/>"Your teams"</a>
      <div class="team-name">
        <h1>{@team.name}</h1>
        if @team.is_facilitator {
          <button class="ghost icon" aria-label="Rename" on.click={@is_renaming = true}>
            <Icon name={icons.pencil}/>
          </button>
        }
      </div>
    </hgroup>
  </header>
  <nav class="team-nav" aria-label="This team">
    <NavLink href="/teams/{team_id}" is_current={@section == ""}>"Rounds"</NavLink>
    <NavLink href="/teams/{team_id}/decisions" is_current={@section == "decisions"}>
      "Decisions"
    </NavLink>
    <NavLink href="/teams/{team_id}/people" is_current={@section == "people"}>"People"</NavLink>
  </nav>
  if @is_renaming {
    <RenameDialog team={@team} on.close={@is_renaming = false}/>
  }
  children()
}

view NavLink(is_current: Bool, children: view(), ...a) {
  <a aria-current={if is_current { "page" }} ...>
    children()
  </a>
}

view RenameDialog(team: TeamSummary, on.close) {
  var draft = Draft.of(team.name)

  <dialog.Dialog aria-label="Rename the team" on.close={on.close()}>
    <form
      edits={edit @draft}
      key={team.id}
      on.submit={
        await Server.teams.rename(team.id, form)
        on.close()
      }
    >
      <h2>"Rename the team"</h2>
      <Field label="Team name" value={edit @draft} required autofocus/>
      <footer>
        <button type="button" on.click={on.close()}>"Cancel"</button>
        <button class="primary">"Save"</button>
      </footer>
    </form>
  </dialog.Dialog>
}
