// What a team's people see while all of its facilitators are disabled.
import widgets/dialog
import ../../src/roster

// Draw this even when it isn't needed. Otherwise, if someone else took over first, its question
// would go with no word of why.
pub view TakeoverOffer(team_id: Text, is_needed: Bool) {
  action take_over() {
    skip if running

    detail = "You'll run its rounds and manage its people. The invitation link will be replaced, and nothing else changes."
    if await dialog.confirm("Become this team's facilitator?", detail, accept: "Take over") {
      await Server.roster.take_over(team_id)
    }
  }

  if is_needed {
    <div class="card callout">
      <hgroup>
        <h2>"This team needs a facilitator"</h2>
        <p>
          "All of this team's facilitators are disabled, so nobody can run its rounds, and nobody new can join. Any of its people can take over."
        </p>
      </hgroup>
      <button on.click={take_over()}>"Become facilitator"</button>
    </div>
  }
}
