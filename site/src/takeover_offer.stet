// What a team's people see while all of its facilitators are disabled.
import widgets/dialog
import ../../src/roster

// Draw this even when it isn't needed, so that its question stays open if someone else takes over
// first, and the person hears why they're refused. `dialog.confirm` would just withdraw it.
pub view TakeoverOffer(team_id: Text, is_needed: Bool) {
  var is_asking = false

  if is_needed {
    <div class="card callout">
      <hgroup>
        <h2>"This team needs a facilitator"</h2>
        <p>
          "All of this team's facilitators are disabled, so nobody can run its rounds, and nobody new can join. Any of its people can take over."
        </p>
      </hgroup>
      <button on.click={@is_asking = true}>"Become facilitator"</button>
    </div>
  }
  if @is_asking {
    <TakeoverDialog team_id={team_id} on.close={@is_asking = false}/>
  }
}

view TakeoverDialog(team_id: Text, on.close) {
  <dialog.Dialog aria-label="Become this team's facilitator?" on.close={on.close()}>
    <form
      on.submit={
        await Server.roster.take_over(team_id)
        on.close()
      }
    >
      <h2>"Become this team's facilitator?"</h2>
      <p>
        "You'll run its rounds and manage its people. The invitation link will be replaced, and nothing else changes."
      </p>
      <footer>
        <button type="button" on.click={on.close()}>"Cancel"</button>
        <button class="primary">"Take over"</button>
      </footer>
    </form>
  </dialog.Dialog>
}
