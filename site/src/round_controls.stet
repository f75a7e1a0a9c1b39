// What a facilitator uses to move a round on.
import calls { Seen }
import router
import widgets/dialog
import ../../share/tally { min_responses }
import ../../src/nominations { Nominated }
import ../../src/rounds { ShownRound }

pub view OpeningControls(round: ShownRound, nominated: List<Nominated>) {
  live missing_people = min_responses - round.team_size

  action open() {
    skip if running

    // allow(unchecked-edit): the list is meant to keep growing as they watch.
    seen = Seen.of(nominated)
    question = "Ask {round.team_size} people about {nominated.size.with_noun("habit", "habits")}?"
    detail = "The list can't be changed after this, and anyone who joins later sits this round out."
    if await dialog.confirm(question, detail, accept: "Ask the team") {
      await Server.rounds.open(round.id, seen)
    }
  }

  action delete() {
    skip if running

    detail = "Its nominations will go too."
    if await dialog.confirm("Delete this round?", detail, accept: "Delete", is_destructive: true) {
      await Server.rounds.delete(round.id)
      router.replace("/teams/{round.team_id}")
    }
  }

  <div class="callout stage-note">
    <p>
      if @missing_people > 0 {
        "Results take {min_responses} responses, so the team needs {@missing_people.with_noun("more person", "more people")}. "
        <a href="/teams/{round.team_id}/people">"Invite them"</a>
      } else {
        "When the list is complete and everyone has joined the team, open it for answers."
      }
    </p>
    <div class="row">
      <button class="ghost" on.click={delete()}>"Delete round"</button>
      <button
        class="primary"
        disabled={@missing_people > 0 or nominated.is_empty()}
        on.click={open()}
      >
        "Open for answers"
      </button>
    </div>
  </div>
}
