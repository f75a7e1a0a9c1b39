// What a facilitator uses to move a round on.
import calls { Seen }
import router
import widgets/dialog
import ../../share/tally { min_responses }
import ../../src/answers { OpenSurvey }
import ../../src/closing
import ../../src/nominations { Nominated }
import ../../src/rounds { Lineup, ShownRound }
import ./layout { Field }
import ./times { day_and_time }

pub view OpeningControls(round: ShownRound, nominated: List<Nominated>) {
  live missing_people = min_responses - round.people_ids.size

  action open(deadline: Moment?) {
    skip if running

    // allow(unchecked-edit): the list and the team are meant to keep growing as they watch.
    seen = Seen.of(Lineup { nominated, people_ids: round.people_ids })
    question =
      "Ask {round.people_ids.size} people about {nominated.size.with_noun("habit", "habits")}?"
    var detail =
      "The list can't be changed after this, and anyone who joins later sits this round out."
    if deadline is some(at) { detail.add(" Its deadline will be {day_and_time(at)}.") }
    if await dialog.confirm(question, detail, accept: "Ask the team") {
      await Server.rounds.open(round.id, seen, deadline)
    }
  }

  action delete() {
    skip if running

    // allow(unchecked-edit): the list is meant to keep growing as they watch.
    seen = Seen.of(nominated)
    detail = "Its nominations will go too."
    if await dialog.confirm("Delete this round?", detail, accept: "Delete", is_destructive: true) {
      await Server.rounds.delete(round.id, seen)
      router.replace("/teams/{round.team_id}")
    }
  }

  <div class="callout stage-note">
    <p>
      if @missing_people > 0 {
        "Results take {min_responses} responses, so the team needs {@missing_people.with_noun("more person", "more people")}. "
        <a href="/teams/{round.team_id}/people">"Invite them"</a>
      } else {
        "When the list is complete and everyone has joined the team, open it for answers."
      }
    </p>
    <form class="inline-form opening" on.submit={open(form)}>
      <Field label="Deadline, if you want one" name="deadline" type="datetime-local"/>
      <button class="primary" disabled={@missing_people > 0 or nominated.is_empty()}>
        "Open for answers"
      </button>
      <button type="button" class="ghost" on.click={delete()}>"Delete round"</button>
    </form>
  </div>
}

// A response is never taken back, so one that arrives meanwhile can only make closing safer.
pub view CloseButton(round_id: Text, survey: OpenSurvey) {
  live has_enough = survey.response_count >= min_responses

  action close() {
    skip if running

    question = if @has_enough {
      "Close the round and show the results?"
    } else {
      "Close without results?"
    }

    if await dialog.confirm(
      question,
      closing_warning(survey),
      accept: "Close it",
      is_destructive: not @has_enough,
    ) {
      await Server.closing.close(round_id)
    }
  }

  <button class.primary={@has_enough and survey.has_responded} on.click={close()}>
    "Close the round"
  </button>
}

fn closing_warning(survey: OpenSurvey) -> Text {
  waiting_for = survey.asked.size - survey.response_count
  turnout: Text = if survey.response_count < min_responses {
    "Fewer than {min_responses} have responded, so their answers will be deleted unseen."
  } else if waiting_for > 0 {
    "{waiting_for.with_noun("person hasn't", "people haven't")} responded yet."
  } else {
    "Everyone has responded."
  }

  "{turnout} A round can't be reopened."
}
