// A round's second stage, in which each person answers in private.
import icons { Icon }
import ../../share/tally { min_responses }
import ../../src/answers { AskedPerson, OpenSurvey }
import ./ballot_form { BallotForm }
import ./who { Who }

// `children` goes under the count of responses, and is for the facilitator's controls.
pub view Answering(round_id: Text, survey: OpenSurvey, children: view()) {
  var is_changing = false

  <PrivacyNote/>
  <AskedList asked={survey.asked}/>
  <div class="with-aside" tabindex="-1">
    if survey.my_sheet is some(sheet) {
      // Answers are put away once they're sent, since this screen may be shared in a meeting.
      if survey.has_responded and not @is_changing {
        <Thanks on.change={@is_changing = true}/>
      } else {
        <BallotForm
          round_id={round_id}
          survey={survey}
          sheet={sheet}
          on.close={@is_changing = false}
        />
      }
    } else {
      <p class="empty">
        "You joined after this round opened, so you're sitting it out. You'll see its results with everyone else."
      </p>
    }
    <aside class="card stack">
      <Turnout survey={survey}/>
      children()
    </aside>
  </div>
}

// This goes above the form, so that it's seen first on a phone too.
view AskedList(asked: List<AskedPerson>) {
  <div class="card stack asked">
    <hgroup>
      <h2>"This round asks {asked.size} people"</h2>
      <p>
        "Before you answer, check that these are your teammates. Go by the addresses, since anyone can choose any name, and someone who has several of these accounts could work out your answers. Unusual characters can imitate ordinary letters. A response still counts if its sender has left the team."
      </p>
    </hgroup>
    <ul>
      for person in asked {
        <li><Who name={person.name} address={person.address}/></li>
      }
    </ul>
  </div>
}

view Thanks(on.change) {
  <div class="card stack thanks">
    <Icon name={icons.mail_check} class="success"/>
    <h2 role="status">"Your answers are in"</h2>
    <p class="muted">
      "They're hidden, in case you share your screen. The results will appear here when the round closes."
    </p>
    <button on.click={on.change()}>"Change my answers"</button>
  </div>
}

view Turnout(survey: OpenSurvey) {
  live needed = min_responses - survey.response_count

  <h2 id="turnout">"{survey.response_count} of {survey.asked.size} have responded"</h2>
  <progress
    aria-labelledby="turnout"
    value="{survey.response_count}"
    max="{survey.asked.size}"
  ></progress>
  <p class="muted">
    if @needed > 0 {
      "There will be no results without {@needed.with_noun("more response", "more responses")}."
    } else {
      "That's enough for results."
    }
  </p>
}

view PrivacyNote() {
  <p class="stage-note privacy">
    <Icon name={icons.lock}/>
    <span>
      <strong>"Say what you really think. "</strong>
      "Nobody is shown your answers or whether you've responded, not even a facilitator. The team sees how many have responded, how many would keep each habit, and the guesses without names. If everyone says the same, though, that will show, and someone who is the only one to differ can tell what the rest said. Whoever handles your mail can see if you were reminded."
    </span>
  </p>
}
