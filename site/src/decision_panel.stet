// What the team has decided about one habit, and the facilitator's form for recording that.
import editing { Draft }
import ../../src/decisions { Decision, Outcome }
import ../../src/results { HabitResult }
import ./wording
import ./wording { OutcomeBadge }

pub view DecisionPanel(round_id: Text, result: HabitResult, may_decide: Bool) {
  var is_editing = false

  <div class="decision" tabindex="-1">
    if @is_editing {
      <DecisionForm round_id={round_id} result={result} on.close={@is_editing = false}/>
    } else {
      <DecisionText decision={result.decision}/>
      if may_decide {
        label: Str = if result.decision is none { "Record a decision" } else { "Revise" }
        <button
          class.primary={result.decision is none and result.verdict is :flagged}
          aria-label="{label}: {result.habit.title}"
          on.click={@is_editing = true}
        >
          {label}
        </button>
      }
    }
  </div>
}

pub view DecisionText(decision: Decision?) {
  if decision is some(decided) {
    <p class="decided"><OutcomeBadge outcome={decided.outcome}/> <span>{decided.note}</span></p>
  } else {
    <p class="decided muted">"Nothing has been decided yet."</p>
  }
}

view DecisionForm(round_id: Text, result: HabitResult, on.close) {
  var draft = Draft.of(result.decision)

  <form
    edits={edit @draft}
    key={result.position}
    on.submit={
      await Server.decisions.record(round_id, result.position, form)
      on.close()
    }
  >
    <fieldset name="outcome">
      <legend>"What has the team decided?"</legend>
      <div class="options">
        for outcome in Outcome.all {
          <label>
            <input type="radio" name="outcome" value={outcome.name} checked={edit @draft.outcome}/>
            {wording.outcome_choice(outcome)}
          </label>
        }
      </div>
    </fieldset>
    <div>
      <label>
        "What happens next, if anything"
        <textarea
          value={edit @draft.note}
          placeholder="Written updates for a month, and then we'll ask again."
        ></textarea>
      </label>
    </div>
    <footer>
      <button type="button" on.click={on.close()}>"Cancel"</button>
      <button class="primary">"Save decision"</button>
    </footer>
  </form>
}
