// A round's deadline, and the facilitator's form for changing it.
import editing { Draft }
import widgets/dialog
import ../../share/tally { min_responses }
import ../../src/deadlines { Deadline }
import ./layout { Field }
import ./times { day_and_time }

pub view DeadlineLine(deadline: Deadline?) {
  due = deadline else return

  <p class="deadline">
    if due.has_lapsed {
      <span class="badge warning">"Overdue"</span>
      " The deadline was {day_and_time(due.at)}"
    } else {
      "Deadline: {day_and_time(due.at)}"
    }
  </p>
}

pub view DeadlineMeaning(deadline: Deadline?) {
  due = deadline else return

  <p class="muted">
    if due.has_lapsed {
      "Too few had responded by the deadline, so the round stays open until a facilitator closes it or sets another."
    } else {
      "The round will close at its deadline, if {min_responses} or more have responded."
    }
  </p>
}

pub view DeadlineButton(round_id: Text, at: Moment?) {
  var is_editing = false

  <button on.click={@is_editing = true}>
    if at is none { "Set a deadline" } else { "Change the deadline" }
  </button>
  if @is_editing {
    <DeadlineDialog round_id={round_id} at={at} on.close={@is_editing = false}/>
  }
}

view DeadlineDialog(round_id: Text, at: Moment?, on.close) {
  var draft = Draft.of(at)

  <dialog.Dialog aria-label="This round's deadline" on.close={on.close()}>
    <form
      edits={edit @draft}
      key={round_id}
      on.submit={
        await Server.deadlines.set(round_id, form)
        on.close()
      }
    >
      <h2>"This round's deadline"</h2>
      <p>
        "Choose a time from one hour to 30 days ahead, in your own time zone. The round will close then, if {min_responses} or more have responded."
      </p>
      <Field label="Deadline" type="datetime-local" value={edit @draft} autofocus/>
      <footer>
        if at is not none {
          <button
            type="button"
            class="ghost"
            on.click={
              @draft.set(none)
              form.submit()
            }
          >
            "Remove it"
          </button>
        }
        <button type="button" on.click={on.close()}>"Cancel"</button>
        <button class="primary">"Save"</button>
      </footer>
    </form>
  </dialog.Dialog>
}
