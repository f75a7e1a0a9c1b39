// The form on which one person answers about every habit.
import editing { Draft }
import form_state
import router
import ../../src/answers { Line, OpenSurvey, Sheet }
import ../../src/nominations { Habit }

// For a larger team, a guess is typed and not picked.
const max_guess_buttons = 12

pub view BallotForm(round_id: Text, survey: OpenSurvey, sheet: Sheet, on.close) {
  var draft = Draft.of(sheet)
  live done =
    @draft.lines.count(line => line.choice.value() is not none and line.guess.value() is not none)

  // Answers aren't stored on the device, so a reload would lose them.
  task guard_unsent {
    run while form_state.is_dirty("ballot")

    await router.ask_before_leaving("Leave without sending your answers?")
  }

  <form
    id="ballot"
    edits={edit @draft}
    key={round_id}
    data-never-store=""
    on.submit={
      await Server.answers.submit(round_id, form)
      on.close()
    }
  >
    for i, habit in survey.habits key i {
      <Question
        position={i}
        habit={habit}
        teammate_count={survey.asked.size - 1}
        line={edit @draft.lines[i]}
      />
    }
    <footer>
      <span class="muted">"{@done} of {survey.habits.size} answered"</span>
      if survey.has_responded {
        <button type="button" on.click={on.close()}>"Cancel"</button>
      }
      <button class="primary">"Send my answers"</button>
    </footer>
  </form>
}

view Question(position: Int, habit: Habit, teammate_count: Int, edit line: Draft<Line>) {
  live guess_question = "How many of your {teammate_count} teammates would keep it?"

  // The arrow keys move among the radio buttons that share a name.
  live choice_name: HtmlName = "lines[{position}].choice"
  live guess_name: HtmlName = "lines[{position}].guess"

  <article class="card question">
    <hgroup>
      <h2>{habit.title}</h2>
      if not habit.note.is_blank() { <p>{habit.note}</p> }
    </hgroup>
    <fieldset name={@choice_name}>
      <legend>"Would you keep it?"</legend>
      <div class="options">
        <label>
          <input type="radio" name={@choice_name} value="keep" checked={edit @line.choice}/>
          "Keep it"
        </label>
        <label>
          <input type="radio" name={@choice_name} value="drop" checked={edit @line.choice}/>
          "Drop it"
        </label>
      </div>
    </fieldset>
    <fieldset name={@guess_name}>
      <legend>{@guess_question}</legend>
      if teammate_count <= max_guess_buttons {
        <div class="options">
          for count in 0..=teammate_count {
            <label>
              <input type="radio" name={@guess_name} value="{count}" checked={edit @line.guess}/>
              "{count}"
            </label>
          }
        </div>
      } else {
        <input
          class="typed-guess"
          aria-label={@guess_question}
          inputmode="numeric"
          placeholder="0 to {teammate_count}"
          value={edit @line.guess}
        />
      }
    </fieldset>
  </article>
}
