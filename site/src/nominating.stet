// A round's first stage, in which the team lists the habits to review.
import calls
import editing { Draft }
import icons { Icon }
import widgets/dialog
import ../../src/nominations { Habit, ListedNomination, Nominated }
import ./layout { Field }
import ./suggestions { Suggestions }

pub view Nominating(team_id: Text, round_id: Text, listed: List<ListedNomination>) {
  <div class="with-aside">
    <div class="stack">
      <h2>"Up for review"</h2>
      if listed.is_empty() {
        <p class="empty">"Nothing yet. What does your team do just because it always has?"</p>
      }
      <ul class="list">
        for entry in listed key entry.nominated.id {
          <NominationRow
            round_id={round_id}
            nominated={entry.nominated}
            may_change={entry.may_change}
          />
        }
      </ul>
    </div>
    <div class="card stack">
      <hgroup>
        <h2>"Nominate a habit"</h2>
        <p>"Nobody is told who nominated what."</p>
      </hgroup>
      <NominationForm round_id={round_id}/>
      <Suggestions
        team_id={team_id}
        round_id={round_id}
        nominated={listed.map(entry => entry.nominated.habit)}
      />
    </div>
  </div>
}

view NominationForm(round_id: Text) {
  var draft = Draft<Habit>.blank()

  <form
    edits={edit @draft}
    key={round_id}
    on.submit={
      await Server.nominations.add(round_id, form)
      form.reset()
    }
  >
    <HabitFields habit={edit @draft}/>
    <button><Icon name={icons.plus}/>"Nominate"</button>
  </form>
}

view HabitFields(edit habit: Draft<Habit>) {
  <Field
    label="Habit"
    value={edit @habit.title}
    placeholder="Daily standup"
    required
    autocomplete="off"
  />
  <Field
    label="Details, if it needs any"
    value={edit @habit.note}
    placeholder="15 minutes at 9:30"
    autocomplete="off"
  />
}

view NominationRow(round_id: Text, nominated: Nominated, may_change: Bool) {
  live title = nominated.habit.title
  live decision = calls.deciding_on(nominated)
  var is_editing = false

  action withdraw() {
    skip if running

    if await dialog.confirm(
      "Take “{@title}” off the list?",
      accept: "Withdraw",
      is_destructive: true,
    ) {
      await Server.nominations.withdraw(round_id, @decision.seen)
    }
  }

  <li tabindex="-1">
    <div class="habit">
      <strong>{@title}</strong>
      <small>{nominated.habit.note}</small>
    </div>
    if may_change {
      <button class="ghost icon" aria-label="Edit {@title}" on.click={@is_editing = true}>
        <Icon name={icons.pencil}/>
      </button>
      <button class="ghost icon" aria-label="Withdraw {@title}" on.click={withdraw()}>
        <Icon name={icons.x}/>
      </button>
    }
    if @is_editing {
      <NominationEditor round_id={round_id} nominated={nominated} on.close={@is_editing = false}/>
    }
  </li>
}

view NominationEditor(round_id: Text, nominated: Nominated, on.close) {
  var draft = Draft.of(nominated.habit)

  <dialog.Dialog aria-label="Edit the habit" on.close={on.close()}>
    <form
      edits={edit @draft}
      key={nominated.id}
      on.submit={
        await Server.nominations.update(round_id, nominated.id, form)
        on.close()
      }
    >
      <h2>"Edit the habit"</h2>
      <HabitFields habit={edit @draft}/>
      <footer>
        <button type="button" on.click={on.close()}>"Cancel"</button>
        <button class="primary">"Save"</button>
      </footer>
    </form>
  </dialog.Dialog>
}
