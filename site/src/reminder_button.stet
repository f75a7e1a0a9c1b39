// A facilitator's button for reminding those who haven't responded.
import ../../src/reminder_offer { ReminderOffer }
import ../../src/reminders
import ./times { day_and_time }

pub view ReminderButton(round_id: Text, offer: ReminderOffer?) {
  match offer {
    some(:ready(people)) => {
      is_exact = people.least == people.most
      <button on.click={await Server.reminders.send_now(round_id)}>
        "Remind {if is_exact { "" } else { "up to " }}{people.most.with_noun("person", "people")}"
      </button>
      if not is_exact {
        <p class="muted">
          "Anyone who has left or is disabled won't be mailed. An exact number would show whether they had responded."
        </p>
      }
    }
    some(:held(until)) => <p class="muted next-reminder" role="status">
      "You can send another reminder on {day_and_time(until)}."
    </p>
    none => {}
  }
}
