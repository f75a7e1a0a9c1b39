// Habits that can be nominated with one press.
import icons { Icon }
import ../../share/naming
import ../../src/decisions { LogEntry }
import ../../src/nominations { Habit }

const common_titles: List<Text> = [
  "Daily standup",
  "Friday demo",
  "Sprint retro",
  "Story point estimates",
  "Cameras on in calls",
  "Two approvals per pull request",
]

pub view Suggestions(team_id: Text, round_id: Text, nominated: List<Habit>) {
  live log = Server.decisions.log(team_id)

  if @log is some(entries) {
    decided = entries.map(entry => entry.habit)
    common = common_titles.map(title => Habit { title })
    <Chips
      label="Paused or changed earlier"
      round_id={round_id}
      habits={without(on_trial(entries), nominated)}
    />
    <Chips label="Common ones" round_id={round_id} habits={without(common, nominated + decided)}/>
  }
}

view Chips(label: Str, round_id: Text, habits: List<Habit>) {
  if habits.is_empty() { return }

  <div class="chips" role="group" aria-label={label}>
    <small class="muted">{label}</small>
    for habit in habits key habit.title {
      <button class="small" on.click={await Server.nominations.add(round_id, habit)}>
        <Icon name={icons.plus}/>{habit.title}
      </button>
    }
  </div>
}

// The habits that were paused or changed when they were last decided on. The log has the newest
// first. An earlier release may have saved a name that can't be seen, and so can't be nominated.
fn on_trial(log: [LogEntry]) -> List<Habit> {
  var seen = Set<Text>(), habits = List<Habit>()
  for entry in log {
    name = name_of(entry.habit)
    if seen.has(name) or not naming.is_visible(entry.habit.title) { continue }
    seen.add(name)
    if entry.decision.outcome is :paused | :changed { habits.push(entry.habit) }
  }

  habits
}

fn without(habits: [Habit], others: [Habit]) -> List<Habit> {
  taken = Set.of(others.map(name_of))
  habits.filter(habit => not taken.has(name_of(habit)))
}

// Two habits are the same if these are, as they are to the server.
fn name_of(habit: Habit) -> Text { naming.key_of(habit.title) }
