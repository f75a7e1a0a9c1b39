// A round at each of its stages, for a scene. Ann starts, opens and closes it.
import calls { Edit, Seen }
import server/scenarios { TestClient, wait }
import ../answers { Line, OpenSurvey, Sheet }
import ../closing
import ../deadlines { Deadline }
import ../decisions { Decision, Outcome }
import ../nominations { Habit, Nominated }
import ../results { Results }
import ../rounds { Lineup }
import ./calendar { march, wait_until }
import ./crews { Crew }

// ## Nominating

// Returns the id of a new round with these habits. The first developer nominates them, who is
// usually Bo.
pub fn round_with(crew: Crew, titles: [Str]) -> Text {
  round_id = crew.ann().send(Server.rounds.start(crew.id, "Spring review"))
  for title in titles {
    crew.people[1].send(Server.nominations.add(round_id, Habit { title }))
  }

  round_id
}

pub fn nominated_in(viewer: TestClient, round_id: Str) -> List<Nominated> {
  :nominating(entries) =
    viewer.send(Server.rounds.one(round_id)).stage else panic("it has moved on")
  entries.map(entry => entry.nominated)
}

// ## Answering

// The call that opens a round, with its habits and its people as this person sees them now.
pub fn opening_as_seen_by(
  viewer: TestClient,
  round_id: Str,
  deadline: Moment? = none,
) -> calls.ExportCall<()> {
  people_ids = viewer.send(Server.rounds.one(round_id)).people_ids
  lineup = Lineup { nominated: nominated_in(viewer, round_id), people_ids }
  Server.rounds.open(round_id, Seen.of(lineup), deadline)
}

// Returns the id of a round that's open for answers about these habits.
pub fn open_round(crew: Crew, titles: [Str], deadline: Moment? = none) -> Text {
  round_id = round_with(crew, titles)
  crew.ann().send(opening_as_seen_by(crew.ann(), round_id, deadline))
  round_id
}

pub fn survey_of(viewer: TestClient, round_id: Str) -> OpenSurvey {
  :answering(survey) = viewer.send(Server.rounds.one(round_id)).stage else panic("it isn't open")
  survey
}

pub fn keep(guess: Size) -> Line { Line { choice: :keep, guess } }
pub fn drop(guess: Size) -> Line { Line { choice: :drop, guess } }

// The call that sends someone's first response.
pub fn first_response(round_id: Str, lines: List<Line>) -> calls.ExportCall<Sheet> {
  blank = Sheet { lines: List.filled(lines.size, Line {}) }
  Server.answers.submit(round_id, Edit.of(blank, Sheet { lines }))
}

// Each of them sends this as their first response.
pub fn respond(people: [TestClient], round_id: Str, lines: [Line] = [drop(4)]) {
  for person in people { _ = person.send(first_response(round_id, lines)) }
}

// Opens a round about one habit, which the first `count` people would drop.
pub fn round_answered_by(crew: Crew, count: Int) -> Text {
  round_id = open_round(crew, ["Standup"])
  respond(crew.people[..count], round_id)
  round_id
}

// ## Deadlines

// Ann opens a round on Monday at 10:00, with a deadline of Friday at 17:00.
pub fn round_due_on_friday(crew: Crew) -> Text {
  wait_until(march(1, 10))
  open_round(crew, ["Daily standup"], march(5, 17))
}

// Ann opens a round on Monday at 10:00, and all but Ed and Flo respond.
pub fn round_awaiting_two(crew: Crew, deadline: Moment? = none) -> Text {
  wait_until(march(1, 10))
  round_id = open_round(crew, ["Daily standup"], deadline)
  respond(crew.people[..4], round_id)
  wait(5s)
  round_id
}

pub fn deadline_of(viewer: TestClient, round_id: Str) -> Deadline? {
  viewer.send(Server.rounds.one(round_id)).deadline
}

// The call that changes the deadline from what this person sees now.
pub fn setting(viewer: TestClient, round_id: Str, to: Moment?) -> calls.ExportCall<Moment?> {
  Server.deadlines.set(round_id, Edit.of(deadline_of(viewer, round_id)?.at, to))
}

// ## Results and decisions

// What's said about one habit. It has a line from each who responds, in the crew's order.
pub data Column { title: Text, lines: List<Line> }

// The first `keep_count` people would keep the habit, and each guess is one person's.
pub fn column(title: Str, keep_count: Int, guesses: [Size]) -> Column {
  Column { title, lines: guesses[..keep_count].map(keep) + guesses[keep_count..].map(drop) }
}

// From six of a team of seven, these get every label, and both sure and uncertain results.
pub const mixed_habits: List<Column> = [
  Column { title: "Pairing", lines: [keep(1), keep(2), drop(2), keep(3), keep(0), drop(5)] },
  Column { title: "Standup", lines: [drop(6), keep(3), drop(4), drop(0), keep(5), drop(2)] },
  Column { title: "Retro", lines: [keep(5), drop(4), keep(4), drop(6), keep(2), drop(5)] },
  Column { title: "Timesheets", lines: [drop(0), drop(3), keep(3), drop(6), drop(1), drop(5)] },
  Column { title: "Friday demo", lines: [drop(6), drop(5), drop(6), drop(2), keep(5), drop(4)] },
  Column { title: "Code review", lines: [keep(6), keep(6), keep(5), keep(6), keep(4), keep(6)] },
]

// Returns the id of a round that has closed with these responses.
pub fn closed_round(crew: Crew, columns: [Column]) -> Text {
  round_id = open_round(crew, columns.map(it => it.title[..]))
  for i, person in crew.people[..columns[0].lines.size] {
    respond([person], round_id, columns.map(it => it.lines[i]))
  }

  crew.ann().send(Server.closing.close(round_id))
  round_id
}

pub fn results_of(viewer: TestClient, round_id: Str) -> Results {
  :closed(shown) = viewer.send(Server.rounds.one(round_id)).stage else panic("it isn't closed")
  shown
}

pub fn first_decision(
  round_id: Str,
  position: Int,
  outcome: Outcome,
  note: Str = "",
) -> calls.ExportCall<Decision?> {
  Server.decisions.record(round_id, position, Edit.of(none, some(Decision { outcome, note })))
}

// Records an outcome for each habit, in the order that they were nominated.
pub fn decide(crew: Crew, round_id: Str, outcomes: [Outcome]) {
  for position, outcome in outcomes {
    _ = crew.ann().send(first_decision(round_id, position, outcome))
  }
}
