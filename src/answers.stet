// Answering an open round. Nothing here reads anyone's answers but the caller's.
import calls { Edit }
import server/backend { Tx, User }
import server/private_rows
import server/private_rows { Private }
import ../share/tally { Answer }
import ./access { Seat }
import ./account
import ./deadlines
import ./round_rows { Ballot, Habit, Survey }
import ./state { Accounts, State }

pub type Choice = tally.Choice

// A ballot as its form has it, with a line for each habit. Those start out blank.
pub data Sheet { lines: List<Line> }
pub data Line { choice: Choice? = none, guess: Size? = none }

pub data AskedPerson { key id: Text, name: Text, address: Text }

// What a teammate sees of an open round. It says how many have responded, and never who.
// `asked` includes anyone who has since left, and `my_sheet` is none for someone who joined too
// late to be asked.
pub data OpenSurvey {
  habits: List<Habit>,
  asked: List<AskedPerson>,
  response_count: Int,
  my_sheet: Sheet?,
  has_responded: Bool,
}

pub fn shown(
  db: State,
  accounts: Accounts,
  viewer: Seat,
  round_id: Str,
  survey: Survey,
) -> OpenSurvey {
  ballot = access.own_ballot(db, viewer, round_id)
  OpenSurvey {
    habits: survey.habits,
    asked: asked_in(db, accounts, survey),
    response_count: db.ballots.count_under(round_id),
    my_sheet: if viewer.is_asked(survey) { sheet_for(survey, ballot) } else { none },
    has_responded: ballot is not none,
  }
}

// Whether this lists everyone whom the round asks and nobody else, each with their own address.
pub spec fn lists_asked(asked: [AskedPerson], accounts: Accounts, survey: Survey) -> Bool {
  is_permutation(asked.map(it => it.id), survey.asked_ids)
    and every it in asked { accounts.get(it.id)?.name == it.address }
}

fn asked_in(db: State, accounts: Accounts, survey: Survey) -> List<AskedPerson> {
  claim lists_asked(result, accounts, survey)

  asked = survey.asked_ids.map(id => {
    AskedPerson { id, name: account.name_of(db, id), address: account.address_of(accounts, id) }
  })

  prove asked.map(it => it.id) == survey.asked_ids
  asked.sorted_by(person => (person.name.lower_ascii(), person.address[..]))
}

// Saves the caller's response, in place of any that they've sent before.
export mutation submit(
  user: User,
  edit db: State,
  edit tx: Tx,
  round_id: Text,
  sheet: Edit<Sheet>,
) -> Sheet {
  // Someone who may answer is only refused if their form is stale or incomplete.
  claim if access.survey_to_answer(old db, user, round_id, (old tx).now) returns (seat, asked)
      and sheet.over(sheet_for(asked, access.own_ballot(old db, seat, round_id))) returns typed {
    succeeds == typed.is_complete(asked) and if succeeds { result == typed }
  }

  claim if succeeds {
    db.ballots.row((round_id, user.id)) is some(stored)
      and stored.read(private_rows.read_as(user.id)) is some(ballot)
      and result.lines == ballot.answers.map(it => Line { choice: it.choice, guess: it.guess })
  }

  (viewer, survey) = access.survey_to_answer(db, user, round_id, tx.now)
  filled_in = sheet.over(sheet_for(survey, access.own_ballot(db, viewer, round_id)))

  // This comes first, so that a late response can't be the fifth at the deadline.
  deadlines.lapse_if_due(edit db, edit tx, round_id)
  db.ballots.put((round_id, user.id), Private(user.id, ballot_from(survey, filled_in)))
  filled_in
}

spec fn Sheet.is_complete(self, survey: Survey) -> Bool {
  @lines.size == survey.habits.size and every line in @lines {
    line.choice is not none and line.guess is some(guess) and guess < survey.asked_ids.size
  }
}

fn sheet_for(survey: Survey, ballot: Ballot?) -> Sheet {
  answers = ballot?.answers else return Sheet { lines: List.filled(survey.habits.size, Line {}) }
  Sheet { lines: answers.map(answer => Line { choice: answer.choice, guess: answer.guess }) }
}

fn ballot_from(survey: Survey, sheet: Sheet) -> Ballot {
  claim succeeds == sheet.is_complete(survey)
  claim if succeeds {
    result.answers.size == survey.habits.size and every i, answer in result.answers {
      sheet.lines[i].choice == answer.choice
        and sheet.lines[i].guess == answer.guess
        and answer.guess < survey.asked_ids.size
    }
  }

  if sheet.lines.size != survey.habits.size { fail calls.invalid("Answer about every habit.") }

  var answers = List<Answer>()
  for i, line in sheet.lines { answers.push(answer_from(line, i, survey.teammate_count())) }
  Ballot { answers }
}

fn answer_from(line: Line, position: Int, teammate_count: Size) -> Answer {
  choice = line.choice
    else fail calls.invalid("Say whether you'd keep it.", field: "lines[{position}].choice")
  if line.guess is some(guess) and guess <= teammate_count { return Answer { choice, guess } }
  fail calls.invalid("Guess a number from 0 to {teammate_count}.", field: "lines[{position}].guess")
}
