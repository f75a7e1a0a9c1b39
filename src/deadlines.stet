// Setting the time at which a round closes by itself.
import calls { Edit }
import server/backend { Tx, User }
import ./access
import ./round_rows
import ./state { State }

pub type Deadline = round_rows.Deadline

const shortest_notice = 1h
const longest_notice = 720h

// Sets, moves or removes an open round's deadline.
export mutation set(
  user: User,
  edit db: State,
  edit tx: Tx,
  round_id: Text,
  deadline: Edit<Moment?>,
) -> Moment? {
  (viewer, round) = access.round(db, user, round_id)
  viewer.check_facilitator()
  if round.stage is not :answering(_) {
    fail calls.invalid("This round isn't open, so its deadline can't be changed.")
  }

  chosen = deadline.over(round.deadline?.at)
  save(edit db, round_id, chosen, tx.now)
  chosen
}

pub fn save(edit db: State, round_id: Str, chosen: Moment?, now: Moment) {
  if chosen is some(at) and not (now + shortest_notice <= at <= now + longest_notice) {
    fail calls.invalid("Choose a time from one hour to 30 days ahead.", field: "deadline")
  }

  _ = db.rounds.update(round_id, round => { round.deadline = chosen.map(at => Deadline { at }) })
}
