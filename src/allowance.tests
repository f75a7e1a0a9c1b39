import calls { Edit, Seen }
import tasks
import server/scenarios { kill, start, wait }
import ./closing
import ./helpers/accounts { joined }
import ./helpers/crews { crew_from, crew_of }
import ./helpers/stages { decide, keep, opening_as_seen_by, respond }
import ./main { play }
import ./nominations { Habit }
import ./rounds
import ./teams

test "one account can't go on starting teams" with scenarios {
  play(() => {
    mal = joined("Mal")
    statuses = List.filled_by(60, _ => mal.post_call(Server.teams.start("Spam")).status())
    expect statuses == List.filled(50, 200) + List.filled(10, 400)
    expect joined("Ann").post_call(Server.teams.start("Payments")).status() == 200
  })
}

test "rounds count too, even at once or after a restart, until the next day" with scenarios {
  play(() => {
    crew = crew_of(1)
    for _ in 0..48 {
      round_id = crew.ann().send(Server.rounds.start(crew.id, "Spam"))
      crew.ann().send(Server.rounds.delete(round_id, Seen.of([])))
    }

    replies = tasks.map_index(3, _ => crew.ann().post_call(Server.teams.start("Spam")))
    expect replies.map(reply => reply.status()).sorted() == [200, 400, 400]
    kill()
    start([])
    expect crew.ann().send(Server.rounds.start(crew.id, "Spring")) fails e
      and e.message.ends_with("Try again tomorrow.")
    wait(15h)
    _ = crew.ann().send(Server.rounds.start(crew.id, "Spring"))
  })
}

test "a coach can start 25 teams in a day, and run a full round with each" with scenarios {
  set_time_limit(5m)
  play(() => {
    first = crew_of(5)
    coach = first.ann()
    for number in 1..=25 {
      crew = if number == 1 { copy first } else { crew_from(first.people, "Team {number}") }
      round_id = coach.send(Server.rounds.start(crew.id, "Spring"))
      for i in 0..30 {
        coach.send(Server.nominations.add(round_id, Habit { title: "Meeting {i}" }))
      }

      coach.send(opening_as_seen_by(coach, round_id))
      respond(crew.people, round_id, List.filled(30, keep(2)))
      coach.send(Server.closing.close(round_id))
      decide(crew, round_id, List.filled(30, :kept))
    }

    expect coach.send(Server.teams.mine()).size == 25
  })
}

// The server keeps each reply for a day, in case the call is repeated.
test "one account can't go on making changes" with scenarios {
  set_time_limit(5m)
  play(() => {
    mal = joined("Mal")
    renaming = Server.teams.rename(mal.send(Server.teams.start("Spam")), Edit.of("Spam", "Spam"))
    for _ in 1..5_000 { _ = mal.send(renaming) }
    expect mal.post_call(renaming).status() == 429
    expect joined("Ann").post_call(Server.teams.start("Payments")).status() == 200
  })
}
