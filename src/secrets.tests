// Each test plays a scene twice, changing only a secret, and fails if any route then sends an
// outsider something different. Ann, the facilitator, is always one of the outsiders.
import server/scenarios
import server/two_worlds
import ./account { signed_in }
import ./answers { drop, first_response, keep, survey_of }
import ./closing
import ./main { play }
import ./nominations { Habit, round_with }
import ./roster { crew_of }
import ./rounds { open_round }

// Five have responded besides Bo, so the only thing that holds the results back is that the round
// is open. Closing it is meant to reveal the totals.
test "while a round is open, nobody can tell what Bo answered" with scenarios {
  set_time_limit(5m)
  two_worlds.run(play, except: ["POST /_calls/closing/close"], worlds => {
    crew = crew_of(6)
    round_id = open_round(crew, ["Standup"])
    for i in [0, 2, 3, 4, 5] { _ = crew.people[i].send(first_response(round_id, [keep(2)])) }
    _ = worlds.secretly_either(
      owner: crew.bo(),
      outsiders: [crew.ann(), crew.people[2], signed_in("admin")],
      () => crew.bo().post_call(first_response(round_id, [keep(0)])),
      () => crew.bo().post_call(first_response(round_id, [drop(5)])),
    )
  })
}

test "nobody can tell whether it was Bo or Cy who responded" with scenarios {
  set_time_limit(5m)
  two_worlds.run(play, worlds => {
    crew = crew_of(5)
    response = first_response(open_round(crew, ["Standup"]), [drop(4)])
    _ = worlds.secretly_either(
      owner: crew.bo(),
      outsiders: [crew.ann(), crew.people[3]],
      () => crew.bo().post_call(response),
      () => crew.people[2].post_call(response),
    )
  })
}

test "nobody can tell whether it was Bo or Cy who nominated a habit" with scenarios {
  set_time_limit(5m)
  two_worlds.run(play, worlds => {
    crew = crew_of(5)
    nominating = Server.nominations.add(round_with(crew, []), Habit { title: "Standup" })
    _ = worlds.secretly_either(
      owner: crew.bo(),
      outsiders: [crew.ann(), crew.people[3]],
      () => crew.bo().post_call(nominating),
      () => crew.people[2].post_call(nominating),
    )
  })
}

// Bo and Cy swap answers, which leaves the totals as they were.
test "the results don't tell who gave which answer" with scenarios {
  set_time_limit(5m)
  two_worlds.run(play, worlds => {
    crew = crew_of(5)
    round_id = open_round(crew, ["Standup"])
    for i in [0, 3, 4] { _ = crew.people[i].send(first_response(round_id, [keep(2)])) }
    (kept, dropped) = (first_response(round_id, [keep(0)]), first_response(round_id, [drop(4)]))
    _ = worlds.secretly_either(
      owner: crew.bo(),
      outsiders: [crew.ann(), crew.people[3]],
      () => {
        _ = crew.people[2].send(dropped)
        crew.bo().post_call(kept)
      },
      () => {
        _ = crew.people[2].send(kept)
        crew.bo().post_call(dropped)
      },
    )
    _ = survey_of(crew.bo(), round_id)  // The test needs the secret's owner to see a difference.
    crew.ann().send(Server.closing.close(round_id))
  })
}
