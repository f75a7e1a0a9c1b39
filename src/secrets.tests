// Each test plays a scene twice, changing only a secret, and fails if any route then sends an
// outsider something different. A facilitator is always one of the outsiders.
import calls { Edit, Seen }
import server/scenarios { Reply, TestClient, wait }
import server/two_worlds
import ./answers { Line }
import ./closing
import ./helpers/accounts { set_disabled, signed_in }
import ./helpers/calendar { march, wait_until }
import ./helpers/crews { Crew, crew_of, leaving }
import ./helpers/stages {
  closed_round, column, decide, drop, first_decision, first_response, keep, nominated_in,
  open_round, respond, round_due_on_friday, round_with, survey_of,
}
import ./main { play }
import ./nominations { Habit }
import ./reminders

// Five have responded besides Bo, so the only thing that holds the results back is that the round
// is open. Closing it is meant to reveal the totals.
test "while a round is open, nobody can tell what Bo answered" with scenarios {
  set_time_limit(5m)
  two_worlds.run(play, except: ["POST /_calls/closing/close"], worlds => {
    crew = crew_of(6)
    round_id = open_round(crew, ["Standup"])
    respond(crew.named(["Ann", "Cy", "Di", "Ed", "Flo"]), round_id, [keep(2)])
    _ = worlds.secretly_either(
      owner: crew.bo(),
      outsiders: [crew.ann(), crew.cy(), signed_in("Admin")],
      () => crew.bo().post_call(first_response(round_id, [keep(0)])),
      () => crew.bo().post_call(first_response(round_id, [drop(5)])),
    )
  })
}

test "whoever takes over can't tell what Bo answered" with scenarios {
  set_time_limit(5m)
  two_worlds.run(play, except: ["POST /_calls/closing/close"], worlds => {
    crew = crew_of(5)
    round_id = open_round(crew, ["Standup"])
    respond(crew.named(["Ann", "Cy", "Di", "Ed"]), round_id, [keep(2)])
    _ = worlds.secretly_either(
      owner: crew.bo(),
      outsiders: [crew.cy(), crew.di()],
      () => crew.bo().post_call(first_response(round_id, [keep(0)])),
      () => crew.bo().post_call(first_response(round_id, [drop(4)])),
    )
    set_disabled("Ann", true)
    crew.cy().send(Server.roster.take_over(crew.id))
  })
}

test "nobody can tell whether it was Bo or Cy who responded" with scenarios {
  set_time_limit(5m)
  two_worlds.run(play, worlds => {
    crew = crew_of(5)
    response = first_response(open_round(crew, ["Standup"]), [drop(4)])
    _ = worlds.secretly_either(
      owner: crew.bo(),
      outsiders: [crew.ann(), crew.di()],
      () => crew.bo().post_call(response),
      () => crew.cy().post_call(response),
    )
  })
}

test "nobody can tell whether it was Bo or Cy who was reminded" with scenarios {
  set_time_limit(5m)
  two_worlds.run(play, worlds => {
    crew = crew_of(5)
    response = first_response(round_due_on_friday(crew), [drop(4)])
    _ = worlds.secretly_either(
      owner: crew.bo(),
      outsiders: [crew.ann(), crew.di(), signed_in("Admin")],
      () => crew.bo().post_call(response),
      () => crew.cy().post_call(response),
    )
    wait_until(march(4, 17) + 1m)
  })
}

// Cy is removed, so the reminder goes to one person fewer if it was Bo who responded.
test "a facilitator who sends a reminder can't tell whether it was Bo or Cy who responded"
    with scenarios {
  set_time_limit(5m)
  two_worlds.run(play, worlds => {
    crew = crew_of(5)
    round_id = open_round(crew, ["Standup"])
    respond(crew.named(["Ann", "Di", "Ed"]), round_id, [keep(2)])

    response = first_response(round_id, [drop(4)])
    _ = worlds.secretly_either(
      owner: crew.bo(),
      outsiders: [crew.ann(), crew.di()],
      () => crew.bo().post_call(response),
      () => crew.cy().post_call(response),
    )
    crew.remove("Cy")
    _ = survey_of(crew.ann(), round_id)
    crew.ann().send(Server.reminders.send_now(round_id))
  })
}

test "nobody can tell whether it was Bo or Cy who nominated a habit" with scenarios {
  set_time_limit(5m)
  two_worlds.run(play, worlds => {
    crew = crew_of(5)
    nominating = Server.nominations.add(round_with(crew, []), Habit { title: "Standup" })
    _ = worlds.secretly_either(
      owner: crew.bo(),
      outsiders: [crew.ann(), crew.di()],
      () => crew.bo().post_call(nominating),
      () => crew.cy().post_call(nominating),
    )
  })
}

// The time could name its nominator, such as whoever had just joined, or the one who works nights.
test "nobody can tell afterward when a habit was nominated" with scenarios {
  play(() => {
    crew = crew_of(2)
    sent = [0s, 3h].map(delay => {
      round_id = round_with(crew, [])
      wait(delay)
      crew.bo().send(Server.nominations.add(round_id, Habit { title: "Standup" }))
      nominated = nominated_in(crew.ann(), round_id)
      crew.ann().send(Server.rounds.delete(round_id, Seen.of(nominated)))
      nominated
    })

    expect sent[0] == sent[1]
  })
}

// Bo and Cy swap answers, which leaves the totals as they were.
test "the results don't tell who gave which answer" with scenarios {
  set_time_limit(5m)
  two_worlds.run(play, worlds => {
    crew = crew_of(5)
    round_id = open_round(crew, ["Standup"])
    respond(crew.named(["Ann", "Di", "Ed"]), round_id, [keep(2)])

    (kept, dropped) = (first_response(round_id, [keep(0)]), first_response(round_id, [drop(4)]))
    _ = worlds.secretly_either(
      owner: crew.bo(),
      outsiders: [crew.ann(), crew.di()],
      () => {
        _ = crew.cy().send(dropped)
        crew.bo().post_call(kept)
      },
      () => {
        _ = crew.cy().send(kept)
        crew.bo().post_call(dropped)
      },
    )
    _ = survey_of(crew.bo(), round_id)  // The test needs the secret's owner to see a difference.
    crew.ann().send(Server.closing.close(round_id))
  })
}

// ## When a secret's owner moves on
// In these scenes, the team has an earlier round, and each round has several habits. Four people
// make secrets, and then Bo leaves, Cy is removed, Di becomes a facilitator and Ed stops being one.

const titles: [Str] = ["Standup", "Demo", "Retro", "Pairing"]

// Besides those four, it has Ann, four who stay as they are, and Jo, who only watches.
fn crew_with_a_past() -> Crew {
  crew = crew_of(10)
  crew.promote("Ed")

  earlier_id = closed_round(crew, [
    column(titles[0], keep_count: 0, guesses: List.filled(6, 7)),
    column(titles[1], keep_count: 6, guesses: List.filled(6, 2)),
  ])
  decide(crew, earlier_id, [:paused])
  crew
}

fn movers(crew: Crew) -> List<TestClient> { crew.named(["Bo", "Cy", "Di", "Ed"]) }
fn stayers(crew: Crew) -> List<TestClient> { crew.named(["Flo", "Gus", "Hal", "Ida"]) }
fn watchers(crew: Crew) -> List<TestClient> { [crew.ann(), crew.person("Jo")] }

fn move_on(crew: Crew, round_id: Str) {
  _ = crew.bo().send(Server.rounds.one(round_id))  // The test needs the owner to see a difference.
  crew.bo().send(leaving(crew.id))
  crew.remove("Cy")
  crew.promote("Di")
  crew.demote("Ed")
}

// Has each person send the call for their place in the list, and returns the first reply.
fn each_sends<T: Owned>(people: [TestClient], call_for: fn(Size) -> calls.ExportCall<T>) -> Reply {
  replies = List.filled_by(people.size, i => people[i].post_call(call_for(Size(i))))
  expect replies.all(sent => sent.status() == 200)
  replies[0]
}

test "nobody can tell what was answered by those who have moved on" with scenarios {
  set_time_limit(5m)
  two_worlds.run(play, except: ["POST /_calls/closing/close"], worlds => {
    crew = crew_with_a_past()
    round_id = open_round(crew, titles[..2])
    _ = each_sends(stayers(crew), _ => first_response(round_id, [keep(2), drop(2)]))
    _ = worlds.secretly_either(
      owner: crew.bo(),
      outsiders: watchers(crew),
      () => each_sends(movers(crew), i => first_response(round_id, [keep(i), drop(i + 1)])),
      () => each_sends(movers(crew), i => first_response(round_id, [drop(9 - i), keep(i + 5)])),
    )
    move_on(crew, round_id)
    _ = each_sends(watchers(crew), _ => first_response(round_id, [keep(1), keep(1)]))
  })
}

test "nobody can tell whether those who have moved on had responded" with scenarios {
  set_time_limit(5m)
  two_worlds.run(play, worlds => {
    crew = crew_with_a_past()
    round_id = open_round(crew, titles[..2])
    _ = worlds.secretly_either(
      owner: crew.bo(),
      outsiders: watchers(crew),
      () => each_sends(movers(crew), i => first_response(round_id, [keep(i), drop(4)])),
      () => each_sends(stayers(crew), i => first_response(round_id, [keep(i), drop(4)])),
    )
    move_on(crew, round_id)
    _ = each_sends(watchers(crew), _ => first_response(round_id, [keep(1), keep(1)]))
  })
}

test "nobody can tell what was nominated by those who have moved on" with scenarios {
  set_time_limit(5m)
  two_worlds.run(play, worlds => {
    crew = crew_with_a_past()
    round_id = round_with(crew, [])
    _ = worlds.secretly_either(
      owner: crew.bo(),
      outsiders: watchers(crew),
      () => each_sends(movers(crew), i => Server.nominations.add(round_id, Habit {
        title: titles[i],
      })),
      () => each_sends(stayers(crew), i => Server.nominations.add(round_id, Habit {
        title: titles[i],
      })),
    )
    move_on(crew, round_id)

    // Ann may tidy each nomination, and Jo is refused. Neither reply may say whose it is.
    for nominated in nominated_in(crew.ann(), round_id) {
      change = Edit.of(nominated.habit, Habit { ..nominated.habit, note: "Weekly" })
      statuses = watchers(crew).reversed().map(watcher => {
        watcher.post_call(Server.nominations.update(round_id, nominated.id, change)).status()
      })

      expect statuses == [403, 200]
    }
  })
}

// Each habit has the same totals in both worlds. But its choices and its guesses are each dealt to
// different people, so no two things that one person said stay together.
fn dealt(place: Size, is_shuffled: Bool) -> List<Line> {
  List.filled_by(2, habit => {
    choice_from = if is_shuffled { (place + 4 + habit) % 8 } else { place }
    guess_from = if is_shuffled { (place + 2 + habit) % 8 } else { place }
    if choice_from < 3 + habit { keep(Size(guess_from)) } else { drop(Size(guess_from)) }
  })
}

test "the results don't tell who gave which answer, or which answers go together" with scenarios {
  set_time_limit(5m)
  two_worlds.run(play, worlds => {
    crew = crew_with_a_past()
    (round_id, everyone) = (open_round(crew, titles[..2]), movers(crew) + stayers(crew))
    _ = worlds.secretly_either(
      owner: crew.bo(),
      outsiders: watchers(crew),
      () => each_sends(everyone, i => first_response(round_id, dealt(i, false))),
      () => each_sends(everyone, i => first_response(round_id, dealt(i, true))),
    )
    move_on(crew, round_id)
    crew.ann().send(Server.closing.close(round_id))
    _ = crew.ann().send(first_decision(round_id, 1, :dropped))
  })
}
