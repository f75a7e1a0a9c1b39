import calls { Edit }
import server/access_test { Customer }
import server/scenarios { TestClient, anonymous }
import server/two_worlds
import ./closing
import ./helpers/accounts { id_of, invited, joined, signed_in }
import ./helpers/crews { crew_from }
import ./helpers/stages { first_decision, keep, nominated_in, opening_as_seen_by, respond }
import ./main { play }
import ./nominations { Habit }
import ./people
import ./roster
import ./rounds
import ./teams

// This fails if a user can see or change what's another's, or use what's only for staff. It finds
// each export by itself, so only what's meant to be shared is listed.
test "each route keeps users apart" with scenarios {
  set_time_limit(5m)
  access_test.run(play, set_up_users, [
    :shared("/_calls/account/join"),
    :shared("/_calls/reset/*"),
    // An invitation link works for whoever has it, and shows them the team's name.
    :shared_input("/_calls/roster/join", "code"),
    :shared("/_calls/roster/invitation"),
  ])
}

// The test above lets a `:shared` route send anything. This one plays a scene twice, changing only
// a secret, and fails if any route then sends an outsider something different.
test "outside a member's teams, only staff can tell what their email address is" with scenarios {
  set_time_limit(5m)
  two_worlds.run(play, worlds => {
    (admin, (bo, bo_id)) = (signed_in("Admin"), invited("Bo"))
    team_id = bo.send(Server.teams.start("Payments"))
    bo.send(Server.roster.set_role(team_id, bo_id, :facilitator))
    _ = worlds.secretly_either(
      owner: admin,
      outsiders: [bo, anonymous()],
      () => admin.post_call(Server.people.invite("Ann", "ann@example.com", :member)),
      () => admin.post_call(Server.people.invite("Ann", "amy@example.com", :member)),
    )
    _ = bo.post_call(Server.people.set_role(bo_id, :admin))
  })
}

// List what a lower role may use after `except`, so that a route that's added later is refused too.
const only_for_admins = """
  /_calls/people/* except /_calls/people/list /_calls/people/invite /_calls/people/withdraw
  /_calls/people/set_disabled
  """

const only_for_facilitators = """
  /_calls/teams/rename /_calls/roster/replace_link /_calls/roster/set_role /_calls/roster/remove
  /_calls/closing/* /_calls/deadlines/* /_calls/decisions/record /_calls/reminders/*
  /_calls/rounds/* except /_calls/rounds/one
  """

// This is called for each of two users, on one server. If the test can't make an export work, it
// prints a line to add here, and a release waits for that.
fn set_up_users(name: Str) -> Customer {
  (user, signed_out, admin) = (joined(name), joined("old-{name}"), signed_in("Admin"))
  expect signed_out.post("/_calls/sign_out", "").status() == 204
  ((clerk, _), (leaver, leaver_id)) =
    (invited("clerk-{name}", :staff), invited("left-{name}", :staff))
  ((developer, _), (removed, removed_id)) = (invited("dev-{name}"), invited("gone-{name}"))
  (asked, asked_id) = invited("asked-{name}")
  others = [copy developer, copy removed, copy admin, copy clerk]
  team_id = start_team(user, name, others)
  open_team_id = start_team(user, name, [copy developer, copy asked, copy admin, copy clerk])

  // The admin does the removing, since the test has staff end everyone else's session.
  for id in [team_id, open_team_id] {
    user.send(Server.roster.set_role(id, id_of("Admin"), :facilitator))
  }

  // Either of the customer's people can take this team over.
  (founder, founder_id) = invited("founder-{name}")
  _ = start_team(founder, name, [copy user, copy developer])
  admin.send(Server.people.set_disabled(founder_id, true))

  // Each stage has a team of its own. A round's page names the developer, who doesn't try a call
  // that works once if it was sent before such a page was read, so closing comes last.
  _ = start_round(user, start_team(user, name, [copy developer]), name)
  _ = start_answered_round(user, open_team_id, name, [])
  closed_id = start_answered_round(user, team_id, name, others)
  user.send(Server.closing.close(closed_id))
  _ = user.send(first_decision(closed_id, 0, :dropped, "{name}'s plan"))
  Customer {
    people: [copy user, copy developer],
    staff: [copy admin, copy clerk],  // They may see every account.
    staff_only: ["/_calls/people/*"],
    refused: [
      (signed_out, "/_calls/account/my_name"),
      (clerk, only_for_admins),
      (developer, only_for_facilitators),
    ],
    leavers: [
      (leaver, admin.new_call(Server.people.set_disabled(leaver_id, true))),
      (removed, admin.new_call(Server.roster.remove(team_id, removed_id))),
      (asked, admin.new_call(Server.roster.remove(open_team_id, asked_id))),
    ],
  }
}

fn start_team(facilitator: TestClient, name: Str, others: [TestClient]) -> Text {
  crew_from([facilitator] + others, "{name}'s team").id
}

// Returns the id of a new round that has one habit.
fn start_round(facilitator: TestClient, team_id: Str, name: Str) -> Text {
  round_id = facilitator.send(Server.rounds.start(team_id, "{name}'s round"))
  facilitator.send(Server.nominations.add(round_id, Habit { title: "{name}'s habit" }))
  first = nominated_in(facilitator, round_id)[0]
  change = Edit.of(first.habit, Habit { title: "{name}'s standup" })
  _ = facilitator.send(Server.nominations.update(round_id, first.id, change))
  round_id
}

fn start_answered_round(
  facilitator: TestClient,
  team_id: Str,
  name: Str,
  others: [TestClient],
) -> Text {
  round_id = start_round(facilitator, team_id, name)
  facilitator.send(opening_as_seen_by(facilitator, round_id))
  respond([facilitator], round_id, [keep(1)])
  respond(others, round_id, [keep(2)])
  round_id
}
