import calls { Edit }
import server/scenarios
import ./account { joined }
import ./main { play }
import ./teams

test "one account can't go on starting teams" with scenarios {
  play(() => {
    mal = joined("Mal")
    statuses = List.filled_by(60, _ => mal.post_call(Server.teams.start("Spam")).status())
    expect statuses == List.filled(50, 200) + List.filled(10, 400)
    expect joined("Ann").post_call(Server.teams.start("Payments")).status() == 200
  })
}

// The server keeps each reply for a day, in case the call is repeated.
test "one account can't go on making changes" with scenarios {
  set_time_limit(5m)
  play(() => {
    mal = joined("Mal")
    renaming = Server.teams.rename(mal.send(Server.teams.start("Spam")), Edit.of("Spam", "Spam"))
    for _ in 1..5_000 { _ = mal.send(renaming) }
    expect mal.post_call(renaming).status() == 429
    expect joined("Ann").post_call(Server.teams.start("Payments")).status() == 200
  })
}
