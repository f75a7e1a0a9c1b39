// Starts the server, which embeds the built page. Its settings are HOST, PORT, HOSTS, DATA,
// STET_BEHIND_PROXY, ADMIN_EMAIL, ADMIN_PASSWORD and those in mail_settings.stet.

import cores
import settings
import system
import server/backend
import server/built_page
import server/compression
import server/config
import server/earlier_pages
import server/http
import server/members
import server/private_rows
import server/saved_state
import server/store
import ./access
import ./allowance
import ./closing
import ./links
import ./people
import ./roster
import ./deadlines
import ./reminders
import ./round_mail
import ./rounds
import ./round_rows { Round, RoundIndexes }
import ./routes
import ./secret_changes  // so that a release proves these two
import ./secrets
import ./state { database }
import ./team_rows { MemberIndexes, MemberKey, TeamRole, Teams }
import ./teams

// No code can look inside a saved ballot, except to show it to its owner, or to count it as its
// round closes. The State's own checks can too, but they send nothing.
claim never uses private_rows.read_as except [
  access.own_ballot,
  closing.close,
  closing.meet_deadline,
  state.State.rules,
  state.State.invariants,
]

// Only these four can save a team's member, and each has a claim about whom it adds.
claim before Members.insert(_, _, _) inside roster.join, teams.start { true }

claim before Members.put(_, _, _) inside roster.join,
  teams.start,
  roster.set_role,
  roster.take_over { true }

// A team's link is either left alone, or is an id that has just been drawn, which can't be guessed.
// So none is made from an earlier link, or from anything else that a leaver knows.
claim before Teams.insert(_, _, team) inside teams.start {
  saved_state.Tx.new_id returned team.invite_code
}

claim before Teams.put(saved, id, team) inside links.replace, teams.rename {
  team.invite_code == saved.row(id)?.invite_code or saved_state.Tx.new_id returned team.invite_code
}

// Only this can disable an account, and it has claims about the links that the account knows.
claim before members.disable(_, _, _, _) inside people.set_disabled { true }

// No team or round is inserted until it has been counted against an account's allowance.
claim before Teams.insert(_, _, _) { allowance.count_start returned _ }
claim before Rounds.insert(_, _, _) { allowance.count_start returned _ }

// Only these five can queue mail about a round, and each has claims about whom it's for.
claim before round_mail.queue(_, _, _, _) inside rounds.open,
    reminders.send_for_deadline,
    reminders.send_now,
    deadlines.lapse_if_due,
    closing.finish {
  true
}

type Members = store.Table<MemberKey, TeamRole, store.InMemory, MemberIndexes>
type Rounds = store.Table<Text, Round, store.InMemory, RoundIndexes>

fn main() {
  system.private_file_modes()  // so that this machine's other users can't read what it saves
  host = settings.host("HOST") else "127.0.0.1"
  port = settings.port("PORT") else 8080
  routes.config().validate(host)  // so that a bad setting stops it before it upgrades the data
  var page = built_page.load()
  with saved_state.Store = database.open(state.store_options) {
    // After a deploy, a returning visitor then downloads only what has changed in the scripts.
    earlier_pages.remember(edit page, database.upload_folder().path)
    people.add_first_admin()

    // Up to four cores serve requests. They share what's provided above, and each has its own
    // copy of anything that's created inside this call (stet doc SERVICE.cores).
    cores.each(config.core_count(port), _ => {
      http.serve(
        host,
        port,
        routes.config(),
        routes.identify,
        backend.error_response,
        store: database.upkeep(),
        router => {
          routes.add(edit router)

          router.public_page("GET /*", page)
          router.health("/healthz", () => true)
        },
        order: compression.Gzipped(),
      )
    })
  }
}
