// A team's first screen has the round that's under way, and the earlier ones.
import icons { Icon }
import locale
import router
import ../../src/rounds { RoundSummary }
import ../../src/roster
import ../../src/teams
import ../../share/tally { min_responses }
import ./layout { Field }
import ./roster_screen { InviteCard }
import ./team_layout { TeamLayout }

view RoundsScreen(team_id: Text) at "/teams/{team_id}" in TeamLayout {
  live team = await Server.roster.list(team_id)
  live all_rounds = await Server.rounds.list(team_id)
  live under_way = @all_rounds.first_where(round => round.progress is not :closed)

  if @under_way is some(round) {
    <CurrentRound round={round}/>
  } else if @team.may_manage {
    <StartRoundForm team_id={team_id}/>
  } else {
    <p class="empty">"No round is under way. It will appear here when a facilitator starts one."</p>
  }
  if @team.people.size < min_responses and @team.invite_code is some(code) {
    <InviteCard team_id={team_id} code={code}/>
  }
}

view CurrentRound(round: RoundSummary) {
  <div class="card callout">
    <hgroup>
      <p class="eyebrow">"Under way"</p>
      <h2>{round.title}</h2>
    </hgroup>
    <a class="button primary" href="/rounds/{round.id}">
      "Nominate habits" <Icon name={icons.arrow_right}/>
    </a>
  </div>
}

view StartRoundForm(team_id: Text) {
  var today = locale.local_date(Clock.now())
  live usual_title = @today.map(day => "{locale.month_name(day.month)} {day.year} review") else ""

  <div class="card stack">
    <hgroup>
      <h2>"Start a round"</h2>
      <p>
        "The team nominates its habits, everyone answers in private, and then you see the results together."
      </p>
    </hgroup>
    // allow(unchecked-edit): the title is only a suggestion, and replaces nothing.
    <form
      class="inline-form"
      on.submit={
        round_id = await Server.rounds.start(team_id, form)
        router.push("/rounds/{round_id}")
      }
    >
      <Field label="Title" name="title" value={@usual_title} required autocomplete="off"/>
      <button class="primary">"Start round"</button>
    </form>
  </div>
}
