// A team's first screen has the round that's under way, and the earlier ones.
import icons { Icon }
import locale
import router
import ../../share/tally { min_responses }
import ../../src/progress { Progress, RoundSummary }
import ../../src/roster
import ../../src/rounds
import ./deadline_view { DeadlineLine }
import ./layout { Field }
import ./progress_text { ProgressBadge, progress_text }
import ./takeover_offer { TakeoverOffer }
import ./team_layout { TeamLayout }
import ./team_people_screen { InviteCard }

view RoundsScreen(team_id: Text) at "/teams/{team_id}" in TeamLayout {
  live team = await Server.roster.list(team_id)
  live all_rounds = await Server.progress.list(team_id)
  live under_way = @all_rounds.first_where(round => round.is_under_way)
  live earlier = @all_rounds.filter(round => not round.is_under_way)

  <TakeoverOffer team_id={team_id} is_needed={@team.needs_facilitator}/>
  if @under_way is some(round) {
    <CurrentRound round={round}/>
  } else if @team.may_manage {
    <StartRoundForm team_id={team_id}/>
  } else {
    <p class="empty">"No round is under way. It will appear here when a facilitator starts one."</p>
  }
  if @team.people.size < min_responses and @team.invite_code is some(code) {
    <InviteCard team_id={team_id} code={code}/>
  }
  if not @earlier.is_empty() {
    <h2>"Earlier rounds"</h2>
    <ul class="list earlier">
      for round in @earlier {
        <li>
          <div>
            <a href="/rounds/{round.id}">{round.title}</a>
            <small>{progress_text(round.progress)}</small>
          </div>
          <ProgressBadge progress={round.progress}/>
        </li>
      }
    </ul>
  }
}

view CurrentRound(round: RoundSummary) {
  <div class="card callout">
    <hgroup>
      <p class="eyebrow">"Under way"</p>
      <h2>{round.title}</h2>
      <p>{progress_text(round.progress)}</p>
      <DeadlineLine deadline={round.deadline}/>
    </hgroup>
    <a class="button primary" href="/rounds/{round.id}">
      {next_step(round.progress)} <Icon name={icons.arrow_right}/>
    </a>
  </div>
}

table next_step(progress: Progress) -> Str {
  :nominating(_)         => "Nominate habits"
  :answering(_, _, true) => "Answer now"
  else                   => "See the round"
}

view StartRoundForm(team_id: Text) {
  var today = locale.local_date(Clock.now())
  live usual_title = @today.map(day => "{locale.month_name(day.month)} {day.year} review") else ""

  <div class="card stack">
    <hgroup>
      <h2>"Start a round"</h2>
      <p>
        "The team nominates its habits, everyone answers in private, and then you see the results together."
      </p>
    </hgroup>
    // allow(unchecked-edit): the title is only a suggestion, and replaces nothing.
    <form
      class="inline-form"
      on.submit={
        round_id = await Server.rounds.start(team_id, form)
        router.push("/rounds/{round_id}")
      }
    >
      <Field label="Title" name="title" value={@usual_title} required autocomplete="off"/>
      <button class="primary">"Start round"</button>
    </form>
  </div>
}
