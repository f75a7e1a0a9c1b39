// A round's last stage, in which the team sees what it really wants.
import icons { Icon }
import locale
import ../../share/tally { min_responses }
import ../../src/results { HabitResult, Results }
import ./copying
import ./decision_panel { DecisionPanel }
import ./result_card { HabitNumber, ResultCard }
import ./summary
import ./support_chart { SupportChart }
import ./wording
import ./wording { VerdictBadges }

pub view ResultsView(round_id: Text, title: Text, results: Results, may_decide: Bool) {
  if results.habits.is_empty() {
    <NoResults response_count={results.response_count}/>
    return
  }

  <div class="callout">
    <hgroup class="headline">
      <h2>{wording.headline(results.habits)}</h2>
      <p>
        "{results.response_count} of {results.asked_count} people responded. Closed on {locale.moment_date(results.closed_at)}."
      </p>
    </hgroup>
    <button on.click={copying.copy_text(summary.summary_text(title, results))}>
      <Icon name={icons.clipboard}/>"Copy summary"
    </button>
  </div>
  <Overview habits={results.habits}/>
  <div class="stack">
    for i, result in results.habits {
      <ResultCard number={i + 1} result={result}>
        <DecisionPanel round_id={round_id} result={result} may_decide={may_decide}/>
      </ResultCard>
    }
  </div>
}

pub view Overview(habits: List<HabitResult>) {
  <div class="card overview">
    <SupportChart habits={habits}/>
    <ol class="legend">
      for i, result in habits {
        <li>
          <a href="#habit-{i + 1}">
            <HabitNumber number={i + 1} result={result}/>
            <span class="name">{result.habit.title}</span>
            <VerdictBadges verdict={result.verdict} is_uncertain={result.is_uncertain}/>
          </a>
        </li>
      }
    </ol>
  </div>
}

view NoResults(response_count: Int) {
  <div class="empty">
    <h2>"This round has no results"</h2>
    <p>
      "It closed with {response_count.with_noun("response", "responses")}. With fewer than {min_responses}, the totals would say too much about each person, so any answers were deleted unseen."
    </p>
  </div>
}
