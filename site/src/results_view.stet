// A round's last stage, in which the team sees what it really wants.
import ../../share/tally { min_responses }
import ../../src/results { Results }

pub view ResultsView(results: Results) {
  if results.habits.is_empty() {
    <NoResults response_count={results.response_count}/>
  } else {
    <ul>
      for result in results.habits { <li>"{result.habit.title}: {result.verdict.name}"</li> }
    </ul>
  }
}

view NoResults(response_count: Int) {
  <div class="empty">
    <h2>"This round has no results"</h2>
    <p>
      "It closed with {response_count.with_noun("response", "responses")}. With fewer than {min_responses}, the totals would say too much about each person, so any answers were deleted unseen."
    </p>
  </div>
}
