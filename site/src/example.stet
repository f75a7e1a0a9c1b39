// A made-up round, since a team can't see results of its own until five people have answered.
import ../../share/tally { Tally }
import ../../src/decisions { Decision }
import ../../src/nominations { Habit }
import ../../src/results { HabitResult }
import ./decision_panel { DecisionText }
import ./layout { VisitorShell }
import ./result_card { ResultCard }
import ./results_view { Overview }

const demo_decision = Decision {
  outcome: :dropped,
  note: "Everyone thought that it was for everyone else. We'll post a short video when there's something to show.",
}

const standup_decision = Decision {
  outcome: :paused,
  note: "Written updates for a month, and then we'll ask again.",
}

pub const example_habits: List<HabitResult> = [
  made_up(0, "Friday demo", 1, [3, 4, 5, 5, 5, 6, 6], demo_decision),
  made_up(1, "Daily standup", 2, [2, 3, 4, 4, 5, 5, 6], standup_decision),
  made_up(2, "Story point estimates", 1, [0, 1, 1, 2, 2, 3, 4], Decision { outcome: :dropped }),
  made_up(3, "Pairing afternoons", 5, [1, 1, 2, 2, 2, 3, 5], Decision { outcome: :kept }),
  made_up(4, "Sprint retro", 6, [3, 4, 5, 5, 5, 6, 6], Decision { outcome: :kept }),
]

fn made_up(
  position: Int,
  title: Str,
  keep_count: Size,
  guesses: List<Size>,
  decision: Decision,
) -> HabitResult {
  counted = Tally { keep_count, guesses, teammate_count: 6 }
  HabitResult {
    position,
    habit: Habit { title },
    tally: counted,
    verdict: counted.verdict(),
    is_uncertain: counted.is_uncertain(),
    decision,
  }
}

view ExampleScreen() at "/example" in VisitorShell {
  <title>"An example"</title>
  <header>
    <hgroup>
      <h1>"What a team finds out"</h1>
      <p>"These results are made up, for a team of seven."</p>
    </hgroup>
    <a class="button primary" href="/">"Try it with your team"</a>
  </header>
  <Overview habits={example_habits}/>
  <div class="stack">
    for i, result in example_habits {
      <ResultCard number={i + 1} result={result}>
        <DecisionText decision={result.decision}/>
      </ResultCard>
    }
  </div>
}
