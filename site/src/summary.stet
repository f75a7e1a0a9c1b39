// A round's results as plain text, to paste into a chat or a wiki.
import ../../src/results { HabitResult, Results }
import ./wording

pub fn summary_text(title: Str, results: Results) -> Text {
  heading = "{title}: {results.response_count} of {results.asked_count} people responded."
  "{heading}\n\n{results.habits.map(paragraph_for).join("\n\n")}"
}

fn paragraph_for(result: HabitResult) -> Text {
  mark: Text = if result.is_uncertain { " ({wording.uncertain_label})" } else { "" }
  found = "{result.habit.title}: {wording.verdict_label(result.verdict)}{mark}\n{wording.figures(result.tally)}."
  decision = result.decision else return found
  "{found}\n{wording.outcome_label(decision.outcome)}. {decision.note}".trim()
}
