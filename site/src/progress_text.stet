// How far a round has got, in a line and a badge.
import locale
import ../../src/progress { Flags, Progress }

pub fn progress_text(progress: Progress) -> Text {
  match progress {
    :nominating(habit_count) => "{habit_count.with_noun("habit", "habits")} nominated so far"
    :answering(response_count, asked_count, _) => "{response_count} of {asked_count} have responded"
    :no_results(closed_at) => "Closed on {locale.moment_date(closed_at)}, with too few responses"
    :results(closed_at, habit_count, _, decided_count) =>
      "Closed on {locale.moment_date(closed_at)} · {decided_count} of {habit_count} decided"
  }
}

pub view ProgressBadge(progress: Progress) {
  match progress {
    :nominating(_) => <span class="badge primary">"Taking nominations"</span>
    :answering(_, _, true) => <span class="badge warning">"Waiting for your answers"</span>
    :answering(_, _, false) => <span class="badge">"Waiting for results"</span>
    :no_results(_) => <span class="badge">"No results"</span>
    :results(_, _, flags, _) => <FlagsBadge flags={flags}/>
  }
}

view FlagsBadge(flags: Flags) {
  match (flags.sure_count, flags.unsure_count) {
    (0, 0) => <span class="badge success">"Nothing flagged"</span>
    (0, unsure) => <span class="badge flag">"{unsure} may be kept out of politeness"</span>
    (sure, 0) => <span class="badge flag">"{sure} kept out of politeness"</span>
    (sure, unsure) => <span class="badge flag">
      "{sure} kept out of politeness, {unsure} more may be"
    </span>
  }
}
