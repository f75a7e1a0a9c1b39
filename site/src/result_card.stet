// One habit's result, with its real and its imagined support side by side.
import locale
import ../../src/results { HabitResult }
import ./wording
import ./wording { VerdictBadges }

// `children` goes at the foot of the card.
pub view ResultCard(number: Int, result: HabitResult, children: view()) {
  live counted = result.tally

  <article id="habit-{number}" class="card result" class.flagged={result.verdict is :flagged}>
    <div class="about">
      <h3><HabitNumber number={number} result={result}/>{result.habit.title}</h3>
      if not result.habit.note.is_blank() { <p class="muted">{result.habit.note}</p> }
      <VerdictBadges verdict={result.verdict} is_uncertain={result.is_uncertain}/>
      <p>{wording.verdict_meaning(result.verdict)}</p>
      if result.is_uncertain {
        <p class="muted">"Those who didn't respond could have changed this label."</p>
      }
    </div>
    <div class="bars">
      <Bar
        class="real"
        label="Would keep it"
        figure={wording.real_figure(@counted)}
        share={wording.real_support(@counted)}
      />
      if wording.possible_support(@counted) is some(range) {
        <small class="muted possible">{range}</small>
      }
      <Bar
        class="imagined"
        label="Middle guess"
        figure="{wording.imagined_figure(@counted)} teammates"
        share={wording.imagined_support(@counted)}
      />
      <small class="muted guesses">
        "All guesses: {@counted.guesses.map(guess => "{guess}").join(", ")}"
      </small>
    </div>
    children()
  </article>
}

pub view HabitNumber(number: Int, result: HabitResult) {
  <span class="habit-number" class.flagged={result.verdict is :flagged} aria-hidden="true">
    "{number}"
  </span>
}

view Bar(label: Str, figure: Str, share: F64, ...div) {
  <div ...>
    <p class="reading">
      <span>{label}</span>
      <span><strong>{figure}</strong>" · {locale.percent(share)}"</span>
    </p>
    <div class="track"><div class="fill" style.width="{(share * 100.0).round_to(1)}%"></div></div>
  </div>
}
