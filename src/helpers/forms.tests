// Using the radio buttons on the page's forms.
import test_tabs { BrowserTab, css, in_row }

pub fn pick(tab: BrowserTab, habit: Str, choice: Str, guess: Int) {
  tab.click(in_row(habit, choice))
  tab.click(in_row(habit, "{guess}"))
}

// Tries both arrow keys on each radio button on the screen. They have to go round the buttons of
// that question, and leave every other question as it was.
pub fn expect_arrows_stay_in_question(tab: BrowserTab, questions: [List<Text>]) {
  expect tab.count(css("input[type=radio]")) == questions.sum(buttons => buttons.size)
  for buttons in questions { tab.click(buttons[0]) }
  for asked, buttons in questions {
    for (key, step) in [("arrowright", 1), ("arrowleft", buttons.size - 1)] {
      for presses in 0..buttons.size {
        tab.press_in(buttons[presses * step % buttons.size], key)
        for i, others in questions {
          chosen = if i == asked { (presses + 1) * step % buttons.size } else { 0 }
          expect others.filter(button => tab.is_checked(button)) == [others[chosen]]
        }
      }
    }
  }
}
