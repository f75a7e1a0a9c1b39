// What a visitor sees in place of any screen that needs an account.
import router
import ./example { example_habits }
import ./layout { VisitorFrame }
import ./result_card { ResultCard }
import ./sign_in { SignInForm }

const steps: List<(Text, Text)> = [
  ("Nominate", "Anyone puts a habit up for review, and nobody is told who."),
  ("Answer in private", "Would you keep it? And how many of the others do you think would?"),
  ("Decide together", "Once five or more have answered, see what the team really wants."),
]

pub view Welcome() {
  live is_invited = router.segments().first() == "join"

  <VisitorFrame>
    <div class="hero">
      <div class="pitch">
        <h1>"Everyone goes. " <em>"Does anyone want to?"</em></h1>
        <p class="muted">
          "Some team habits last only because each person thinks that the others like them. Find out which, without anyone having to be the first to say so."
        </p>
      </div>
      <div class="stack">
        if @is_invited {
          <p class="stage-note">"To accept your invitation, sign in or create an account."</p>
        }
        <SignInForm/>
      </div>
      <ol class="steps">
        for (name, detail) in steps key name {
          <li><strong>{name}</strong><span class="muted">{detail}</span></li>
        }
      </ol>
    </div>
    <ResultCard number={1} result={example_habits[0]}/>
    <p><a href="/example">"See the rest of this made-up round"</a></p>
  </VisitorFrame>
}
