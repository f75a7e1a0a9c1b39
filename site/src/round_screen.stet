// One round. What it shows depends on its stage, and changes by itself as the round moves on.
import icons { Icon }
import ../../src/rounds { ShownStage }
import ./answering { Answering }
import ./deadline_view { DeadlineButton, DeadlineLine, DeadlineMeaning }
import ./layout { Shell }
import ./nominating { Nominating }
import ./reminder_button { ReminderButton }
import ./results_view { ResultsView }
import ./round_controls { CloseButton, OpeningControls }
import ./stage_steps { StageSteps }
import ./takeover_offer { TakeoverOffer }

view RoundScreen(round_id: Text) at "/rounds/{round_id}" in Shell {
  live round = await Server.rounds.one(round_id)

  <title>"{@round.title} · {@round.team_name}"</title>
  <header class.answering={@round.stage is :answering(_)}>
    <hgroup>
      <a class="back" href="/teams/{@round.team_id}">
        <Icon name={icons.arrow_left}/>{@round.team_name}
      </a>
      <h1>{@round.title}</h1>
      <DeadlineLine deadline={@round.deadline}/>
    </hgroup>
    <StageSteps current={step_of(@round.stage)}/>
  </header>
  <TakeoverOffer
    team_id={@round.team_id}
    is_needed={@round.needs_facilitator and @round.stage is not :closed(_)}
  />
  match @round.stage {
    :nominating(listed) => {
      if @round.is_facilitator {
        <OpeningControls round={@round} nominated={listed.map(entry => entry.nominated)}/>
      } else {
        <p class="stage-note">
          "Add any habit that's worth a second look, even one that you like. A facilitator will open the list for answers."
        </p>
      }
      <Nominating team_id={@round.team_id} round_id={round_id} listed={listed}/>
    }
    :answering(survey) => {
      <Answering round_id={round_id} survey={survey}>
        <DeadlineMeaning deadline={@round.deadline}/>
        if @round.is_facilitator {
          <ReminderButton round_id={round_id} offer={@round.reminder}/>
          <DeadlineButton round_id={round_id} at={@round.deadline?.at}/>
          <CloseButton round_id={round_id} survey={survey}/>
        }
      </Answering>
    }
    :closed(results) => <ResultsView
      round_id={round_id}
      title={@round.title}
      results={results}
      may_decide={@round.is_facilitator}
    />
  }
}

table step_of(stage: ShownStage) -> Int {
  :nominating(_) => 0
  :answering(_)  => 1
  :closed(_)     => 2
}
