// One round. What it shows depends on its stage, and changes by itself as the round moves on.
import icons { Icon }
import router
import widgets/dialog
import ../../src/rounds { ShownRound }
import ./layout { Shell }
import ./nominating { Nominating }

view RoundScreen(round_id: Text) at "/rounds/{round_id}" in Shell {
  live round = await Server.rounds.one(round_id)

  <title>"{@round.title} · {@round.team_name}"</title>
  <header>
    <hgroup>
      <a class="back" href="/teams/{@round.team_id}">
        <Icon name={icons.arrow_left}/>{@round.team_name}
      </a>
      <h1>{@round.title}</h1>
    </hgroup>
  </header>
  match @round.stage {
    :nominating(listed) => <Nominating round_id={round_id} listed={listed}/>
  }
  if @round.is_facilitator { <DeleteButton round={@round}/> }
}

view DeleteButton(round: ShownRound) {
  <button
    class="ghost"
    on.click={
      if await dialog.confirm(
        "Delete this round?",
        "Its nominations will go too.",
        accept: "Delete",
        is_destructive: true,
      ) {
        await Server.rounds.delete(round.id)
        router.replace("/teams/{round.team_id}")
      }
    }
  >
    "Delete round"
  </button>
}
