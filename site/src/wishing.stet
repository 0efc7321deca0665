// The notebook's page for granting wishes.
import ./atlas { Atlas }
import ./game
import ./step { StepButton }

pub view Wishing() {
  is_granted = game.is_granted
  can_tickle = game.is_hovering and not game.bench.trial.touches.is_empty()

  <h2>"Wish {game.wish_number + 1} of {game.profile.wish_count}"</h2>
  <p class="advice">
    "Plan with your maps. {game.profile.name} feels nothing until you press Tickle."
    <br/>
    "A feather is worth +2 on ticklish skin, and −1 on calming skin. Ice is the opposite."
  </p>
  <Atlas/>
  <div class="actions">
    if game.progress.had_missed_wish and not is_granted {
      <button on.click={game.give_hint()}>"Hint"</button>
    }
    <StepButton
      class="go"
      disabled={not is_granted and not can_tickle}
      on.step={if is_granted { game.clear_arm() } else { game.tickle() }}
    >
      if is_granted { "Next wish" } else { "Tickle!" }
    </StepButton>
  </div>
}
