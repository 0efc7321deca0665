// The notebook's page for a monster whose wishes have all come true.
import ./atlas { Atlas }
import ./game
import ./rules/queue
import ./step { StepButton }

pub view Finished() {
  <h2>"{game.profile.name} is tickled pink!"</h2>
  <ul class="awards" aria-label="Stars">
    <Award is_earned={true} text="Every wish granted"/>
    <Award is_earned={not game.progress.had_wrong_map} text="No wrong maps"/>
    <Award is_earned={not game.progress.had_missed_wish} text="No missed wishes"/>
  </ul>
  <Atlas/>
  <div class="actions">
    <StepButton on.step={game.start_over()}>"Start over"</StepButton>
    <StepButton class="go" on.step={game.meet(queue.number_after(game.number))}>
      "Next monster"
    </StepButton>
  </div>
}

view Award(is_earned: Bool, text: Str) {
  <li class.earned={is_earned}>
    <span role="img" aria-label={if is_earned { "Earned:" } else { "Not earned:" }}>
      if is_earned { "★" } else { "☆" }
    </span>
    <p>{text}</p>
  </li>
}
