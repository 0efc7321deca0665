// The notebook's page for a monster whose wishes have all come true.
import ./atlas { Atlas }
import ./game

pub view Finished() {
  <h2>"{game.profile.name} is tickled pink!"</h2>
  <ul class="awards" aria-label="Stars">
    <Award is_earned={true} text="Every wish granted"/>
    <Award is_earned={not game.visit.had_wrong_map} text="No wrong maps"/>
    <Award is_earned={not game.visit.had_missed_wish} text="No missed wishes"/>
  </ul>
  <Atlas/>

  // The second half of a double click on Tickle can land on these.
  <div class="actions">
    <button on.click={if event.click_count < 2 { game.start_over() }}>
      "Start over"
    </button>
    <button class="go" on.click={if event.click_count < 2 { game.meet(game.number + 1) }}>
      "Next monster"
    </button>
  </div>
}

view Award(is_earned: Bool, text: Str) {
  <li class.earned={is_earned}>
    <span role="img" aria-label={if is_earned { "Earned:" } else { "Not earned:" }}>
      if is_earned { "★" } else { "☆" }
    </span>
    <p>{text}</p>
  </li>
}
