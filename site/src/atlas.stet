// All the finished maps together, each with its tuft's sums.
import ./game
import ./honeycomb { Honeycomb }
import ./rules/monster { tuft_names }
import ./rules/nerve { Taste, Tuft }
import ./scene/tufts { tuft_colors }
import ./words

table taste_note(taste: Taste) -> Str {
  :anything    => ""
  :strokes_out => ", only for → strokes"
  :strokes_in  => ", only for ← strokes"
}

pub view Atlas() {
  <ul class="atlas" aria-label="Maps">
    for place, known in game.known key place {
      if known is some(tuft) { <Entry place={place} tuft={tuft}/> }
    }
  </ul>
}

view Entry(place: Int, tuft: Tuft) {
  name = tuft_names[place]
  is_felt = not game.felt.touches.is_empty()

  <li style.--tuft={tuft_colors[place]}>
    <svg viewBox={honeycomb.view_box} role="img" aria-label={words.zones_of(tuft.field, name)}>
      <Honeycomb map={tuft.field} marks={[]} is_small={true}/>
    </svg>
    <div>
      <h3>
        {name}
        if game.wished?.get(place) is some(should_rise) {
          <span class="goal" class.up={should_rise}>
            if should_rise { "▲ raise" } else { "keep flat" }
          </span>
          if is_felt {
            <Verdict is_right={should_rise == game.standing.get(place)}/>
          }
        }
      </h3>
      <p class="rule">"Rises at {tuft.threshold}{taste_note(tuft.field.taste)}"</p>
      <p class="working">
        if is_felt { {words.working(tuft, game.felt)} }
      </p>
    </div>
  </li>
}

view Verdict(is_right: Bool) {
  <span
    class="verdict"
    class.right={is_right}
    role="img"
    aria-label={if is_right { "right" } else { "wrong" }}
  >
    if is_right { "✓" } else { "✗" }
  </span>
}
