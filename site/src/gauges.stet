// The gauges under the tufts' names. They're text laid over the canvas, for a screen reader's sake.
import ./game
import ./rules/monster { tuft_names }
import ./save
import ./scene/layout
import ./words

pub view Gauges() {
  // Gauges change no note, check, wish or star.
  claim never uses save.change

  <ul class="gauges picture overlay" aria-label="Gauges">
    for tuft, gauge in game.gauges key tuft {
      top = layout.in_percent(layout.gauge_top(tuft, game.gauges.size))
      reading = words.reading(gauge)
      <li class.lit={gauge.is_lit()} style.left="{top.x}%" style.top="{top.y}%">
        <span class="sr-only">"{tuft_names[tuft]}: {reading}"</span>
        <span class="reading" aria-hidden="true">{reading}</span>
      </li>
    }
  </ul>
}
