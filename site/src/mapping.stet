// The notebook's page for painting one tuft's zones.
import widgets/tabs
import ./cursor
import ./double_press
import ./game
import ./honeycomb { Honeycomb }
import ./rules/monster { tuft_names }
import ./rules/nerve { Taste, Tuft, Zone }
import ./scene/tufts { tuft_colors }
import ./step { StepButton }
import ./sweeps { Sweeps }
import ./words

var brush = Zone.ticklish

// Every map begins with its ticklish spot.
task take_up_first_brush {
  restart on game.number, game.chosen_tuft

  if game.sketch.map.patches_in(:ticklish).is_empty() { @brush = :ticklish }
}

table brush_label(zone: Zone) -> Str {
  :ticklish => "Ticklish"
  :calming  => "Calming"
  :plain    => "Erase"
}

table taste_label(taste: Taste) -> Str {
  :anything    => "Any touch"
  :strokes_out => "Only strokes to the hand →"
  :strokes_in  => "Only strokes to the shoulder ←"
}

// On a phone, the monster's answer would be off the top of the screen.
fn check_map() {
  game.check_map()
  if game.remark is not some(:mapped(_)) { Window.scroll_into_view("theater") }
}

fn show_trial_against() {
  game.show_trial_against()
  Window.scroll_into_view("theater")
}

fn key_down(event: KeyEvent) {
  if event.ctrl or event.meta or event.alt { return }
  if event.key is " " | "Enter" {
    game.paint(cursor.current(), @brush)
  } else if not cursor.step(event.key) {
    return
  }

  event.prevent_default()
}

pub view Mapping() {
  name = tuft_names[game.chosen_tuft]

  <h2>"Map {game.profile.name}'s tufts"</h2>
  <p class="advice">{game.profile.advice}</p>
  <tabs.Tabs
    id="tufts"
    class="tufts"
    aria-label="Tufts"
    items={List.filled_by(game.profile.thresholds.size, tuft => Int(tuft))}
    selected={game.chosen_tuft}
    on.select={game.choose_tuft(value)}
  >
    view label(tuft) {
      is_done = game.progress.sketch(tuft).is_confirmed
      <span class="dot" class.done={is_done} style.--tuft={tuft_colors[tuft]}></span>
      {tuft_names[tuft]}
      if is_done { <span class="sr-only">"(mapped)"</span> }
    }
  </tabs.Tabs>
  <tabs.Panel id="tufts">
    <div class="sheet" style.--tuft={tuft_colors[game.chosen_tuft]}>
      <div class="heading">
        <p id="threshold">
          "{name} rises at "
          <strong>{game.profile.thresholds[game.chosen_tuft]}</strong>
          " or more."
        </p>
        if not game.sketch.is_confirmed { <DoubtsSwitch/> }
      </div>
      <Map name={name}/>
      <p id="legend" class="legend">{words.sweep_legend(game.bench.sweep, name)}</p>
      if game.known[game.chosen_tuft] is some(tuft) {
        <Confirmed name={name} tuft={tuft}/>
      } else {
        <Tally/><Brushes/><TasteField name={name}/>
      }
      <StepButton
        class="go"
        disabled={game.sketch.map.patches_in(:ticklish).is_empty()}
        on.step={if game.sketch.is_confirmed { game.open_next_map() } else { check_map() }}
      >
        if game.sketch.is_confirmed { "Next tuft" } else { "Check {name}'s map" }
      </StepButton>
    </div>
  </tabs.Panel>
  <Sweeps/>
}

view Map(name: Str) {
  // The pointer that's painting.
  var painting: Int? = none

  fn pointer_down(event: PointerEvent) {
    if event.button != 0 or @painting is not none or double_press.is_second_half(event) { return }
    @painting = event.id
    pointer_move(event)
  }

  fn pointer_move(event: PointerEvent) {
    cursor.point_at(honeycomb.patch_under(event))
    if @painting == event.id and cursor.patch is some(patch) { game.paint(patch, @brush) }
  }

  fn pointer_up(event: PointerEvent) {
    if @painting == event.id { @painting = none }
  }

  <svg
    id="map"
    viewBox={honeycomb.view_box}
    role="application"
    tabindex="0"
    aria-label="{name}'s map"
    aria-description="Arrow keys choose a patch, and Space paints it."
    on.pointerdown={pointer_down(event)}
    on.pointermove={pointer_move(event)}
    on.pointerup={pointer_up(event)}
    on.pointercancel={pointer_up(event)}
    on.pointerleave={cursor.point_at(none)}
    on.keydown={key_down(event)}
  >
    <Honeycomb map={game.sketch.map} marks={game.marks} doubts={game.doubts.patches}/>
  </svg>
}

view DoubtsSwitch() {
  <label class="switch">
    "Doubts"
    <input
      type="checkbox"
      role="switch"
      checked={game.shows_doubts}
      on.change={game.show_doubts(checked)}
    />
  </label>
  <p id="doubts" class="sr-only">{words.doubts_in(game.doubts)}</p>
}

view Tally() {
  <div class="tally">
    <p id="tally" role="status">{words.tally(game.review)}</p>
    if game.review.clearest is not none {
      <StepButton class="small" on.step={show_trial_against()}>"Show me"</StepButton>
    }
  </div>
}

view Brushes() {
  <div class="brushes" role="group" aria-label="Brushes">
    for zone in [Zone.ticklish, :calming, :plain] {
      <button aria-pressed={@brush == zone} on.click={@brush = zone}>
        <span class="swatch {zone.name}" aria-hidden="true">{honeycomb.worth_text(zone)}</span>
        {brush_label(zone)}
      </button>
    }
  </div>
}

view TasteField(name: Str) {
  is_doubted = game.doubts.has_taste

  <div class="taste">
    <label>
      "{name} answers to"
      <select
        value={game.sketch.map.taste}
        aria-description={if is_doubted { "In doubt" } else { none }}
        on.change={game.mark_taste(value)}
      >
        for taste in Taste.all { <option value={taste.name}>{taste_label(taste)}</option> }
      </select>
    </label>
    if is_doubted { <span class="doubt" aria-hidden="true">"?"</span> }
  </div>
}

// The sums stay hidden until the map is right, since they would give it away.
view Confirmed(name: Str, tuft: Tuft) {
  <div class="confirmed">
    <strong>"This map is right."</strong>
    <p>"{name} feels this now:"</p>
    <p id="working">{words.working(tuft, game.felt)}</p>
  </div>
}
