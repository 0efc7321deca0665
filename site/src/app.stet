import widgets/toasts
import widgets/tooltips
import ./cursor
import ./double_press { DoublePressGuard }
import ./finished { Finished }
import ./game
import ./gauges { Gauges }
import ./help { Help }
import ./mapping { Mapping }
import ./remarks
import ./roster { Roster }
import ./rules/bench { Bench }
import ./rules/nerve { Field }
import ./rules/sight { Sight }
import ./rules/skin
import ./rules/visit { Visit }
import ./rules/visitors
import ./save
import ./scene/layout
import ./sound { SoundSwitch }
import ./stage { Stage }
import ./tray { Tray }
import ./wishing { Wishing }
import ./words
import ./zoom

// A move that can't be undone is only made on a visit that the player has been shown.
claim before Visit.check_map { game.catch_up returned false }
claim before Visit.try_wish { game.catch_up returned false }
claim before Visit.start_over { game.catch_up returned false }

// No move is saved before the page has looked for damage, and for another tab's moves.
claim before save.change { save.read_again called }

// A trial is noted only as it comes onto the arm. There's one way onto the arm, which notes it.
claim before Visit.note(_, _, noted) {
  any Bench.make(moved, _) returned brought { brought is not none and moved.trial == noted }
}

claim never uses Bench.make except [game.move_touches]
claim never uses Visit.note except [game.note]

// Only these may work out what a tuft feels, or a view could show a wish's result before Tickle.
claim never uses Field.feeling_from except [
  Sight.new, Visit.check_map, Visit.try_wish, visitors.visitor, game.drop_settled_objection,
  game.is_true_objection, game.review_map, game.find_doubts, stage.signals, words.working,
]

view Page() {
  <DoublePressGuard
    class="page dark"
    style.--picture-width={layout.width}
    style.--picture-height={layout.height}
  >
    <header>
      <h1>"The Ticklish Monster"</h1>
      <Roster/>
      <div class="settings"><SoundSwitch/><Help/></div>
    </header>
    <main class.zoomed={zoom.is_zoomed}>
      <section class="lab">
        <div id="theater" class="theater">
          <p class="speech" role="status">
            {remarks.speech(game.profile, game.phase, game.wished, game.remark)}
          </p>
          <Stage/>
          <Gauges/>
        </div>
        <Tray/>
      </section>
      <aside class="notebook light" aria-label="Notebook" tabindex="-1">
        match game.phase {
          :mapping => <Mapping/>
          :wishing => <Wishing/>
          :finished => <Finished/>
        }
      </aside>
    </main>
    <Whereabouts/>
    <toasts.ToastList/>
    <tooltips.Tooltips/>
  </DoublePressGuard>
}

// Tells a screen reader which patch the cursor is on.
view Whereabouts() {
  <p class="sr-only" aria-live="polite">
    if cursor.patch is some(patch) {
      {skin.name_of(patch)}
      if game.phase == :mapping { ", painted {game.sketch.map.zones[patch].name}" }
      if game.doubts.patches.has(patch) { ", in doubt" }
    }
  </p>
}
