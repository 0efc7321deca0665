// The notebook's list of sweeps, any of which can be taken up again.
import ./game
import ./rules/bench { Sweep }
import ./step { StepButton }
import ./words

// On a phone, the arm would be off the top of the screen.
fn choose(sweep: Sweep) {
  game.choose_sweep(sweep)
  Window.scroll_into_view("theater")
}

pub view Sweeps() {
  <section class="sweeps" aria-labelledby="sweeps-title">
    <h3 id="sweeps-title">"Sweeps"</h3>
    <div class="scroller">
      if game.sweeps.is_empty() {
        <p>"Drag a touch along the arm, and its sweep is kept here."</p>
      }
      <ul>
        for (sweep, marks) in game.sweeps key sweep.key() {
          <li>
            <StepButton
              aria-current={sweep.key() == game.bench.sweep.key()}
              on.step={choose(sweep)}
            >
              <span>{words.sweep_name(sweep)}</span>
              " "
              <span class="marks">"{marks} marks"</span>
            </StepButton>
          </li>
        }
      </ul>
    </div>
  </section>
}
