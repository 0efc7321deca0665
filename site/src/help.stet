// The rules, for the player.
import icons { Icon }
import widgets/dialog

pub view Help() {
  var is_open = false

  <button
    class="ghost icon"
    aria-label="How to play"
    data-tip="How to play"
    on.click={@is_open = true}
  >
    <Icon name={icons.circle_question_mark}/>
  </button>
  if @is_open {
    <dialog.Dialog class="help light" aria-label="How to play" on.close={@is_open = false}>
      <h2 tabindex="-1" autofocus>"How to play"</h2>
      <ol>
        <li>
          <strong>"Touch. "</strong>
          "Put up to three feathers or ice cubes on the arm, and see which tufts stand up. "
          "Drag one to move it, or tap it to take it off."
        </li>
        <li>
          <strong>"Map. "</strong>
          "Paint each tuft's ticklish spot, and any calming skin round it. "
          "If a map is wrong, the monster shows you a touch that proves it."
        </li>
        <li>
          <strong>"Tickle. "</strong>
          "Use your maps to raise just the tufts that the monster wishes for. Any touches that do it count."
        </li>
      </ol>
      <h3>"How fur works"</h3>
      <dl>
        <dt>"A feather or a stroke"</dt>
        <dd>"excites by 2 on ticklish skin, and calms by 1 on calming skin."</dd>
        <dt>"An ice cube"</dt>
        <dd>"calms by 2 on ticklish skin, and excites by 1 on calming skin."</dd>
        <dt>"A tuft rises"</dt>
        <dd>
          "when its excitement, minus its calming, reaches its number. Only what's on the arm now counts."
        </dd>
        <dt>"A tuft's gauge"</dt>
        <dd>
          "shows the number that it needs and, once its map is confirmed, its sum for the touches that it feels, as in “1 of 2”, lighting up when that's enough."
        </dd>
        <dt>"Some tufts"</dt>
        <dd>"feel only strokes in one direction, and nothing else at all."</dd>
      </dl>
      <h3>"Your notebook"</h3>
      <dl>
        <dt>"Notes"</dt>
        <dd>
          "Every trial is noted for all the tufts. A monster keeps its latest 1,000 until it's all mapped, even if you leave."
        </dd>
        <dt>"Sweeps"</dt>
        <dd>
          "A sweep tries one tool on patch after patch, while the other touches stay put. "
          "Choose one from the list to see its marks again, and press the arm to carry it on."
        </dd>
        <dt>"Show me"</dt>
        <dd>
          "Each map counts the trials that go against it. Show me puts the simplest on the arm, and costs no star."
        </dd>
        <dt>"Doubts"</dt>
        <dd>
          "Once all your trials agree with a map, this puts a ? on each patch, or choice of stroke, that could be changed by itself and still agree. "
          "Experiment there next. Only Check can say that a map is right."
        </dd>
      </dl>
      <h3>"Keys"</h3>
      <p>
        "On the arm or the map, the arrow keys choose a patch, and Space touches or paints it. "
        "Shift and an arrow key drag a touch. Tab reaches the Doubts switch, Show me and the sweeps."
      </p>
      <button class="go" on.click={@is_open = false}>"Got it"</button>
    </dialog.Dialog>
  }
}
