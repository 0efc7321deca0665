// The canvas with the monster on it, and the pointer and keys that touch its arm.
import browser
import ./cursor
import ./double_press
import ./game
import ./rules/skin { Patch }
import ./scene/layout { Point, skin_area }
import ./scene/motion { Motion }
import ./scene/picture
import ./scene/scene { Scene, Signal, Study }

live scene = Scene {
  look: game.profile.look,
  standing: game.standing,
  touches: game.bench.trial.touches,
  held: game.bench.held_patch(),
  cursor: cursor.patch,
  is_hovering: game.is_hovering,
  wished: game.wished,
  markings: if game.phase == :mapping {
    :study(Study {
      tuft: game.chosen_tuft,
      map: game.sketch.map,
      marks: game.marks,
      doubts: game.doubts.patches,
    })
  } else {
    :atlas(game.known.filter_map(tuft => tuft?.field))
  },
  signals: signals(),
  is_cheering: game.is_granted,
}

// A tuft's nerves would give its map away, so they're hidden until that's confirmed.
fn signals() -> List<Signal> {
  var found = List<Signal>()
  for place, known in game.known {
    tuft = known else continue
    for touch in game.felt.touches {
      feeling = tuft.field.feeling_from(touch)
      if feeling.excitement == feeling.calming { continue }
      found.push(Signal { patch: touch.patch, tuft: place, is_exciting: feeling.excitement > 0 })
    }
  }

  found
}

// The pointer that's pressing the arm. A second finger is ignored until the first has lifted.
var pressing: Int? = none

fn animate(canvas: HTMLCanvasElement) {
  pen = canvas.get_context("2d") else return
  var movement = Motion(), last_frame = await Window.next_frame()
  loop {
    now = await Window.next_frame()
    if Window.matches_media("(prefers-reduced-motion: reduce)") {
      movement.settle(@scene)
    } else {
      // A hidden tab gets no frames, so a long gap counts as a short one.
      movement.advance(@scene, min(now - last_frame, 100.0) / 1000.0)
    }

    last_frame = now
    picture.draw(pen, @scene, movement)
  }
}

fn patch_under(event: PointerEvent) -> Patch? {
  layout.patch_under(Point { x: event.x, y: event.y } * (layout.width / event.width))
}

fn pointer_down(event: PointerEvent) {
  if event.button != 0 or @pressing is not none or double_press.is_second_half(event) { return }
  patch = patch_under(event) else return
  @pressing = event.id
  cursor.point_at(patch)
  game.press(patch)
}

fn pointer_move(event: PointerEvent) {
  if @pressing is not none and @pressing != event.id { return }
  cursor.point_at(patch_under(event))
  if @pressing is not none and cursor.patch is some(patch) { game.drag_to(patch) }
}

fn pointer_up(event: PointerEvent, is_canceled: Bool) {
  if @pressing != event.id { return }
  @pressing = none
  if is_canceled { game.cancel_press() } else { game.release() }
}

fn key_down(event: KeyEvent) {
  if event.ctrl or event.meta or event.alt or @pressing is not none { return }
  if event.key is " " | "Enter" {
    event.prevent_default()
    if event.repeat { return }
    game.press(cursor.current())
    game.release()
    return
  }

  from = cursor.patch
  if not cursor.step(event.key) { return }
  event.prevent_default()
  if event.shift and from is some(start) { carry(start, cursor.current()) }
}

// Drags a touch by the keyboard. The cursor stays with the touch if another is in its way.
fn carry(from: Patch, to: Patch) {
  if game.bench.trial.touch_on(from) is none { return }
  game.press(from)
  game.drag_to(to)
  cursor.point_at(game.bench.held_patch())
  game.cancel_press()
}

// A click beside the skin is still a click on the picture.
fn focus_arm() { document.element("canvas#arm").focus(prevent_scroll: true) }

pub view Stage() {
  <canvas
    id="arm"
    class="picture"
    width={layout.width * picture.pixels_per_unit}
    height={layout.height * picture.pixels_per_unit}
    role="application"
    tabindex="0"
    aria-label="{game.profile.name}'s arm"
    aria-description="Arrow keys choose a patch. Space puts a touch there, or takes it off. Shift and an arrow key drag it."
    class.over-skin={cursor.patch is not none}
    on.mount={await animate(element)}
    on.pointerdown={pointer_down(event)}
    on.pointermove={pointer_move(event)}
    on.pointerup={pointer_up(event, false)}
    on.pointercancel={pointer_up(event, true)}
    on.pointerleave={cursor.point_at(none)}
    on.keydown={key_down(event)}
  ></canvas>
  <Surround/>
}

// This covers all of the picture but the skin, so that a finger can scroll the page from there.
view Surround() {
  near = layout.in_percent(skin_area.corner)
  far = layout.in_percent(skin_area.corner + skin_area.size)

  <div
    class="surround picture overlay"
    aria-hidden="true"
    style.--left="{near.x}%"
    style.--top="{near.y}%"
    style.--right="{far.x}%"
    style.--bottom="{far.y}%"
    on.mousedown.prevent={focus_arm()}
  ></div>
}
