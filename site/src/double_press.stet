// A press that closes something or moves the game on puts something else under the pointer, which
// mustn't get the second half of a double click or tap. This drops that second half.
//
// Three kinds of press are first halves:
// - a click on a StepButton,
// - a click on a button or a dialog that has left the page since, and
// - a choice that's made in a <select> that a pointer opened.
//
// So a new button that moves the game on has to be a StepButton, and one that closes needs nothing.
// Any control is safe from a second half if it acts on a click. One that acts as soon as a pointer
// goes down, as the arm and the map do, has to ask `is_second_half` first.
import browser

const double_click_ms = 500.0

// A finger doesn't come down twice in quite the same place.
const double_click_pixels = 20.0

data Click { control: Element, x: F64, y: F64, time_stamp: F64 }

type SecondHalf = of_click | of_choice

// The pointer's latest click, if that was on a button or a dialog.
var last_click: Click? = none

// The browser's own list of a <select> tells the page when a choice was made, but not where or how.
var is_pointer_in_list = false
var last_choice_time: F64? = none

// What the latest press is the second half of, if anything. Its later events go by this verdict.
var second_half: SecondHalf? = none

// A control hears a pointer go down before the guard has judged it, so this judges it afresh.
pub fn is_second_half(press: PointerEvent) -> Bool { second_half_of(press) is not none }

// A second half may come down on anything, so this goes round the whole page.
pub view DoublePressGuard(children: view(), ...div) {
  <div ... on.mount={listen()} on.pointerdown={judge_press(event)}>children()</div>
}

// These capture, so they hear each event before any control does, even one of Stet's own notices.
fn listen() {
  // One press has these events, in this order, though only a finger's has a touchend. After
  // `begin_press`, the pointerdown goes to its control, and then bubbles up to `judge_press`.
  window.on_pointerdown(event => begin_press(event), capture: true)
  window.on_touchend(event => drop_tap(event), capture: true)
  window.on_mousedown(event => if is_of_second_half(event) { drop(event) }, capture: true)
  window.on_click(event => hear_click(event), capture: true)

  // These tell a pointer's choice in a list from a key's.
  window.on_keydown(_ => @is_pointer_in_list = false, capture: true)
  window.on_change(_ => hear_choice(), capture: true)
}

// A press on one of Stet's own notices is outside the guard's <div>, and so is never judged. It
// mustn't be left with the verdict on the press before.
fn begin_press(press: Event) {
  @second_half = none
  @is_pointer_in_list = is_inside(press, "select")
}

// This is the <div>'s handler, since the time on a window's event isn't by a page test's clock.
fn judge_press(press: PointerEvent) {
  @second_half = second_half_of(press)
  if @second_half is none { return }

  // A disabled button gets no mousedown to drop, and yet a press on it moves the focus.
  if is_inside(browser.event_of(press.handle), ":disabled") { press.prevent_default() }
}

// A pointer that's going down has no click count, so this goes by its place and time.
fn second_half_of(press: PointerEvent) -> SecondHalf? {
  if @last_choice_time is some(time) and press.time_stamp - time < double_click_ms {
    return :of_choice
  }

  first = try @last_click
  has_closed = not first.control.is_connected
  if not has_closed and not first.control.has_attribute("data-step") { return none }
  drift = max((press.client_x - first.x).abs(), (press.client_y - first.y).abs())
  is_soon = press.time_stamp - first.time_stamp < double_click_ms
  if is_soon and drift < double_click_pixels { :of_click } else { none }
}

// Browsers count taps in different ways, but make no click of a touch whose end is prevented.
fn drop_tap(event: Event) {
  if @second_half is not none { event.prevent_default() }
}

// Whether this mousedown or click has to be dropped. A key's click never is.
fn is_of_second_half(event: MouseEvent) -> Bool {
  half = @second_half else return false
  match half {
    // A mouse's press is dropped only if the browser takes it for part of a double click too.
    :of_click => clicks_in_a_row(event) >= 2

    // The browser didn't count the press in its own list, so it takes this one for a first.
    :of_choice => not is_from_key(event)
  }
}

fn drop(event: Event) {
  event.prevent_default()
  event.stop_immediate_propagation()
}

fn hear_click(click: MouseEvent) {
  if is_of_second_half(click) {
    drop(click)
  } else if not is_from_key(click) {
    @last_click = click.target_element?.closest("button, dialog").map(control => {
      Click { control, x: click.client_x, y: click.client_y, time_stamp: window.performance.now() }
    })
  }
}

fn hear_choice() {
  if @is_pointer_in_list { @last_choice_time = window.performance.now() }
}

fn clicks_in_a_row(event: MouseEvent) -> Int { event.detail }

fn is_from_key(event: MouseEvent) -> Bool { clicks_in_a_row(event) == 0 }

fn is_inside(event: Event?, selector: Str) -> Bool {
  event?.target_element?.closest(selector) is not none
}
