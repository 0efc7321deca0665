// A press that closes something or moves the game on puts something else under the pointer, which
// mustn't get the second half of a double click or tap.
import browser

const double_click_ms = 500.0

// A finger doesn't come down twice in quite the same place.
const double_click_pixels = 20.0

data Click { control: Element, x: F64, y: F64, time_stamp: F64 }

var last_click: Click? = none

// The browser's own list of a <select> tells the page when a choice was made, but not where.
var is_pointer_in_list = false
var last_choice_time: F64? = none

type SecondHalf = of_click | of_choice

// What the latest press to come down was the second half of, if anything.
var second_half: SecondHalf? = none

// A pointer that's going down has no click count, so this goes by its place and time.
fn second_half_of(event: PointerEvent) -> SecondHalf? {
  if @last_choice_time is some(time) and event.time_stamp - time < double_click_ms {
    return :of_choice
  }

  first = try @last_click
  has_closed = not first.control.is_connected
  if not has_closed and not first.control.has_attribute("data-step") { return none }
  drift = max((event.client_x - first.x).abs(), (event.client_y - first.y).abs())
  is_soon = event.time_stamp - first.time_stamp < double_click_ms
  if is_soon and drift < double_click_pixels { :of_click } else { none }
}

// The guard drops a press's click. What acts as soon as a pointer goes down has to ask this.
pub fn is_second_half(event: PointerEvent) -> Bool { second_half_of(event) is not none }

fn pointer_down(event: PointerEvent) {
  @second_half = second_half_of(event)
  if @second_half is none { return }

  // A disabled button gets no mousedown to drop, and yet a press on it moves the focus.
  if is_inside(browser.event_of(event.handle), ":disabled") { event.prevent_default() }
}

fn is_inside(event: Event?, selector: Str) -> Bool {
  event?.target_element?.closest(selector) is not none
}

// An event's detail is its click count. That's 0 for a key's click, and misses a press in a list.
fn drop_if_second_half(event: MouseEvent) -> Bool {
  half = @second_half else return false
  if event.detail < if half == :of_click { 2 } else { 1 } { return false }
  event.prevent_default()
  event.stop_immediate_propagation()
  true
}

fn click(event: MouseEvent) {
  if drop_if_second_half(event) or event.detail == 0 { return }
  @last_click = event.target_element?.closest("button, dialog").map(control => {
    Click { control, x: event.client_x, y: event.client_y, time_stamp: window.performance.now() }
  })
}

fn begin_press(event: Event) {
  @second_half = none
  @is_pointer_in_list = is_inside(event, "select")
}

fn hear_change() {
  if @is_pointer_in_list { @last_choice_time = window.performance.now() }
}

// Browsers count taps in different ways, but make no click of a touch whose end is prevented.
fn end_touch(event: Event) {
  if @second_half is not none { event.prevent_default() }
}

// These hear each event before any control does, even one of Stet's own notices.
fn listen() {
  window.on_pointerdown(event => begin_press(event), capture: true)
  window.on_mousedown(event => _ = drop_if_second_half(event), capture: true)
  window.on_touchend(event => end_touch(event), capture: true)
  window.on_click(event => click(event), capture: true)
  window.on_keydown(_ => @is_pointer_in_list = false, capture: true)
  window.on_change(_ => hear_change(), capture: true)
}

// A second half may come down on anything, so this goes round the whole page.
pub view DoublePressGuard(children: view(), ...div) {
  <div ... on.mount={listen()} on.pointerdown={pointer_down(event)}>children()</div>
}

// A button that moves the game on. A mouse may be set to double click more slowly than the guard's
// half second, so this goes by the browser's count too.
pub view StepButton(children: view(), on.step, ...button) {
  <button ... data-step="" on.click={if event.touch or event.click_count < 2 { on.step() }}>
    children()
  </button>
}
