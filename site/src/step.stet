// The buttons that move the game on. Each puts something else under the pointer, which mustn't get
// the second half of a double click or tap.

const double_click_ms = 500.0

// A finger doesn't come down twice in quite the same place.
const double_click_pixels = 20.0

data Click { x: F64, y: F64, time_stamp: F64 }

var last_click: Click? = none

// A pointer that's going down has no click count, so this goes by its place and time.
pub fn is_second_half(event: PointerEvent) -> Bool {
  first = @last_click else return false
  event.time_stamp - first.time_stamp < double_click_ms
    and max((event.client_x - first.x).abs(), (event.client_y - first.y).abs())
      < double_click_pixels
}

// A second tap may come down on any control, so this goes round the whole page. A browser makes no
// click of a touch whose end is prevented.
pub view DoubleTapGuard(children: view(), ...div) {
  var is_repeat = false

  <div
    ...
    on.pointerdown={@is_repeat = is_second_half(event)}
    on.touchend={if @is_repeat { event.prevent_default() }}
  >
    children()
  </div>
}

pub view StepButton(children: view(), on.step, ...button) {
  fn click(event: PointerEvent) {
    @last_click = Click { x: event.client_x, y: event.client_y, time_stamp: event.time_stamp }

    // Browsers count taps in different ways, so those are left to the guard above.
    if event.touch or event.click_count < 2 { on.step() }
  }

  <button ... on.click={click(event)}>children()</button>
}
