// A button that moves the game on, and so may put something else under the pointer.

// `data-step` tells the guard in double_press.stet that a click here is a first half. A mouse may
// be set to double click more slowly than the guard's half second, so this goes by the browser's
// count too.
pub view StepButton(children: view(), on.step, ...button) {
  <button ... data-step="" on.click={if event.touch or event.click_count < 2 { on.step() }}>
    children()
  </button>
}
