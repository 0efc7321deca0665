// Each tuft giggles on a note of its own as it stands up.
import browser
import icons { Icon }
import ./game
import ./save

// These make a pentatonic scale, so that any pattern is a pleasant chord.
const frequencies = [392.0, 440.0, 523.25, 587.33, 659.25]

// A sound starts within half a second of its cause, or not at all. This leaves some for the device.
const longest_wait = 400ms

// A browser allows sound only after a click or a key press, so this is made for the first note.
var audio: AudioContext? = none

// Every note goes through this, so that they can all be cut off together.
var speaker: GainNode? = none

var last_standing: List<Bool> = []

task giggle {
  restart on game.standing

  var delay = 0.0
  for tuft, is_up in game.standing {
    if not is_up or @last_standing.get(tuft) == true { continue }
    play(List.filled(3, frequencies[tuft]), 0.085, delay)
    delay += 0.04
  }

  @last_standing = game.standing
}

task fanfare {
  run while game.is_granted

  play(frequencies.map(frequency => 2.0 * frequency), 0.09, 0.35)
}

// A finger giggles as it comes down, but may be allowed sound only as it lifts.
task wake_on_taps {
  run while @audio is not none

  loop {
    await Window.wait_for(["pointerup", "click"])
    wake()
  }
}

action wake() {
  restart if running

  if save.album.is_muted { return }
  if @audio is none and window.supports("AudioContext") { @audio = AudioContext() }
  context = @audio else return

  // Until the first tap, click or key, a browser would never answer.
  if context.state != :running and navigator.user_activation.has_been_active {
    await context.resume()
  }
}

// A context's clock stands still while it's stopped, so any notes that it kept would come out late.
task cut_off_when_stopped {
  run while @audio is not none

  context = @audio else return
  loop {
    output = GainNode(context)
    output.connect(context.destination)
    @speaker = output
    _ = await context.next_statechange()
    while context.state == :running { _ = await context.next_statechange() }
    output.disconnect()
  }
}

// The gap between the notes, and the delay before the first, are in seconds.
action play(notes: List<F64>, gap: F64, delay: F64) {
  overlap if running

  caused = Clock.monotonic()
  wake()
  loop {
    waited = Clock.monotonic() - caused
    if waited > longest_wait or save.album.is_muted { return }
    if @speaker is some(output) and output.context.state == :running {
      start = output.context.current_time + max(delay - F64(waited.ms()) / 1000.0, 0.0)
      for step, frequency in notes { chirp(output, frequency, start + gap * F64(step)) }
      return
    }

    await sleep(10ms)
  }
}

fn chirp(output: GainNode, frequency: F64, start: F64) {
  context = output.context
  tone = OscillatorNode(context, type: :triangle)
  tone.frequency.set_value_at_time(0.85 * frequency, start)
  tone.frequency.exponential_ramp_to_value_at_time(frequency, start + 0.03)
  volume = GainNode(context, gain: 0.0)
  volume.gain.set_value_at_time(0.0, start)
  volume.gain.linear_ramp_to_value_at_time(0.09, start + 0.012)
  volume.gain.exponential_ramp_to_value_at_time(0.001, start + 0.14)
  tone.connect(volume)
  volume.connect(output)
  tone.start(start)
  tone.stop(start + 0.15)
}

pub view SoundSwitch() {
  is_muted = save.album.is_muted

  <button
    class="ghost icon"
    aria-label="Sound"
    data-tip="Sound"
    aria-pressed={not is_muted}
    on.click={game.set_muted(not is_muted)}
  >
    <Icon name={if is_muted { icons.volume_x } else { icons.volume_2 }}/>
  </button>
}
