// Each tuft giggles on a note of its own as it stands up.
import browser
import icons { Icon }
import ./game
import ./save

// These make a pentatonic scale, so that any pattern is a pleasant chord.
const frequencies = [392.0, 440.0, 523.25, 587.33, 659.25]

// A browser allows sound only after a click or a key press, so this is made for the first note.
var audio: AudioContext? = none

var last_standing: List<Bool> = []

task giggle {
  restart on game.standing

  var delay = 0.0
  for tuft, is_up in game.standing {
    if not is_up or @last_standing.get(tuft) == true { continue }
    for hee in 0..3 { chirp(frequencies[tuft], delay + 0.085 * F64(hee)) }
    delay += 0.04
  }

  @last_standing = game.standing
}

task fanfare {
  run while game.is_granted

  for step, frequency in frequencies { chirp(2.0 * frequency, 0.35 + 0.09 * F64(step)) }
}

fn chirp(frequency: F64, delay: F64) {
  if save.album.is_muted { return }
  if @audio is none and window.supports("AudioContext") { @audio = AudioContext() }
  context = @audio else return
  start = context.current_time + delay
  tone = OscillatorNode(context, type: :triangle)
  tone.frequency.set_value_at_time(0.85 * frequency, start)
  tone.frequency.exponential_ramp_to_value_at_time(frequency, start + 0.03)
  volume = GainNode(context, gain: 0.0)
  volume.gain.set_value_at_time(0.0, start)
  volume.gain.linear_ramp_to_value_at_time(0.09, start + 0.012)
  volume.gain.exponential_ramp_to_value_at_time(0.001, start + 0.14)
  tone.connect(volume)
  volume.connect(context.destination)
  tone.start(start)
  tone.stop(start + 0.15)
}

pub view SoundSwitch() {
  is_muted = save.album.is_muted

  <button
    class="ghost icon"
    aria-label="Sound"
    data-tip="Sound"
    aria-pressed={not is_muted}
    on.click={game.set_muted(not is_muted)}
  >
    <Icon name={if is_muted { icons.volume_x } else { icons.volume_2 }}/>
  </button>
}
