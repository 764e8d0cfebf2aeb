// The sound of the supper bell. It's silent until the player turns it on.
import browser
import icons { Icon }
import ./game
import ./water { layer_count }

// A pentatonic scale in hertz. The bell rings higher as the swarm nears the surface.
const notes = [659.3, 587.3, 523.3, 440.0, 392.0, 329.6]

// A bell's overtones aren't whole multiples of its note. Each is a ratio and a volume.
const overtones = [(1.0, 0.12), (2.0, 0.04), (2.76, 0.02)]

var is_on = false
var audio: AudioContext? = none

pub view SoundButton() {
  <button class="ghost icon" aria-label="Sound" aria-pressed={@is_on} on.click={toggle()}>
    <Icon name={if @is_on { icons.volume_2 } else { icons.volume_x }}/>
  </button>
}

// A browser allows sound only after a click, so the context is made here.
fn toggle() {
  @is_on = not @is_on
  if @audio is none and window.supports("AudioContext") { @audio = AudioContext() }
}

task toll {
  run while @is_on and game.call == :rise

  context = @audio else return
  loop {
    strike(context, notes[game.current.sea.swarm.middle() * notes.size / layer_count])
    await sleep(450ms)
  }
}

fn strike(context: AudioContext, note: F64) {
  now = context.current_time
  for (ratio, loudness) in overtones {
    tone = OscillatorNode(context, frequency: note * ratio)
    volume = GainNode(context)
    volume.gain.set_value_at_time(loudness, now)
    volume.gain.exponential_ramp_to_value_at_time(0.0005, now + 2.0 / ratio)
    tone.connect(volume)
    volume.connect(context.destination)
    tone.start(now)
    tone.stop(now + 2.0 / ratio)
  }
}
