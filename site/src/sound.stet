// The car's sounds, which are made up from plain tones.
import browser
import ./cue { Cue }
import ./logbook/settings

pub port Speaker {
  play(cue: Cue)
}

var audio: AudioContext? = none

pub fn play(cue: Cue) {
  if not settings.is_muted { Speaker.play(cue) }
}

// A browser only lets sound start, or start again after an interruption, on a click or a key press.
pub action wake() {
  overlap if running

  if @audio is none and window.supports("AudioContext") { @audio = AudioContext() }
  context = @audio else return

  // If the browser refuses, the game goes on in silence and the next click tries again.
  await context.resume() catch _ { return }
}

// A tone that slides from one pitch to another as it dies away. Its times are in seconds.
data Tone { from_hz: F64, to_hz: F64, length: F64, volume: F64, delay: F64 = 0.0 }

fn slide(from_hz: F64, to_hz: F64, length: F64, volume: F64) -> Tone {
  Tone { from_hz, to_hz, length, volume }
}

fn chime(hz: F64, delay: F64) -> Tone {
  Tone { from_hz: hz, to_hz: hz, length: 1.4, volume: 0.09, delay }
}

// The three strikes are far apart in pitch, so that each can be heard when they nearly coincide.
table tones(cue: Cue) -> List<Tone> {
  :strike(:wipers) => [slide(150.0, 55.0, 0.22, 0.36), slide(320.0, 140.0, 0.09, 0.14)]
  :strike(:signal) => [slide(2400.0, 1500.0, 0.035, 0.16), slide(1100.0, 900.0, 0.05, 0.1)]
  :strike(:dog)    => [slide(520.0, 700.0, 0.16, 0.18)]
  :fog             => [slide(262.0, 196.0, 1.2, 0.04)]
  :green           => [chime(523.25, 0.0), chime(659.25, 0.09), chime(783.99, 0.18)]
}

fn sound_tone(context: AudioContext, tone: Tone) {
  start = context.current_time + tone.delay
  end = start + tone.length
  wave = OscillatorNode(context, type: :triangle)
  wave.frequency.set_value_at_time(tone.from_hz, start)
  wave.frequency.exponential_ramp_to_value_at_time(tone.to_hz, end)
  volume = GainNode(context)
  volume.gain.set_value_at_time(tone.volume, start)
  volume.gain.exponential_ramp_to_value_at_time(0.001, end)
  wave.connect(volume)
  volume.connect(context.destination)
  wave.start(start)
  wave.stop(end)
}

pub data WebAudio {}

pub WebAudio is Speaker {
  fn play(self, cue: Cue) {
    // Tones that were queued while the sound was suspended would all come out at once.
    if sound.audio is some(context) and context.state == :running {
      for tone in tones(cue) { sound_tone(context, tone) }
    }
  }
}
