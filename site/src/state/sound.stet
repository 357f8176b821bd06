// The game's sounds, which are all made of short falling or rising tones.
import browser
import storage

live muted = storage.slot("dry-feet-muted", false)

pub live is_on = not @muted.value

// A browser allows sound only after a click or a key press, so this is made for the first tone.
var audio: AudioContext? = none

pub fn toggle() { @muted.set(@is_on) }

// A heavier slab lands with a lower note.
pub fn thud(weight: Int) {
  tone(260.0 - 7.0 * F64(weight), 50.0, 0.16, 0.5)
  tone(1300.0, 500.0, 0.03, 0.12)
}

pub fn footfall() { tone(620.0, 300.0, 0.04, 0.07) }

pub fn splash() {
  tone(150.0, 50.0, 0.3, 0.3)
  for bubble in 0..6 {
    pitch = 220.0 + F64(Random.below(400))
    tone(pitch, 2.4 * pitch, 0.09, 0.1, delay: 0.055 * F64(bubble))
  }
}

pub fn fanfare() {
  for beat, pitch in [392.0, 493.9, 587.3, 784.0] {
    tone(pitch, pitch, 0.8, 0.16, delay: 0.13 * F64(beat))
  }
}

fn tone(from: F64, to: F64, seconds: F64, loudness: F64, delay: F64 = 0.0) {
  if not @is_on { return }
  if @audio is none and window.supports("AudioContext") { @audio = AudioContext() }
  context = @audio else return
  start = context.current_time + delay
  wave = OscillatorNode(context, type: :triangle)
  wave.frequency.set_value_at_time(from, start)
  wave.frequency.exponential_ramp_to_value_at_time(to, start + seconds)
  volume = GainNode(context)
  volume.gain.set_value_at_time(loudness, start)
  volume.gain.exponential_ramp_to_value_at_time(0.001, start + seconds)
  wave.connect(volume)
  volume.connect(context.destination)
  wave.start(start)
  wave.stop(start + seconds)
}
