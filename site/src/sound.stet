// Every sound is a few gliding tones, so there's nothing to download.
import browser

import ./stored/settings

pub type Cue = alarm | tick | moved | refused | flare | fanfare(stars: Int)

// A browser allows sound only after a click or a key press, so this is made for the first cue.
var audio: AudioContext? = none

// Pitches are in hertz, and times are in seconds.
data Tone { from: F64, to: F64, length: F64, delay: F64 = 0.0 }

fn tones(cue: Cue) -> List<Tone> {
  match cue {
    :alarm => [0.0, 0.3].map(delay => Tone { from: 440.0, to: 990.0, length: 0.4, delay })
    :tick => [Tone { from: 990.0, to: 990.0, length: 0.12 }]
    :moved => [Tone { from: 400.0, to: 800.0, length: 0.14 }]
    :refused => [Tone { from: 200.0, to: 140.0, length: 0.2 }]
    :flare => [900.0, 630.0, 310.0].map(from => Tone { from, to: from / 8.0, length: 1.7 })
    :fanfare(stars) => List.filled_by(stars + 1, step => rising_note(step))
  }
}

fn rising_note(step: Size) -> Tone {
  pitch = [392.0, 523.25, 659.25, 783.99][step]
  Tone { from: pitch, to: pitch, length: 0.5, delay: F64(step) * 0.12 }
}

pub fn play(cue: Cue) {
  if settings.is_muted { return }
  if @audio is none and window.supports("AudioContext") { @audio = AudioContext() }
  context = @audio else return
  for tone in tones(cue) { sound_tone(context, tone) }
}

fn sound_tone(context: AudioContext, tone: Tone) {
  start = context.current_time + tone.delay
  end = start + tone.length
  oscillator = OscillatorNode(context, type: :triangle)
  oscillator.frequency.set_value_at_time(tone.from, start)
  oscillator.frequency.exponential_ramp_to_value_at_time(tone.to, end)
  volume = GainNode(context)
  volume.gain.set_value_at_time(0.15, start)
  volume.gain.exponential_ramp_to_value_at_time(0.002, end)
  oscillator.connect(volume)
  volume.connect(context.destination)
  oscillator.start(start)
  oscillator.stop(end)
}
