// A few notes for the end of each ride.
import browser
import storage
import ./game
import ./rules/goal { Outcome }

live choice = storage.slot("sound", true, shows_notice: false)
pub live is_on = @choice.value
pub live is_unsaved = @choice.has_failed

pub fn toggle() { @choice.set(not @is_on) }

// A browser allows sound only after a click or a key press, so this is made for the first tune.
var audio: AudioContext? = none

// In hertz: a bicycle bell, a soft step up, and a sigh.
table tune(outcome: Outcome) -> List<F64> {
  :caught    => [1760.0, 1760.0]
  :cushioned => [392.0, 523.0]
  :toppled   => [330.0, 294.0, 220.0]
}

task play_ending {
  run while game.phase == :arrived

  if not @is_on { return }
  if @audio is none and window.supports("AudioContext") { @audio = AudioContext() }
  context = @audio else return
  for i, frequency in tune(game.playback.ride.outcome) {
    start = context.current_time + 0.14 * F64(i)
    ring(context, frequency, 0.1, start)

    // This overtone is what makes a note sound like struck metal.
    ring(context, frequency * 2.76, 0.02, start)
  }
}

fn ring(context: AudioContext, frequency: F64, loudness: F64, start: F64) {
  tone = OscillatorNode(context, frequency: frequency)
  volume = GainNode(context)
  volume.gain.set_value_at_time(loudness, start)
  volume.gain.exponential_ramp_to_value_at_time(0.0005, start + 0.9)
  tone.connect(volume)
  volume.connect(context.destination)
  tone.start(start)
  tone.stop(start + 0.9)
}
