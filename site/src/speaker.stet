// The browser's oscillators. They're behind a port, so that a test can listen.
import browser

// A note slides between two pitches, in hertz. Its times are in seconds.
pub data Note { from: F64, to: F64, length: F64, delay: F64 = 0.0, is_brassy: Bool = false }

// A browser only allows sound after a click or a key press, so no note sounds before `wake`.
pub port Speaker {
  wake()
  start(note: Note)
  hush()  // Ends every note, including those whose delay hasn't passed.
}

var audio: AudioContext? = none

// Every note since the last hush plays through this.
var outlet: GainNode? = none

pub data BrowserSpeaker {}

pub BrowserSpeaker is Speaker {
  fn wake(self) {
    if speaker.audio is none and window.supports("AudioContext") { speaker.audio = AudioContext() }
  }

  fn start(self, note: Note) {
    if speaker.audio is some(context) { play(context, note) }
  }

  fn hush(self) {
    if speaker.outlet.take() is some(outlet) { outlet.disconnect() }
  }
}

fn play(context: AudioContext, note: Note) {
  start = context.current_time + note.delay
  end = start + note.length
  tone = OscillatorNode(context, type: if note.is_brassy { :sawtooth } else { :triangle })
  tone.frequency.set_value_at_time(note.from, start)
  tone.frequency.exponential_ramp_to_value_at_time(note.to, end)

  volume = GainNode(context)
  volume.gain.set_value_at_time(0.0, start)
  volume.gain.linear_ramp_to_value_at_time(if note.is_brassy { 0.04 } else { 0.1 }, start + 0.02)
  volume.gain.linear_ramp_to_value_at_time(0.0, end)

  output = @outlet else GainNode(context)
  @outlet = output
  tone.connect(volume)
  volume.connect(output)
  output.connect(context.destination)
  tone.start(start)
  tone.stop(end)
}
