// The game's noises, which are all made by oscillators.
import browser
import storage
import ./game { Phase }

// A note slides between two pitches, in hertz. Its times are in seconds.
data Note { from: F64, to: F64, length: F64, delay: F64 = 0.0, is_brassy: Bool = false }

live muting = storage.slot("two-talons-muted", false)
pub live is_muted = @muting.value

var audio: AudioContext? = none

pub fn toggle() { @muting.set(not @is_muted) }

// A browser only allows sound after a click or a key press, so the player's moves call this.
pub fn wake() {
  if @audio is none and window.supports("AudioContext") { @audio = AudioContext() }
}

pub fn announce(phase: Phase) {
  if @is_muted { return }
  for note in tune(phase) { play(note) }
}

fn tune(phase: Phase) -> List<Note> {
  match phase {
    :loading => [Note { from: 220.0, to: 90.0, length: 0.15 }]
    :choosing(elephant) => trumpet(620.0 - 75.0 * F64(elephant.weight))
    :flying =>
      List.filled_by(3, i => Note { from: 130.0, to: 60.0, length: 0.25, delay: 0.4 * F64(i) })
    :landed(_) => arpeggio([784.0, 988.0, 1319.0])
    :tipped => [Note { from: 1100.0, to: 110.0, length: 0.9 }]
    :over => arpeggio([392.0, 523.0, 659.0, 784.0, 659.0, 784.0, 1047.0])
  }
}

fn trumpet(pitch: F64) -> List<Note> {
  [
    Note { from: pitch, to: pitch * 1.5, length: 0.14, is_brassy: true },
    Note { from: pitch * 1.5, to: pitch * 1.35, length: 0.35, delay: 0.1, is_brassy: true },
  ]
}

fn arpeggio(pitches: [F64]) -> List<Note> {
  List.filled_by(pitches.size, i => Note {
    from: pitches[i],
    to: pitches[i],
    length: 0.35,
    delay: 0.11 * F64(i),
  })
}

fn play(note: Note) {
  context = @audio else return
  start = context.current_time + note.delay
  end = start + note.length
  tone = OscillatorNode(context, type: if note.is_brassy { :sawtooth } else { :triangle })
  tone.frequency.set_value_at_time(note.from, start)
  tone.frequency.exponential_ramp_to_value_at_time(note.to, end)

  volume = GainNode(context)
  volume.gain.set_value_at_time(0.0, start)
  volume.gain.linear_ramp_to_value_at_time(if note.is_brassy { 0.04 } else { 0.1 }, start + 0.02)
  volume.gain.linear_ramp_to_value_at_time(0.0, end)

  tone.connect(volume)
  volume.connect(context.destination)
  tone.start(start)
  tone.stop(end)
}
