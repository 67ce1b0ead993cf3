// The game's noises, which are all made by oscillators.
import storage
import ./game { Phase }
import ./speaker { Note, Speaker }

live muting = storage.slot("two-talons-muted", false)
pub live is_muted = @muting.value

pub fn toggle() { @muting.set(not @is_muted) }

// A browser only allows sound after a click or a key press, so the player's moves call this.
pub fn wake() { Speaker.wake() }

pub fn announce(phase: Phase) {
  if @is_muted { return }
  for note in tune(phase) { Speaker.start(note) }
}

// A tune's notes are queued as it begins, so Mute has to stop those that are still to come.
task cut_short {
  run while @is_muted

  Speaker.hush()
}

fn tune(phase: Phase) -> List<Note> {
  match phase {
    :loading => [Note { from: 220.0, to: 90.0, length: 0.15 }]
    :choosing(elephant) => trumpet(620.0 - 75.0 * F64(elephant.weight))
    :flying =>
      List.filled_by(3, i => Note { from: 130.0, to: 60.0, length: 0.25, delay: 0.4 * F64(i) })
    :landed(_) => arpeggio([784.0, 988.0, 1319.0])
    :tipped => [Note { from: 1100.0, to: 110.0, length: 0.9 }]
    :over => arpeggio([392.0, 523.0, 659.0, 784.0, 659.0, 784.0, 1047.0])
  }
}

fn trumpet(pitch: F64) -> List<Note> {
  [
    Note { from: pitch, to: pitch * 1.5, length: 0.14, is_brassy: true },
    Note { from: pitch * 1.5, to: pitch * 1.35, length: 0.35, delay: 0.1, is_brassy: true },
  ]
}

fn arpeggio(pitches: [F64]) -> List<Note> {
  List.filled_by(pitches.size, i => Note {
    from: pitches[i],
    to: pitches[i],
    length: 0.35,
    delay: 0.11 * F64(i),
  })
}
