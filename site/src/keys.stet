// The keyboard's shortcuts.
import widgets/shortcuts { Command }
import ./coaxing
import ./load { Side }
import ./session
import ./takeoff

pub type Shortcut = draw | hang(Side) | coax | take_off

pub const commands = [
  Command { id: Shortcut.draw, label: "Draw an elephant", keys: "d" },
  Command { id: Shortcut.hang(:left), label: "Hang it on the left", keys: "left" },
  Command { id: Shortcut.hang(:right), label: "Hang it on the right", keys: "right" },
  Command { id: Shortcut.coax, label: "Coax an elephant across", keys: "c" },
  Command { id: Shortcut.take_off, label: "Take off", keys: "t" },
]

pub fn run(shortcut: Shortcut) {
  match shortcut {
    :draw => session.draw()
    :hang(side) => session.hang(side)
    :coax => coaxing.open(none)
    :take_off => takeoff.press()
  }
}
