// Runs the built program, PROGRAM, on a terminal of its own, for the scripts beside this file.
import exec
import random
import settings
import tasks
import extra/tui

const patience = 60s
const columns = 80
const rows = 24

// Which variable says where the usual word file is. It's set to "data".
pub type Home = xdg | windows | plain

// This keeps the game away from the words of whoever runs the test.
fn Home.variables(self) -> List<exec.EnvVar> {
  match self {
    :xdg => [exec.EnvVar { name: "XDG_DATA_HOME", value: "data" }]
    :windows => [exec.unset("XDG_DATA_HOME"), exec.EnvVar { name: "LOCALAPPDATA", value: "data" }]
    :plain => [
      exec.unset("XDG_DATA_HOME"),
      exec.unset("LOCALAPPDATA"),
      exec.EnvVar { name: "HOME", value: "data" },
    ]
  }
}

// `screen` is a terminal emulator, which plays the program's output.
pub type Game { child: exec.Child, screen: tui.Pane }

// Returns once the first screen shows. `crossing` is a first word and a goal.
pub fn start(home: Home = :xdg, crossing: (Str, Str)? = none) -> Game {
  var command = settings.program("PROGRAM") else panic("PROGRAM isn't set")
  var opening = "North begins"
  if crossing is some((from, to)) {
    command = exec.any_command(command.words() + ["--from", "{from}", "--to", "{to}"])
    opening = "North reads {from}"
  }

  options = exec.Start {
    input: :terminal,
    output: :terminal,
    rows,
    columns,
    settings: home.variables(),
    input_permit: exec.any_input(),
  }

  :started(child) = exec.start(command, options) else panic("it didn't start")
  var game = Game { child, screen: tui.Pane.new(columns, rows, 0) }
  game.press("", opening)
  game
}

// Types the keys, and waits until the screen shows the text.
pub fn Game.press(edit self, keys: Str, expected: Str) {
  terminal = Exec.stream(@child, :input) else panic("it has no terminal")
  pressed_at = Clock.monotonic()
  terminal.add(keys.bytes)
  while not @screen.frame(0).text().contains(expected) {
    // The ripples never stop, so a limit on each read isn't enough.
    output = tasks.limit_waits(patience, () => terminal.next()) catch _ { none }
    if output is some(bytes) and Clock.monotonic() - pressed_at < patience {
      _ = @screen.push(bytes)
    } else {
      panic("it didn't show {expected}, but {@screen.frame(0).text()}")
    }
  }

  Console.print("{Clock.monotonic() - pressed_at}: {expected}")
}

// Presses Ctrl-Q, and waits for a clean exit.
pub fn Game.quit(take self) {
  terminal = Exec.stream(@child, :input) else panic("it has no terminal")
  terminal.add("\x11".bytes)

  // Read to the end, since it can't end while the terminal's buffer is full.
  while tasks.limit_waits(patience, () => terminal.next()) is not none {}
  if not exec.wait_for_end(@child) is :exited(0) { panic("it didn't end cleanly") }
}

pub fn made_up_words(count: Int) -> Text {
  var text = "", rng = random.new(1)
  for _ in 0..count {
    for _ in 0..6 + rng.below(9) { text.push('a' + u8(rng.below(26))) }
    text.push('\n')
  }

  text
}
