// Runs the built program, PROGRAM, on a terminal of its own, for the scripts beside this file.
import exec
import io
import net
import random
import settings
import tasks
import extra/tui

const patience = 60s

// Which variable says where the usual word file is. It's set to "data".
pub type Home = xdg | windows | plain

// This keeps the game away from the words of whoever runs the test.
fn Home.variables(self) -> List<exec.EnvVar> {
  match self {
    :xdg => [exec.EnvVar { name: "XDG_DATA_HOME", value: "data" }]
    :windows => [exec.unset("XDG_DATA_HOME"), exec.EnvVar { name: "LOCALAPPDATA", value: "data" }]
    :plain => [
      exec.unset("XDG_DATA_HOME"),
      exec.unset("LOCALAPPDATA"),
      exec.EnvVar { name: "HOME", value: "data" },
    ]
  }
}

// Each step is some keys, and a text that the screen then has to show. Ctrl-Q follows the last.
pub fn play(steps: [(Str, Str)], home: Home = :xdg) {
  play_with_changes(steps, home, _ => {})
}

// `before_step` gets each step's index, and may change files while the game is running.
pub fn play_with_changes(steps: [(Str, Str)], home: Home, before_step: fn(Int) fails io.Error) {
  run(program(), "North begins", steps, home, before_step)
}

pub fn play_heart_to_land(steps: [(Str, Str)]) {
  run(
    exec.any_command(program().words() + ["--from", "heart", "--to", "land"]),
    "North reads heart",
    steps,
    :xdg,
    _ => {},
  )
}

fn program() -> exec.Command { settings.program("PROGRAM") else panic("PROGRAM isn't set") }

fn run(
  command: exec.Command,
  opening: Str,
  steps: [(Str, Str)],
  home: Home,
  before_step: fn(Int) fails io.Error,
) {
  options = exec.Start {
    input: :terminal,
    output: :terminal,
    rows: 24,
    columns: 80,
    settings: home.variables(),
    input_permit: exec.any_input(),
  }

  :started(child) = exec.start(command, options) else panic("it didn't start")
  terminal = Exec.stream(child, :input) else panic("it has no terminal")
  var screen = tui.Pane.new(80, 24, 0)
  press(terminal, edit screen, "", opening)
  for index, (keys, expected) in steps {
    before_step(index)
    press(terminal, edit screen, keys, expected)
  }

  terminal.add("\x11".bytes)

  // Read to the end, since it can't end while the terminal's buffer is full.
  while tasks.limit_waits(patience, () => terminal.next()) is not none {}
  if not exec.wait_for_end(child) is :exited(0) { panic("it didn't end cleanly") }
}

// Types the keys, and plays the output on `screen`, a terminal emulator, until that shows the text.
fn press(terminal: net.Conn, edit screen: tui.Pane, keys: Str, expected: Str) {
  start = Clock.monotonic()
  terminal.add(keys.bytes)
  while not screen.frame(0).text().contains(expected) {
    // The ripples never stop, so a limit on each read isn't enough.
    output = tasks.limit_waits(patience, () => terminal.next()) catch _ { none }
    if output is some(bytes) and Clock.monotonic() - start < patience {
      _ = screen.push(bytes)
    } else {
      panic("it didn't show {expected}, but {screen.frame(0).text()}")
    }
  }

  Console.print("{Clock.monotonic() - start}: {expected}")
}

pub fn made_up_words(count: Int) -> Text {
  var text = "", rng = random.new(1)
  for _ in 0..count {
    for _ in 0..6 + rng.below(9) { text.push('a' + u8(rng.below(26))) }
    text.push('\n')
  }

  text
}
