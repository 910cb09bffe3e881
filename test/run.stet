// Finishes a river in the built program, and adds a word.
import io
import ./game

fn main() {
  game.play([
    ("no not table able\r", "end together: 7 letters"),
    ("\x0eoxbow+", "North reads oxbow"),
  ])
  if io.read_text("data/spaces-have-moved/words.txt") != "oxbow\n" { panic("it didn't save") }
}
