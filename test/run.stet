// Finishes a river in the built program, and adds a word.
import io
import ./game

fn main() {
  var sitting = game.start()
  sitting.press("no not table able\r", "end together: 7 letters")
  sitting.press("\x0eoxbow+", "North reads oxbow")
  sitting.quit()
  if io.read_text("data/spaces-have-moved/words.txt") != "oxbow\n" { panic("it didn't save") }
}
