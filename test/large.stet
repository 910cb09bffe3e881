// Plays a river of 10,000 words in the built program, with a word file of 400,000. It's pasted
// first with the hints hidden, and then with them shown, when it's dropped and brought back too.
import io
import ./game

fn main() {
  file: Path = "data/spaces-have-moved/words.txt"
  own_words = game.made_up_words(400_000)
  io.make_folders("data/spaces-have-moved")
  io.save(file, own_words)
  long_paste = "\x1b[200~a an {"no on ".repeat(5000)}\x1b[201~"
  var first = game.start()
  first.press("\t", "Flows on")
  first.press("\t{long_paste}", "10,001 letters")
  first.press("nice ice ", "end together: 10,005 letters")
  first.press("\x0eoxbow+", "North reads oxbow")
  first.press("\x0e\t", "Flows on")
  first.press(long_paste, "10,001 letters")
  first.press("\x0e", "Backspace brings the last one back")
  first.press("\x7f", "10,001 letters")
  first.quit()
  if io.read_text(file) != own_words + "oxbow\n" { panic("the word file is wrong") }

  var second = game.start()
  second.press("oxbow--", "was removed")
  second.quit()
  if io.read_text(file) != own_words + "\n" { panic("the word wasn't removed") }
}
