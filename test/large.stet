// Plays a river of 10,000 words in the built program, with a word file of 400,000. It's pasted
// first with the hints hidden, and then with them shown, when it's dropped and brought back too.
import io
import ./game

fn main() {
  file: Path = "data/spaces-have-moved/words.txt"
  own_words = game.made_up_words(400_000)
  io.make_folders("data/spaces-have-moved")
  io.save(file, own_words)
  long_paste = "\x1b[200~a an {"no on ".repeat(5000)}\x1b[201~"
  game.play([
    ("\t", "Flows on"),
    ("\t{long_paste}", "10,001 letters"),
    ("nice ice ", "end together: 10,005 letters"),
    ("\x0eoxbow+", "North reads oxbow"),
    ("\x0e\t", "Flows on"),
    (long_paste, "10,001 letters"),
    ("\x0e", "Backspace brings the last one back"),
    ("\x7f", "10,001 letters"),
  ])
  if io.read_text(file) != own_words + "oxbow\n" { panic("the word file is wrong") }

  game.play([("oxbow--", "was removed")])
  if io.read_text(file) != own_words + "\n" { panic("the word wasn't removed") }
}
