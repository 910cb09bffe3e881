// Adds and removes a word in a crossing, solves it and deals another, with a word file of 400,000.
import io
import ./game

fn main() {
  io.make_folders("data/spaces-have-moved")
  io.save("data/spaces-have-moved/words.txt", game.made_up_words(400_000))
  var sitting = game.start(crossing: ("heart", "land"))
  sitting.press("\t", "Shortest")
  sitting.press("\theartland+", "1 word · par 2")
  sitting.press("\x7f-", "press - again")
  sitting.press("-", "0 words · par 4")
  sitting.press("+", "1 word · par 2")
  sitting.press("land ", "Solved in 2 words")
  sitting.press("\x10", "To solve it")
  sitting.quit()
}
