// Adds and removes a word in a crossing, solves it and deals another, with a word file of 400,000.
import io
import ./game

fn main() {
  io.make_folders("data/spaces-have-moved")
  io.save("data/spaces-have-moved/words.txt", game.made_up_words(400_000))
  game.play_heart_to_land([
    ("\t", "Shortest"),
    ("\theartland+", "1 word · par 2"),
    ("\x7f-", "press - again"),
    ("-", "0 words · par 4"),
    ("+", "1 word · par 2"),
    ("land ", "Solved in 2 words"),
    ("\x10", "To solve it"),
  ])
}
