// Keeps the player's words behind a symbolic link, as a manager of dotfiles does. Only the built
// program is held to the limits in package.stet, which decide what links it may follow.
import file_details
import io
import ./game

fn main() {
  io.save("dotfiles.txt", "rill\n")
  io.make_folders("data/spaces-have-moved")
  file_details.make_symlink("../../dotfiles.txt", "data/spaces-have-moved/words.txt")
  game.play([("rill ", "North reads rill"), ("\x0eoxbow+", "North reads oxbow")])
  if io.read_text("dotfiles.txt") != "rill\noxbow\n" { panic("the linked file is wrong") }
}
