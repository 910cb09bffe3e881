// Keeps the player's words behind a symbolic link, as a manager of dotfiles does. Only the built
// program is held to the limits in package.stet, which decide what links it may follow.
import file_details
import io
import system
import ./game { Home }

// The names that lead to the usual word file, as README.md gives them.
fn names_to_file(home: Home) -> List<Str> {
  if home is :plain {
    ["data", ".local", "share", "spaces-have-moved", "words.txt"]
  } else {
    ["data", "spaces-have-moved", "words.txt"]
  }
}

fn path_of(names: [Str]) -> Path { system.any_path((["."] + names).join("/")) }

// The name at `depth` is a link to "dotfiles", which has the rest of the way to the file.
fn play_through_link(home: Home, depth: Int, has_file: Bool) {
  Console.print("{home}, with a link at depth {depth} and {if has_file { "a" } else { "no" }} file")
  names = names_to_file(home)
  target = ["dotfiles"] + names[depth + 1..]
  io.make_folders(path_of(names[..depth]))
  io.make_folders(path_of(target[..target.size - 1]))
  file_details.make_symlink(
    system.any_path("../".repeat(depth) + "dotfiles"),
    path_of(names[..=depth]),
  )

  before = if has_file { "rill\n" } else { "" }
  if has_file { io.save(path_of(target), before) }
  var first = game.start(home)
  first.press("rill ", if has_file { "North reads rill" } else { "isn't in the word list" })
  first.press("\x0eoxbow+", "North reads oxbow")
  first.quit()
  if io.read_text(path_of(target)) != before + "oxbow\n" { panic("the linked file is wrong") }

  var second = game.start(home)
  second.press("oxbow--", "was removed")
  second.quit()
  if io.read_text(path_of(target)) != before + "\n" { panic("the linked file kept its word") }

  io.remove_tree("data")
  io.remove_tree("dotfiles")
}

// The word file is a link into "drive", which is away for the first removal.
fn unplug_during_play(home: Home) {
  names = names_to_file(home)
  io.make_folders(path_of(names[..names.size - 1]))
  file_details.make_symlink(
    system.any_path("../".repeat(names.size - 1) + "drive/w"),
    path_of(names),
  )
  io.make_folders("drive")
  io.save("drive/w", "zorb rill\n")
  var sitting = game.start(home)

  io.rename("drive", "away")
  sitting.press("zorb--", "no such file")
  sitting.press(" ", "North reads zorb")

  io.rename_new("away", "drive")
  sitting.press("zorb--", "\"zorb\" was removed")
  if io.read_text("drive/w") != " rill\n" { panic("the linked file kept its word") }

  io.remove("drive/w")
  sitting.press("\x0erill--", "\"rill\" was removed")
  sitting.quit()
  if io.exists("drive/w") { panic("a removal made the file") }

  io.remove_tree("data")
}

fn main() {
  for home in Home.all {
    unplug_during_play(home)
    for depth in 0..names_to_file(home).size {
      for has_file in [true, false] { play_through_link(home, depth, has_file) }
    }
  }
}
