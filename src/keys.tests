// Which key does what.
import system { FakeDisk }
import ./headless { Game, escape, pasted, right }

with Fs, Disk, FileInfo, FileControl = FakeDisk.new()

test "words go to the bank that's behind, until both end together" {
  expect Game.new().after("no ").shows("South is behind by \"no\"")
  expect Game.new().after("no not\r").shows("North is behind by \"t\"")

  finished = Game.new().after("No  NOT table, able\r")
  finished.expect_all(["North reads no table", "South reads not able", "end together: 7 letters"])
}

test "Enter plays a word if it was typed while the game was starting, and so is a line feed" {
  expect Game.new().after("no\nnot\n").shows("North is behind by \"t\"")
}

test "Backspace works on a terminal that sends Ctrl-H for it" {
  app = Game.new().after("no not \x08\x08").app
  expect app.board.river.south == [] and app.board.draft == "no"
}

test "Right fills in the overhang without losing letters, and Escape clears the draft" {
  expect Game.new().after("no {right}t").app.board.draft == "not"
  expect Game.new().after("no nota{right}").app.board.draft == "nota"
  expect Game.new().after("no nota{escape}").app.board.draft == ""
}

test "a finished river takes no more letters" {
  expect Game.new().after("no not table able on").app.board.draft == ""
}

test "a paste is played as far as its first refused word" {
  app = Game.new().after(pasted("no\rnot tea able ")).app
  expect app.board.river.south == ["not"] and app.board.draft == "tea"
}

test "a refusal from before a paste doesn't stop it" {
  expect Game.new().after("no nota {pasted("-ble ")}").app.board.river.south == ["notable"]
}
