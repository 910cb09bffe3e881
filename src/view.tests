// What the screen shows, and where.
import system { FakeDisk }
import ./built_in
import ./headless { Game, backspace, ctrl_n, right, smallest_size }
import ./helpers { list_of }
import ./wording { how_to_solve }

with Fs, Disk, FileInfo, FileControl = FakeDisk.new()

fn heart_to_tone() -> Game { Game.new(built_in.list()).in_crossing("heart", "tone") }

// Instructions

test "the first screen says how to play" {
  Game.new().after("").expect_all(["North begins", "no not table able", "Ctrl-P", "ctrl+p", "quit"])
}

test "a crossing begins with its first word, which stays" {
  start = heart_to_tone().after("")
  start.expect_all(["North reads heart\n", "Goal \"tone\"", " 0 words · par 3", how_to_solve])
  expect start.after(backspace).screen == start.screen
  expect start.after("he {backspace.repeat(5)}").screen == start.screen
  start.after("heart ").expect_all(["Both banks would read \"heart\"", how_to_solve])
  expect not start.after("he ").shows(how_to_solve)
}

// Hints

test "Tab shows and hides the hints, and typing narrows them" {
  game = Game.new().after("no ")
  expect game.after("\t").shows("Ends soon   notable not")
  expect game.after("\tnota").shows("Ends soon   notable\n")
  expect not game.after(each("", "\t\t")).shows("Ends soon")
}

test "hints that don't fit on their row are counted" {
  expect as_many_as_fit(["tab", "table", "tablet"], 16) == "tab +2 more"
  expect as_many_as_fit(["tab", "table", "tablet"], 17) == "tab table tablet"
}

test "whatever is pressed, the hints are for the river that's shown" (choices: [u8; 20]) {
  keys = ["a ", "an ", "no ", "not ", "on ", "table ", "able ", "e+", right, backspace, ctrl_n]
  app = Game.new()
    .after("\t" + choices.map(choice => "{keys[Int(choice) % keys.size]}").join("")).app
  shown = app.hints else panic("the hints are hidden")
  expect shown.value == hints.find(app.board.river, app.listed)
}

test "no word is under Shortest when one solves, and typing doesn't move a word to another row" {
  hinted = heart_to_tone().after("\t")
  expect hinted.after("hear tone ")
    .shows("Solves      one\n Shortest    -\n Longer      ones on\n No way      -\n")
  expect hinted.after("hearth").shows("Shortest    -\n Longer      hearth\n No way      hearths\n")
}

// Readings

test "a reading that's too long for the screen shows its end" {
  game = Game.new().after("a an {"no on ".repeat(100)}not ")
  game.expect_all(["North     … no no", "no not", "South     … on on", "quit"])
}

// Sizes of screen

test "the game can be played on a screen of any size" {
  size = (each(0, 1, 8, 11, 40, 300), each(0, 1, 9, 100))
  expect Game.new().sized(size).after("no not table able ").app.board.river.is_finished()
}

test "a screen of 20 or 21 rows has room for the hints and both readings" {
  game = Game.new(built_in.list()).sized((80, each(20, 21)))
  game.after("he heart artist \t").expect_all([
    "╭───┬───────────╮",
    "North  │h e│a r t i s t│",
    "H E A R T i s t",
    "South ▸│h e a r t│i s t",
    "╰─────────╯",
    "South is behind by \"ist\"",
    "North reads he artist",
    "South reads heart",
    "Finishes",
    "Flows on",
    "Ends soon",
    "Can't end",
    "ctrl+q quit",
  ])
}

test "a crossing and its hints fit in 80 by 20" {
  game = heart_to_tone().sized(smallest_size)
  game.after("\t").expect_all([
    "THE SPACES HAVE MOVED",
    "Goal \"tone\"",
    " 0 words · par 3",
    "╭─────────╮",
    "South ▸ h e a r t",
    how_to_solve,
    "South is behind by \"heart\"",
    "North reads heart\n South reads\n",
    "Solves      -\n",
    "Shortest    hear hearts\n",
    "Longer      he hearth hearty heartier heartiest\n",
    "No way      hearths\n",
    "enter play  backspace undo  tab hints  + add word  - remove word  ctrl+n new",
    "ctrl+p puzzle  ctrl+q quit",
  ])
}

test "a very long goal leaves room for the count, par and the other parts" {
  goal = "z".repeat(100)
  game = Game.new(list_of("a a{goal} {goal}")).sized(smallest_size).in_crossing("a{goal}", goal)
  game.after("\t").expect_all([
    "Goal \"zzz",
    "… 0 words · par 2",
    how_to_solve,
    "South reads",
    "No way",
    "ctrl+q quit",
  ])
}

// The rows of the message and of North's reading, counted from 1.
fn message_and_reading_rows(game: Game, height: Int) -> (Int, Int) {
  screen = game.sized((80, height)).after("").screen
  (row_with("is behind by", screen), row_with("North reads", screen))
}

fn row_with(text: Str, screen: Str) -> Int {
  1 + (screen.lines().find_where(row => row.contains(text)) else panic("it isn't shown"))
}

test "blank rows part the screen from 23 rows up, or 24 in a crossing, with or without hints" {
  tab = each("", "\t")
  ordinary = Game.new(built_in.list()).after("heart {tab}")
  expect message_and_reading_rows(ordinary, 22) == (9, 11)
  expect message_and_reading_rows(ordinary, 23) == (11, 14)

  crossing = heart_to_tone().after("he {tab}")
  expect message_and_reading_rows(crossing, 23) == (10, 12)
  expect message_and_reading_rows(crossing, 24) == (11, 14)
}
