// A Session runs the view with no terminal.
import system { FakeDisk }
import ./built_in
import ./words { WordList }

with Fs, Disk, FileInfo, FileControl = FakeDisk.new()

const backspace = "\x7f"
const escape = "\x1b"
const right = "\x1b[C"
const ctrl_n = "\x0e"
const ctrl_p = "\x10"

const few_words = Set.of(words.parse("a able an at no not notable on ton tab table").words)

fn after(
  keys: Str,
  size: (Int, Int) = (80, 24),
  listed: WordList = few_words,
  file: Str = "mine.txt",
) -> (App, Text) {
  pressed(App.new(listed), keys, size, file)
}

fn pressed(take app: App, keys: Str, size: (Int, Int), file: Str = "mine.txt") -> (App, Text) {
  var session = ui.Session.new(size)
  session.send_keys(keys, uses_alt: false)
  frame = session.render((edit provider) => with ui.View = edit provider {
    show(edit app, :named(system.any_path(file)))
  })

  (app, frame.text())
}

fn app_after(keys: Str) -> App { after(keys).0 }

fn screen_after(keys: Str) -> Text { after(keys).1 }

test "the first screen says how to play" {
  expect screen_after("")
    .contains(each("North begins", "no not table able", "Ctrl-P", "ctrl+p", "quit"))
}

test "a reading that's too long for the screen shows its end" {
  screen = screen_after("a an {"no on ".repeat(100)}not ")
  expect screen.contains("North     … no no") and screen.contains("no not")
  expect screen.contains("South     … on on") and screen.contains("quit")
}

test "a screen of 20 or 21 rows has room for the hints and both readings" {
  (_, screen) = after("he heart artist \t", (80, each(20, 21)), built_in.list())
  wanted: List<Str> = [
    "╭───┬───────────╮",
    "North  │h e│a r t i s t│",
    "H E A R T i s t",
    "South ▸│h e a r t│i s t",
    "╰─────────╯",
    "South is behind by \"ist\"",
    "North reads he artist",
    "South reads heart",
    "Finishes",
    "Flows on",
    "Ends soon",
    "Can't end",
    "ctrl+q quit",
  ]
  expect wanted.filter(text => not screen.contains(text)) == []
}

test "the game can be played on a screen of any size" {
  (app, _) = after("no not table able ", (each(0, 1, 8, 11, 40, 300), each(0, 1, 9, 100)))
  expect app.river.is_finished()
}

test "Tab shows and hides the hints, and typing narrows them" {
  expect screen_after("no \t").contains("Ends soon   notable not")
  expect screen_after("no \tnota").contains("Ends soon   notable\n")
  expect not screen_after(each("no ", "no \t\t")).contains("Ends soon")
}

test "hints that don't fit on their row are counted" {
  expect as_many_as_fit(["tab", "table", "tablet"], 16) == "tab +2 more"
  expect as_many_as_fit(["tab", "table", "tablet"], 17) == "tab table tablet"
}

test "whatever is pressed, the hints are for the river that's shown" (choices: [u8; 20]) {
  keys = ["a ", "an ", "no ", "not ", "on ", "table ", "able ", "e+", right, backspace, ctrl_n]
  app = app_after("\t" + choices.map(choice => "{keys[Int(choice) % keys.size]}").join(""))
  shown = app.hints else panic("the hints are hidden")
  expect shown.value == hints.find(app.river, app.listed)
}

fn in_crossing(
  keys: Str,
  from: Str = "heart",
  to: Str = "tone",
  size: (Int, Int) = (80, 24),
) -> (App, Text) {
  var app = App.new(built_in.list())
  app.start_crossing(from, to)
  pressed(app, keys, size)
}

fn expect_all(screen: Str, wanted: [Str]) {
  expect wanted.filter(text => not screen.contains(text)) == []
}

test "a crossing begins with its first word, which stays" {
  (_, screen) = in_crossing("")
  expect_all(screen, ["North reads heart\n", "Goal \"tone\"", " 0 words · par 3", how_to_solve])
  expect in_crossing(backspace).1 == screen
  expect in_crossing("he {backspace.repeat(5)}").1 == screen
  expect_all(in_crossing("heart ").1, ["Both banks would read \"heart\"", how_to_solve])
  expect not in_crossing("he ").1.contains(how_to_solve)
}

test "a crossing and its hints fit in 80 by 20" {
  expect_all(in_crossing("\t", size: (80, 20)).1, [
    "THE SPACES HAVE MOVED",
    "Goal \"tone\"",
    " 0 words · par 3",
    "╭─────────╮",
    "South ▸ h e a r t",
    how_to_solve,
    "South is behind by \"heart\"",
    "North reads heart\n South reads\n",
    "Solves      -\n",
    "Shortest    hear hearts\n",
    "Longer      he hearth hearty heartier heartiest\n",
    "No way      hearths\n",
    "enter play  backspace undo  tab hints  + add word  - remove word  ctrl+n new",
    "ctrl+p puzzle  ctrl+q quit",
  ])
}

test "no word is under Shortest when one solves, and typing doesn't move a word to another row" {
  expect in_crossing("hear tone \t").1
    .contains("Solves      one\n Shortest    -\n Longer      ones on\n No way      -\n")
  expect in_crossing("\thearth").1
    .contains("Shortest    -\n Longer      hearth\n No way      hearths\n")
}

test "a very long goal leaves room for the count, par and the other parts" {
  goal = "z".repeat(100)
  var app = App.new(Set.of(words.parse("a a{goal} {goal}").words))
  app.start_crossing("a{goal}", goal)
  expect_all(pressed(app, "\t", (80, 20)).1, [
    "Goal \"zzz",
    "… 0 words · par 2",
    how_to_solve,
    "South reads",
    "No way",
    "ctrl+q quit",
  ])
}
