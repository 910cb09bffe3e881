// A Session runs the view with no terminal.
import io
import system { FakeDisk }
import ./built_in
import ./headless { all_keys }
import ./words { WordList }

with Fs, Disk, FileInfo, FileControl = FakeDisk.new()

const backspace = "\x7f"
const escape = "\x1b"
const right = "\x1b[C"
const ctrl_n = "\x0e"
const ctrl_p = "\x10"

const few_words = Set.of(words.parse("a able an at no not notable on ton tab table").words)

fn after(
  keys: Str,
  size: (Int, Int) = (80, 24),
  listed: WordList = few_words,
  file: Str = "mine.txt",
) -> (App, Text) {
  pressed(App.new(listed), keys, size, file)
}

fn pressed(take app: App, keys: Str, size: (Int, Int), file: Str = "mine.txt") -> (App, Text) {
  var session = ui.Session.new(size)
  session.send_keys(keys, uses_alt: false)
  frame = session.render((edit provider) => with ui.View = edit provider {
    show(edit app, :named(system.any_path(file)))
  })

  (app, frame.text())
}

fn app_after(keys: Str) -> App { after(keys).0 }

fn screen_after(keys: Str) -> Text { after(keys).1 }

test "the first screen says how to play" {
  expect screen_after("")
    .contains(each("North begins", "no not table able", "Ctrl-P", "ctrl+p", "quit"))
}

test "a reading that's too long for the screen shows its end" {
  screen = screen_after("a an {"no on ".repeat(100)}not ")
  expect screen.contains("North     … no no") and screen.contains("no not")
  expect screen.contains("South     … on on") and screen.contains("quit")
}

test "a screen of 20 or 21 rows has room for the hints and both readings" {
  (_, screen) = after("he heart artist \t", (80, each(20, 21)), built_in.list())
  wanted: List<Str> = [
    "╭───┬───────────╮",
    "North  │h e│a r t i s t│",
    "H E A R T i s t",
    "South ▸│h e a r t│i s t",
    "╰─────────╯",
    "South is behind by \"ist\"",
    "North reads he artist",
    "South reads heart",
    "Finishes",
    "Flows on",
    "Ends soon",
    "Can't end",
    "ctrl+q quit",
  ]
  expect wanted.filter(text => not screen.contains(text)) == []
}

test "the game can be played on a screen of any size" {
  (app, _) = after("no not table able ", (each(0, 1, 8, 11, 40, 300), each(0, 1, 9, 100)))
  expect app.river.is_finished()
}

test "+ saves and plays a new word, which can get past a dead end" {
  app = app_after("notable no tab lemon+")
  expect app.river.south == ["no", "tab", "lemon"] and app.listed.has("lemon")
  expect io.read_text("mine.txt") == "lemon\n"
}

test "+ doesn't save nothing, a listed word, or one that doesn't fit" {
  expect app_after("no {each("", "not", "lemon")}+").river.south == []
  expect not io.exists("mine.txt")
}

test "a word that can't be saved isn't added, and the player is told" {
  Fs.free_bytes = 0
  (app, screen) = after("lemon+")
  expect screen.contains("\"lemon\" couldn't be saved")
  expect app.draft == "lemon" and not app.listed.has("lemon")
}

test "Tab shows and hides the hints, and typing narrows them" {
  expect screen_after("no \t").contains("Ends soon   notable not")
  expect screen_after("no \tnota").contains("Ends soon   notable\n")
  expect not screen_after(each("no ", "no \t\t")).contains("Ends soon")
}

test "hints that don't fit on their row are counted" {
  expect as_many_as_fit(["tab", "table", "tablet"], 16) == "tab +2 more"
  expect as_many_as_fit(["tab", "table", "tablet"], 17) == "tab table tablet"
}

test "whatever is pressed, the hints are for the river that's shown" (choices: [u8; 20]) {
  keys = ["a ", "an ", "no ", "not ", "on ", "table ", "able ", "e+", right, backspace, ctrl_n]
  app = app_after("\t" + choices.map(choice => "{keys[Int(choice) % keys.size]}").join(""))
  shown = app.hints else panic("the hints are hidden")
  expect shown.value == hints.find(app.river, app.listed)
}

fn in_crossing(
  keys: Str,
  from: Str = "heart",
  to: Str = "tone",
  size: (Int, Int) = (80, 24),
) -> (App, Text) {
  var app = App.new(built_in.list())
  app.start_crossing(from, to)
  pressed(app, keys, size)
}

fn expect_all(screen: Str, wanted: [Str]) {
  expect wanted.filter(text => not screen.contains(text)) == []
}

test "a crossing begins with its first word, which stays" {
  (_, screen) = in_crossing("")
  expect_all(screen, ["North reads heart\n", "Goal \"tone\"", " 0 words · par 3", how_to_solve])
  expect in_crossing(backspace).1 == screen
  expect in_crossing("he {backspace.repeat(5)}").1 == screen
  expect_all(in_crossing("heart ").1, ["Both banks would read \"heart\"", how_to_solve])
  expect not in_crossing("he ").1.contains(how_to_solve)
}

test "a crossing and its hints fit in 80 by 20" {
  expect_all(in_crossing("\t", size: (80, 20)).1, [
    "THE SPACES HAVE MOVED",
    "Goal \"tone\"",
    " 0 words · par 3",
    "╭─────────╮",
    "South ▸ h e a r t",
    how_to_solve,
    "South is behind by \"heart\"",
    "North reads heart\n South reads\n",
    "Solves      -\n",
    "Shortest    hear hearts\n",
    "Longer      he hearth hearty heartier heartiest\n",
    "No way      hearths\n",
    "enter play  backspace undo  tab hints  + add word  - remove word  ctrl+n new",
    "ctrl+p puzzle  ctrl+q quit",
  ])
}

test "no word is under Shortest when one solves, and typing doesn't move a word to another row" {
  expect in_crossing("hear tone \t").1
    .contains("Solves      one\n Shortest    -\n Longer      ones on\n No way      -\n")
  expect in_crossing("\thearth").1
    .contains("Shortest    -\n Longer      hearth\n No way      hearths\n")
}

test "par falls as soon as + opens a shorter way, but not if the save fails" {
  expect in_crossing("heartland", "HEART", "land").1.contains(" 0 words · par 4")
  expect in_crossing("heartland+", "HEART", "land").1.contains(" 1 word · par 2")
  expect io.read_text("mine.txt") == "heartland\n"
  Fs.free_bytes = 0
  expect in_crossing("heartland+", "HEART", "land").1.contains(" 0 words · par 4")
}

test "a very long goal leaves room for the count, par and the other parts" {
  goal = "z".repeat(100)
  var app = App.new(Set.of(words.parse("a a{goal} {goal}").words))
  app.start_crossing("a{goal}", goal)
  expect_all(pressed(app, "\t", (80, 20)).1, [
    "Goal \"zzz",
    "… 0 words · par 2",
    how_to_solve,
    "South reads",
    "No way",
    "ctrl+q quit",
  ])
}

fn app_with_file(contents: Str) -> App {
  io.save("mine.txt", contents)
  App.new(built_in.list().union(Set.of(words.parse(contents).words)))
}

test "- says why a word that's built in or isn't listed can't be removed" {
  app = app_with_file("heart zorb\n")
  expect pressed(app, "-", (80, 24)).1 == pressed(app, "", (80, 24)).1
  expect pressed(app, "heart-", (80, 24)).1.contains("\"heart\" is built in")
  expect pressed(app, "heart- ", (80, 24)).1.contains("North reads heart")
  expect pressed(app, "blick-", (80, 24)).1.contains("\"blick\" isn't listed")
  expect io.read_text("mine.txt") == "heart zorb\n"
}

test "a removed word leaves the hints, whether or not it fits, and it all shows in 80 by 20" {
  (hinted, hint) = pressed(app_with_file("heartland blick\n"), "heart \theartland", (80, 20))
  expect hint.contains("Flows on    heartland\n")

  (app, screen) = pressed(hinted, "--", (80, 20))
  expect_all(screen, [
    "North  │h e a r t│",
    "South ▸ h e a r t l a n d",
    "\"heartland\" was removed",
    "South is behind by \"heart\"",
    "North reads heart\n South reads\n",
    "Finishes    -\n Flows on    -\n Ends soon   -\n Can't end   -\n",
    "enter play  backspace undo  tab hints  + add word  - remove word  ctrl+n new",
    "ctrl+p puzzle  ctrl+q quit",
  ])

  (cleared, _) = pressed(app, escape, (80, 20))
  expect pressed(cleared, "blick--", (80, 20)).1.contains("\"blick\" was removed")
  expect io.read_text("mine.txt") == " \n"
}

test "a removed word stays in the river, which still counts toward the best" {
  (app, screen) =
    pressed(app_with_file("heartland\n"), "heart heartland heartland--{escape}", (80, 24))
  expect screen.contains("South reads heartland") and not app.listed.has("heartland")
  expect pressed(app, "land ", (80, 24)).1.contains("9 letters · best 9")
  expect pressed(app, "{backspace} ", (80, 24)).1.contains("\"heartland\" isn't in the word list")
}

test "a word is removed if its file was deleted, but not if that was replaced by a folder" {
  app = app_with_file("zorb\n")
  io.remove("mine.txt")
  expect pressed(app, "zorb--", (80, 24)).1.contains("\"zorb\" was removed")
  expect pressed(app, "zorb-- ", (80, 24)).1.contains("\"zorb\" isn't in the word list")
  expect not io.exists("mine.txt")

  io.make_folders("mine.txt")
  expect_all(pressed(app, "zorb--", (80, 24)).1, ["\"zorb\" couldn't be removed", "it's a folder"])
  expect pressed(app, "zorb-- ", (80, 24)).1.contains("North reads zorb")
}

test "Space plays a word that - has asked about, and a paste ignores -" {
  keys = each("zorb- ", "\x1b[200~zorb- \x1b[201~", "\x1b[200~zorb-- \x1b[201~")
  (_, screen) = pressed(app_with_file("zorb\n"), keys, (80, 24))
  expect screen.contains("North reads zorb") and io.read_text("mine.txt") == "zorb\n"
}

test "a dead end that a removal makes is told at once, however long the word" {
  word = "z".repeat(each(4, 200))
  expect_all(pressed(app_with_file("azz {word}"), "azz a {word}--", (80, 20)).1, [
    "\"zzzz",
    "\" was removed",
    "Dead end: no listed word carries on from \"zz\"",
  ])
}

fn crossing_with_file(contents: Str, from: Str, to: Str) -> App {
  var app = app_with_file(contents)
  app.start_crossing(from, to)
  app
}

test "par rises as soon as - closes the shortest way, even in a dropped crossing" {
  app = crossing_with_file("heartland\n", "heart", "land")
  expect pressed(app, "", (80, 20)).1.contains(" 0 words · par 2")
  keys = each("heartland--", "{ctrl_n}heartland--{backspace.repeat(10)}")
  expect pressed(app, keys, (80, 20)).1.contains(" 0 words · par 4")
}

test "a word stays for as long as a crossing can't be solved without it" {
  word = each("zzz", "heartzzz")
  app = crossing_with_file("heartzzz zzz\n", "heart", "zzz")
  expect pressed(app, "{word}-", (80, 20)).1
    .contains("\"{word}\" stays: this crossing has no solution without it")
  expect pressed(app, "{ctrl_n}{word}-", (80, 20)).1
    .contains("\"{word}\" stays: the crossing that you left still needs it")
  expect io.read_text("mine.txt") == "heartzzz zzz\n"
  expect pressed(app, "{ctrl_n}no {word}--", (80, 20)).1.contains("\"{word}\" was removed")
}

test "a crossing's first word stays, even if no solution plays it again" {
  app = crossing_with_file("oxbow\n", "oxbow", each("bow", "oxbow"))
  expect pressed(app, "oxbow--{backspace.repeat(6)}ox bow ", (80, 20)).1
    .contains("Solved in 2 words, which is par")
  expect io.read_text("mine.txt") == "oxbow\n"
}

test "a hyphen removes nothing, and - only removes a word at its second press" {
  (typed, _) = pressed(app_with_file("re zorb\n"), "re-enter", (80, 24))
  expect typed.draft == "reenter" and io.read_text("mine.txt") == "re zorb\n"

  question = "\"zorb\" is one of your words. To remove it, press - again."
  (asked, screen) = pressed(typed, "{escape}zorb-", (80, 24))
  expect screen.contains("{question}\n North begins")

  (withdrawn, hinted) = pressed(asked, "\t", (80, 24))
  expect hinted.contains("Flows on") and not hinted.contains(question)

  (asked_again, second_screen) = pressed(withdrawn, "-", (80, 24))
  expect second_screen.contains(question) and io.read_text("mine.txt") == "re zorb\n"
  expect pressed(asked_again, "-", (80, 24)).1.contains("\"zorb\" was removed")
  expect io.read_text("mine.txt") == "re \n"
}

test "trouble with the file shows at the second press, and another - asks afresh" {
  app = app_with_file("zorb\n")
  Fs.free_bytes = 0
  expect pressed(app, each("zorb-", "zorb---"), (80, 24)).1.contains("press - again")
  expect pressed(app, "zorb--", (80, 24)).1.contains("\"zorb\" couldn't be removed")
}

test "whatever else is pressed, a word only leaves the file at two presses of - in a row" {
  other = each(all_keys())
  (typed, _) = after("zorb", listed: Set.of(words.parse("zor zorb zorbs").words))
  for keys in [other + other, "{other}-", "-{other}", "-{other}-", "-{other}{backspace}-"] {
    io.save("mine.txt", "zor zorb zorbs\n")
    _ = pressed(typed, keys, (80, 24))
    expect io.read_text("mine.txt")
      == if other == "-" { "zor  zorbs\n" } else { "zor zorb zorbs\n" }
  }
}

test "a word that's played in a crossing stays until it's taken back" {
  refusal = "\"heartland\" stays: it's in this crossing's river."
  start = crossing_with_file("heartland\n", "heart", "land")
  var (app, screen) = pressed(start, "heartland heartland", (80, 20))
  for _ in 0..2 {
    (app, screen) = pressed(app, "-", (80, 20))
    expect_all(screen, [refusal, " 1 word · par 2"])
    expect io.read_text("mine.txt") == "heartland\n"
  }

  (app, screen) = pressed(app, "{escape}land ", (80, 20))
  expect screen.contains("Solved in 2 words, which is par")

  (app, screen) = pressed(app, "{backspace}{escape}{backspace}", (80, 20))
  expect screen.contains(" 0 words · par 2") and app.draft == "heartland"
  expect_all(pressed(app, "--", (80, 20)).1, ["\"heartland\" was removed", " 0 words · par 4"])
  expect io.read_text("mine.txt") == "\n"
}

test "a word stays while it's in a dropped crossing, solved or not, but can leave an ordinary river" {
  (moves, count) = each(("heartland ", "1 word"), ("heartland land ", "2 words"))
  start = crossing_with_file("heartland\n", "heart", "land")
  (refused, refusal) = pressed(start, "{moves}{ctrl_n}heartland--", (80, 20))
  expect io.read_text("mine.txt") == "heartland\n"
  expect refusal.contains("\"heartland\" stays: it's in the crossing that you left.")

  (restored, screen) = pressed(refused, escape + backspace, (80, 20))
  expect screen.contains(" {count} · par 2")
  expect_all(pressed(restored, "{ctrl_n}heart heartland heartland--", (80, 20)).1, [
    "\"heartland\" was removed",
    "South reads heartland",
  ])
}
