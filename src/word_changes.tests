// What + and - do to the game and to the word file.
import io
import system { FakeDisk }
import ./built_in
import ./headless { Game, all_keys, backspace, ctrl_n, escape, pasted, smallest_size }
import ./helpers { list_of }

with Fs, Disk, FileInfo, FileControl = FakeDisk.new()

// Adding

test "+ saves and plays a new word, which can get past a dead end" {
  app = Game.new().after("notable no tab lemon+").app
  expect app.board.river.south == ["no", "tab", "lemon"] and app.listed.has("lemon")
  expect io.read_text("mine.txt") == "lemon\n"
}

test "+ doesn't save nothing, a listed word, or one that doesn't fit" {
  expect Game.new().after("no {each("", "not", "lemon")}+").app.board.river.south == []
  expect not io.exists("mine.txt")
}

test "a word that can't be saved isn't added, and the player is told" {
  Fs.free_bytes = 0
  game = Game.new().after("lemon+")
  expect game.shows("\"lemon\" couldn't be saved")
  expect game.app.board.draft == "lemon" and not game.app.listed.has("lemon")
}

test "par falls as soon as + opens a shorter way, but not if the save fails" {
  typed = Game.new(built_in.list()).in_crossing("HEART", "land").after("heartland")
  expect typed.shows(" 0 words · par 4")
  expect typed.after("+").shows(" 1 word · par 2")
  expect io.read_text("mine.txt") == "heartland\n"
  Fs.free_bytes = 0
  expect typed.after("+").shows(" 0 words · par 4")
}

// Asking before a removal

test "a hyphen removes nothing, and - only removes a word at its second press" {
  typed = Game.with_own_words("re zorb\n").after("re-enter")
  expect typed.app.board.draft == "reenter" and io.read_text("mine.txt") == "re zorb\n"

  question = "\"zorb\" is one of your words. To remove it, press - again."
  asked = typed.after("{escape}zorb-")
  expect asked.shows("{question}\n North begins")

  withdrawn = asked.after("\t")
  expect withdrawn.shows("Flows on") and not withdrawn.shows(question)

  asked_again = withdrawn.after("-")
  expect asked_again.shows(question) and io.read_text("mine.txt") == "re zorb\n"
  expect asked_again.after("-").shows("\"zorb\" was removed")
  expect io.read_text("mine.txt") == "re \n"
}

test "Space plays a word that - has asked about, and a paste ignores -" {
  game = Game.with_own_words("zorb\n").after(each("zorb- ", pasted("zorb- "), pasted("zorb-- ")))
  expect game.shows("North reads zorb") and io.read_text("mine.txt") == "zorb\n"
}

test "trouble with the file shows at the second press, and another - asks afresh" {
  game = Game.with_own_words("zorb\n")
  Fs.free_bytes = 0
  expect game.after(each("zorb-", "zorb---")).shows("press - again")
  expect game.after("zorb--").shows("\"zorb\" couldn't be removed")
}

test "whatever else is pressed, a word only leaves the file at two presses of - in a row" {
  other = each(all_keys())
  typed = Game.new(list_of("zor zorb zorbs")).after("zorb")
  for keys in [other + other, "{other}-", "-{other}", "-{other}-", "-{other}{backspace}-"] {
    io.save("mine.txt", "zor zorb zorbs\n")
    _ = typed.after(keys)
    expect io.read_text("mine.txt")
      == if other == "-" { "zor  zorbs\n" } else { "zor zorb zorbs\n" }
  }
}

// Removing

test "- says why a word that's built in or isn't listed can't be removed" {
  game = Game.with_own_words("heart zorb\n")
  expect game.after("-").screen == game.after("").screen
  expect game.after("heart-").shows("\"heart\" is built in")
  expect game.after("heart- ").shows("North reads heart")
  expect game.after("blick-").shows("\"blick\" isn't listed")
  expect io.read_text("mine.txt") == "heart zorb\n"
}

test "a removed word leaves the hints, whether or not it fits, and it all shows in 80 by 20" {
  hinted = Game.with_own_words("heartland blick\n").sized(smallest_size).after("heart \theartland")
  expect hinted.shows("Flows on    heartland\n")

  removed = hinted.after("--")
  removed.expect_all([
    "North  │h e a r t│",
    "South ▸ h e a r t l a n d",
    "\"heartland\" was removed",
    "South is behind by \"heart\"",
    "North reads heart\n South reads\n",
    "Finishes    -\n Flows on    -\n Ends soon   -\n Can't end   -\n",
    "enter play  backspace undo  tab hints  + add word  - remove word  ctrl+n new",
    "ctrl+p puzzle  ctrl+q quit",
  ])

  expect removed.after("{escape}blick--").shows("\"blick\" was removed")
  expect io.read_text("mine.txt") == " \n"
}

test "a removed word stays in the river, which still counts toward the best" {
  game = Game.with_own_words("heartland\n").after("heart heartland heartland--{escape}")
  expect game.shows("South reads heartland") and not game.app.listed.has("heartland")
  expect game.after("land ").shows("9 letters · best 9")
  expect game.after("{backspace} ").shows("\"heartland\" isn't in the word list")
}

test "a word is removed if its file was deleted, but not if that was replaced by a folder" {
  game = Game.with_own_words("zorb\n")
  io.remove("mine.txt")
  expect game.after("zorb--").shows("\"zorb\" was removed")
  expect game.after("zorb-- ").shows("\"zorb\" isn't in the word list")
  expect not io.exists("mine.txt")

  io.make_folders("mine.txt")
  game.after("zorb--").expect_all(["\"zorb\" couldn't be removed", "it's a folder"])
  expect game.after("zorb-- ").shows("North reads zorb")
}

test "a dead end that a removal makes is told at once, however long the word" {
  word = "z".repeat(each(4, 200))
  game = Game.with_own_words("azz {word}").sized(smallest_size).after("azz a {word}--")
  game.expect_all(["\"zzzz", "\" was removed", "Dead end: no listed word carries on from \"zz\""])
}

// Removing in a crossing

fn crossing_with(own_words: Str, from: Str, to: Str) -> Game {
  Game.with_own_words(own_words).sized(smallest_size).in_crossing(from, to)
}

test "par rises as soon as - closes the shortest way, even in a dropped crossing" {
  game = crossing_with("heartland\n", "heart", "land")
  expect game.after("").shows(" 0 words · par 2")
  keys = each("heartland--", "{ctrl_n}heartland--{backspace.repeat(10)}")
  expect game.after(keys).shows(" 0 words · par 4")
}

test "a word stays for as long as a crossing can't be solved without it" {
  word = each("zzz", "heartzzz")
  game = crossing_with("heartzzz zzz\n", "heart", "zzz")
  expect game.after("{word}-").shows("\"{word}\" stays: this crossing has no solution without it")
  expect game.after("{ctrl_n}{word}-")
    .shows("\"{word}\" stays: the crossing that you left still needs it")
  expect io.read_text("mine.txt") == "heartzzz zzz\n"
  expect game.after("{ctrl_n}no {word}--").shows("\"{word}\" was removed")
}

test "a crossing's first word stays, even if no solution plays it again" {
  game = crossing_with("oxbow\n", "oxbow", each("bow", "oxbow"))
  expect game.after("oxbow--{backspace.repeat(6)}ox bow ").shows("Solved in 2 words, which is par")
  expect io.read_text("mine.txt") == "oxbow\n"
}

test "a word that's played in a crossing stays until it's taken back" {
  var game = crossing_with("heartland\n", "heart", "land").after("heartland heartland")
  for _ in 0..2 {
    game = game.after("-")
    game.expect_all(["\"heartland\" stays: it's in this crossing's river.", " 1 word · par 2"])
    expect io.read_text("mine.txt") == "heartland\n"
  }

  game = game.after("{escape}land ")
  expect game.shows("Solved in 2 words, which is par")

  game = game.after("{backspace}{escape}{backspace}")
  expect game.shows(" 0 words · par 2") and game.app.board.draft == "heartland"
  game.after("--").expect_all(["\"heartland\" was removed", " 0 words · par 4"])
  expect io.read_text("mine.txt") == "\n"
}

test "a word stays while it's in a dropped crossing, solved or not, but can leave an ordinary river" {
  (moves, count) = each(("heartland ", "1 word"), ("heartland land ", "2 words"))
  refused = crossing_with("heartland\n", "heart", "land").after("{moves}{ctrl_n}heartland--")
  expect io.read_text("mine.txt") == "heartland\n"
  expect refused.shows("\"heartland\" stays: it's in the crossing that you left.")

  restored = refused.after(escape + backspace)
  expect restored.shows(" {count} · par 2")

  ordinary = restored.after("{ctrl_n}heart heartland heartland--")
  ordinary.expect_all(["\"heartland\" was removed", "South reads heartland"])
}
