// What each message hides, and how long it lasts.
import io
import system { FakeDisk }
import extra/term_ui as ui
import ./built_in
import ./headless { Game, all_keys, backspace, ctrl_n, ctrl_p, escape, pasted, right }
import ./helpers { list_of }

with Fs, Disk, FileInfo, FileControl = FakeDisk.new()

const missing_file = "no/such/w.txt"

fn game_that_cannot_save() -> Game { Game.new(built_in.list()).saving_to(missing_file) }

// Refusals and dead ends

test "a refused word stays in the draft, with the reason until it's changed" {
  game = Game.new().after("no ")
  expect game.after("nose ").shows("\"nose\" isn't in the word list")
  expect game.after("no ").shows("Both banks would read \"no\"")
  expect game.after("ta").shows("\"ta\" doesn't match")
  expect game.after("nose {backspace}").shows("South is behind")
}

test "a refusal doesn't come back with a dropped river" {
  game = Game.new(built_in.list()).after("heart heartx {ctrl_n}{backspace}")
  game.expect_all(["North reads heart\n", "South is behind by \"heart\""])
  expect game.app.board.draft == "heartx" and not game.shows("isn't in the word list")
}

fn at_dead_end() -> Game { Game.new().after("notable no tab ") }

test "a dead end is declared, and Backspace leads out of it" {
  expect at_dead_end().shows("Dead end: no listed word carries on from \"le\"")
  expect not at_dead_end().after(backspace).shows("Dead end")
  expect at_dead_end().after("{backspace}le ").app.board.river.is_finished()
}

test "a dead end stays on the screen while the letters that are typed match" {
  expect at_dead_end().after(each("l", "le", "lemon", right)).shows("Dead end")
}

test "a dead end comes back once a mistake is erased" {
  mistaken = at_dead_end().after(each("lx", "lemon "))
  expect not mistaken.shows("Dead end")
  expect mistaken.after(backspace).shows("Dead end")
}

// What +, - and Ctrl-P say

test "a refusal or a failed save outlasts a Right that fills in nothing" {
  (key, reason) = each((" ", "\"h\" isn't in the word list"), ("+", "no such file or folder"))
  expect game_that_cannot_save().after("heart hearth h{key}{right}").shows(reason)
}

test "a failed save doesn't outlast a refusal, which is newer" {
  expect game_that_cannot_save().after("heart hearth h+ ").shows("\"h\" isn't in the word list")
}

test "what - says lasts until the draft is changed or tried" {
  (word, news) = each(("zorb", "was removed"), ("heart", "is built in"), ("blick", "isn't listed"))

  // These two moves leave just the word sticking out, so Right will have nothing to fill in.
  overhung = Game.with_own_words("zorb\n").after("a{word}+a ")
  expect overhung.app.board.river.overhang == word

  told = overhung.after("{word}--")
  expect told.after("\t{right},").shows(news)
  for key in ["s", backspace, escape, " ", "\r", ctrl_n] { expect not told.after(key).shows(news) }
}

test "the question outlasts the ripples and a resize" {
  var game = Game.with_own_words("zorb\n").after("zorb-")
  var session = ui.Session.new(game.size)
  for rows in 20..24 {
    session.advance(1s)
    session.resize((80, rows))
    expect headless.render(edit session, edit game.app, "").text().contains("press - again")
  }
}

test "advice that the question replaced doesn't come back when that's withdrawn" {
  mismatch = "\"zorb\" doesn't match the letters that stick out, \"heart\"."
  asked = Game.with_own_words("zorb\n").after("heart zorb{ctrl_p}-")
  expect asked.message()
    == ["\"zorb\" is one of your words. To remove it, press - again.", mismatch]
  expect asked.after("\t").message() == [mismatch, ""]
  expect io.read_text("mine.txt") == "zorb\n"
}

test "Ctrl-P's advice outlasts an Escape that clears nothing, but not a letter or a new river" {
  advised = Game.new(built_in.list()).after("heart {ctrl_p}{escape}")
  expect advised.shows("press Ctrl-N first")
  expect not advised.after(each("h", ctrl_n)).shows("Ctrl-N first")
}

test "a refusal ends what - said, but not what Ctrl-P said" {
  refusal = "\"heartx\" isn't in the word list. Press + to add it, or Esc to clear it."
  advised = Game.new(built_in.list()).after("heart heartx{ctrl_p} ")
  expect advised.message() == ["This river isn't finished, so press Ctrl-N first.", refusal]

  told = advised.after("-")
  expect told.message() == ["\"heartx\" isn't listed, so there's nothing to remove.", refusal]
  expect told.after(" ").message() == [refusal, ""]
}

test "each message outlasts every key that changes nothing and has nothing to say" {
  run_as_written()
  (keys, message) = each(
    ("", "entries were skipped"),
    ("no not t ", "isn't in the word list"),
    ("no no ", "Both banks would read"),
    ("no not t+", "couldn't be saved"),
    ("no not t-", "isn't listed"),
    ("no no-", "is built in"),
    ("zorb zorb--", "couldn't be removed"),
    ("no {ctrl_p}", "press Ctrl-N first"),
    (ctrl_p, "no other crossing"),
  )
  var start = Game.new(list_of("no not table zorb")).saving_to(missing_file)
  start.app.tell(:skipped(1, 1))
  before = start.after(keys)
  for key in all_keys() {
    could_answer = key is " " | "\r" | "\n" | "\x1bOM" | "+" | "-" or key == pasted("- ")
    if key == ctrl_p or (could_answer and not before.app.board.draft.is_empty()) { continue }
    game = before.after(key)
    expect game.shows(message)
      == (game.app.board.river == before.app.board.river
        and game.app.board.draft == before.app.board.draft)
  }
}
