// How a message makes room for a long word, overhang or path.
import io
import system { FakeDisk }
import ./headless { Game, ctrl_p, escape, pasted, smallest_size, usual_size }
import ./helpers { list_of }

with Fs, Disk, FileInfo, FileControl = FakeDisk.new()

type Columns = Int where 80 <= it <= 200

// The river's status

test "a long word doesn't hide why it's refused" {
  count = each(160, 1000)
  game = Game.new(list_of("he heart")).sized(each(smallest_size, usual_size))
  refused = game.after("{"a".repeat(count)} ")
  expect refused.shows("a…\" isn't in the word list. Press + to add it, or Esc to clear it.")

  mistyped = refused.after("{escape}heart {"x".repeat(count)}")
  expect mistyped.shows("x…\" doesn't match the letters that stick out, \"heart\".")
}

test "a dead end's overhang is only cut once the message is down to one row" {
  word = "z".repeat(30)
  stuck = Game.with_own_words(word).after("{word} ")
  expect not stuck.message().has("")
  expect stuck.message().join(" ")
    == "Dead end: no listed word carries on from \"{word}\". Backspace takes a word back."
  expect stuck.after(ctrl_p).message() == [
    "This river isn't finished, so press Ctrl-N first.",
    "Dead end: no listed word carries on from \"zzzz…\". Backspace takes a word back.",
  ]
}

// The messages that quote the draft or the overhang.
type Quoting = unlisted | other_letters | same_reading | dead_end | flowing

fn Quoting.message(self, draft: Str, overhang: Str) -> Text {
  match self {
    :unlisted => "\"{draft}\" isn't in the word list. Press + to add it, or Esc to clear it."
    :other_letters => "\"{draft}\" doesn't match the letters that stick out, \"{overhang}\"."
    :same_reading => "Both banks would read \"{draft}\". Try a longer or a shorter word."
    :dead_end =>
      "Dead end: no listed word carries on from \"{overhang}\". Backspace takes a word back."
    :flowing =>
      "South is behind by \"{overhang}\". Type a whole word that fits, or → to fill it in."
  }
}

fn cut_to(width: Int, letters: Str) -> Text {
  if letters.size <= width { letters } else { "{letters[..width - 1]}…" }
}

// A row can end anywhere, even inside a word.
fn without_spaces(text: Str) -> Text { text.words().list().join("") }

type QuotedSize = Int where 2 <= it <= 400
type Rows = Int where 20 <= it <= 26

test "from 80 by 20 up, a message is whole but for the end of what it quotes" (
  quoting: Quoting,
  typed_size: QuotedSize,
  overhang_size: QuotedSize,
  columns: Columns,
  rows: Rows,
) {
  overhang = "z".repeat(overhang_size)
  typed = match quoting {
    :unlisted => "{overhang}{"x".repeat(typed_size)} "
    :other_letters => "x".repeat(typed_size)
    :same_reading => "{overhang} "
    :dead_end | :flowing => "zz"
  }

  listed = list_of(if quoting is :flowing { "z {overhang}" } else { overhang })
  game = Game.new(listed).sized((columns, rows)).after("\t" + pasted("{overhang} {typed}"))

  // Quotes may only be cut if the message is too long for one row, and then keep four letters.
  whole = quoting.message(game.app.board.draft, overhang)
  var allowed: List<Text> = [whole]
  if whole.char_count() > columns - 2 {
    for width in 5..2 * columns {
      allowed.push(quoting.message(cut_to(width, game.app.board.draft), cut_to(width, overhang)))
    }
  }

  // Ctrl-P's advice and what - says each take the first of the message's rows.
  for key in ["", ctrl_p, "-"] {
    screen = without_spaces(game.after(key).screen)
    expect allowed.any(message => screen.contains(without_spaces(message)))
  }
}

// Failures to change the word file

test "a failed save still names the word on a very narrow screen" {
  Fs.free_bytes = 0
  expect Game.new().sized((20, 24)).after("lemon+").shows("\"lemon\" couldn't")
}

test "a long path loses its start, and the reason gets a row of its own" {
  game = Game.new().saving_to("{"a".repeat(70)}/{"b".repeat(70)}/w.txt").after("zorb+")
  expect game.message()
    == ["\"zorb\" couldn't be saved: \"…{"b".repeat(42)}/w.txt\":", "no such file or folder"]
}

table Obstacle | reason: Str {
  no_folder    | "no such file or folder"
  folder       | "it's a folder"
  full_disk    | "the disk is full"
  utf16        | "it isn't UTF-8 text, so save it as UTF-8"
}

table NamePart   | text: Str {
  letter         | "a"
  spaced         | "a b"
  wide           | "川"
  line_feed      | "a\n"
  line_separator | "\u{2028}"
}

type Repeats = Int where 1 <= it <= 80
type Folders = List<(NamePart, Repeats)> where 1 <= it.size <= 12
type WordSize = Int where 1 <= it <= 200

test "a failed save or removal shows its reason, however long the path and the word" (
  is_removal: Bool,
  obstacle: Obstacle,
  folders: Folders,
  word_size: WordSize,
  columns: Columns,
) {
  folder = folders.map(((part, count)) => part.text.repeat(count)).join("/")
  file = "{folder}/mine.txt"
  if obstacle is not :no_folder { io.make_folders(system.any_path(folder)) }
  word = "z".repeat(word_size)
  match obstacle {
    :no_folder => {}
    :folder => io.make_folders(system.any_path(file))
    :full_disk => {
      if is_removal { io.save(system.any_path(file), "{word}\n") }
      Fs.free_bytes = 0
    }
    :utf16 => io.save(system.any_path(file), [0xff, 0xfe])
  }

  (key, verb) = if is_removal { ("--", "removed") } else { ("+", "saved") }
  start = if is_removal { Game.new(list_of(word)) } else { Game.new() }
  game = start.saving_to(file).sized((columns, 24)).after("{word}{key}")
  message = game.screen.words().list().join(" ")
  expect message.contains("couldn't be {verb}") and message.contains(obstacle.reason)
  if word_size <= 30 { expect message.contains("\"{word}\" couldn't be {verb}") }
}
