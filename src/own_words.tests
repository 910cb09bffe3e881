// Most of these tests run the whole game on a simulated machine.
import file_details
import system { FakeDisk }
import tasks
import extra/tui
import server/scenarios {
  HostProcess, becomes_true, power_loss, read_file, read_file_bytes, run_command, start_command,
  write_file,
}
import ./main

fn screen_of(game: HostProcess) -> Text {
  var pane = tui.Pane.new(80, 24, 0)
  _ = pane.push(game.terminal_output().bytes)
  pane.frame(0).text()
}

fn shows(game: HostProcess, expected: Str) -> Bool {
  becomes_true(2s, () => screen_of(game).contains(expected))
}

fn start_game(arguments: Str = "--words mine.txt") -> HostProcess {
  game = start_command(arguments, has_terminal: true)
  expect shows(game, "0 letters")
  game
}

test "an added word counts the next time, even after a power cut" with scenarios {
  scenarios.run(main.main, autostart: false, settings: ["HOME=/home/ann"], () => {
    first = start_game("")
    first.type_text("oxbow+")
    expect shows(first, "North reads oxbow")
    power_loss()
    expect read_file("/home/ann/.local/share/spaces-have-moved/words.txt") == "oxbow\n"

    second = start_game("")
    second.type_text("oxbow ox bow ")
    expect shows(second, "end together: 5 letters")
  })
}

test "two games that add words at once keep both, and all that the file had" with scenarios {
  scenarios.run(main.main, autostart: false, files: [("mine.txt", "Rill # it's a stream")], () => {
    (first, second) = (start_game(), start_game())
    first.type_text("oxbow+")
    second.type_text("sluice+")
    expect shows(first, "North reads oxbow") and shows(second, "North reads sluice")
    expect (read_file("mine.txt") else "").lines().sorted()
      == ["Rill # it's a stream", "oxbow", "sluice"]
  })
}

// The simulation pauses each game for seconds, so one may give up waiting for the other's turn.
test "however two saves overlap, the file gains just the words that were played" with scenarios {
  scenarios.run(main.main, autostart: false, files: [("mine.txt", "rill")], () => {
    games = [(start_game(), "oxbow"), (start_game(), "sluice")]
    var expected: List<Str> = ["rill"]
    simulate(only: [], () => {
      for (game, word) in games { game.type_text("{word}+") }
      for (game, word) in games {
        (played, unsaved) = ("North reads {word}", "\"{word}\" couldn't be saved")
        expect becomes_true(
          60s,
          () => [played, unsaved].any(text => screen_of(game).contains(text)),
        )
        if screen_of(game).contains(played) { expected.push(word) }
      }
    })

    expect expected.size > 1
    expect (read_file("mine.txt") else "").lines().sorted() == expected.sorted()
  })
}

test "three saves at once lose no word" with Fs, Disk, FileInfo, FileControl = FakeDisk.new() {
  place = Place.named("mine.txt")
  added: List<Word> = ["oxbow", "sluice", "weir"]
  io.save("mine.txt", "rill")
  simulate(only: [], () => { _ = tasks.map(added, word => save(place, word)) })
  expect load(place).words.sorted() == ["oxbow", "rill", "sluice", "weir"]
}

test "whatever fails during a save, the file has the whole word or none of it" with scenarios {
  scenarios.run(main.main, autostart: false, files: [("mine.txt", "rill\n")], () => {
    game = start_game()
    simulate(() => {
      game.type_text("oxbow+\x11")
      _ = game.wait_for_exit(1s)
    })

    expect read_file("mine.txt") is some("rill\n" | "rill\noxbow\n")
  })
}

test "whatever fails, a word that was played with + is still there after a power cut"
    with scenarios {
  scenarios.run(main.main, autostart: false, settings: ["HOME=/home/ann"], () => {
    game = start_game("")
    simulate(() => {
      game.type_text("oxbow+")
      _ = game.wait_for_exit(1s)
    })

    if shows(game, "North reads oxbow") {
      power_loss()
      expect read_file("/home/ann/.local/share/spaces-have-moved/words.txt") == "oxbow\n"
    }
  })
}

test "a word counts the next time, however the file ended" with scenarios {
  contents = each("rill", "rill\r", "rill # a stream", "rill #\r", "\u{feff}rill\r\n", "rill\n\n ")
  scenarios.run(main.main, autostart: false, files: [("mine.txt", contents)], () => {
    first = start_game()
    first.type_text("oxbow+\x11")
    expect first.wait_for_exit(1s) == 0

    second = start_game()
    second.type_text("rill ")
    expect shows(second, "North reads rill")
    second.type_text("\x0eoxbow ")
    expect shows(second, "North reads oxbow")
  })
}

// What a file that's edited by hand, or damaged, might be made of.
type Piece =
  | word
  | capitals
  | comment
  | space
  | line_feed
  | carriage_return
  | mark
  | utf16_mark(is_big_endian: Bool)
  | byte(u8)

fn Piece.bytes(self) -> List<u8> {
  match self {
    :word => concat(["rill"])
    :capitals => concat(["Weir"])
    :comment => ['#']
    :space => [' ']
    :line_feed => ['\n']
    :carriage_return => ['\r']
    :mark => concat(["\u{feff}"])
    :utf16_mark(is_big_endian) => if is_big_endian { [0xfe, 0xff] } else { [0xff, 0xfe] }
    :byte(byte) => [byte]
  }
}

test "any file is refused and left alone, or gains just the saved words" (pieces: List<Piece>)
    with Fs, Disk, FileInfo, FileControl = FakeDisk.new() {
  place = Place.named("mine.txt")
  contents = pieces.flat_map(piece => piece.bytes())
  io.save("mine.txt", contents)
  if contents is [0xff, 0xfe, ..] | [0xfe, 0xff, ..] or contents.has(0) {
    expect load(place) fails io.Error { reason: :not_utf8, .. }
    expect save(place, "oxbow") fails io.Error { reason: :not_utf8, .. }
    expect io.read("mine.txt") == contents
    return
  }

  before = load(place)
  save(place, "oxbow")
  save(place, "a")
  expect load(place) == Parsed { ..before, words: before.words + ["oxbow", "a"] }
}

test "entries that aren't words are reported, and the rest still count" with scenarios {
  scenarios.run(main.main, autostart: false, files: [("mine.txt", "rill\ncan't\ncafé\n")], () => {
    game = start_game()
    expect shows(game, "skipped on 2 lines") and shows(game, "starting at line 2")
    game.type_text("rill ")
    expect shows(game, "North reads rill")
  })
}

test "a word file that can't be read isn't taken for an empty one" with scenarios {
  scenarios.run(main.main, autostart: false, files: [("folder/file", "")], () => {
    game = start_command("--words folder", has_terminal: true)
    expect game.wait_for_exit(1s) == 1 and shows(game, "can't read your words")
  })
}

// "internet" and "therapist", in either byte order, with or without a byte-order mark.
fn each_utf16_file() -> List<u8> {
  text = "{each("\u{feff}", "")}internet\r\ntherapist\r\n"
  is_big_endian = each(false, true)
  text.char_list().flat_map(char => {
    unit = u16(Int(char))
    concat([if is_big_endian { unit.be_bytes() } else { unit.le_bytes() }])
  })
}

test "a word file in UTF-16 stops the game from starting, and is left alone" with scenarios {
  contents = each_utf16_file()
  scenarios.run(main.main, autostart: false, () => {
    write_file("mine.txt", contents)
    ended = run_command("--words mine.txt")
    expect ended.exit_code == 1
    expect ended.stderr.contains("mine.txt") and ended.stderr.contains("save it as UTF-8")
    expect start_command("--words mine.txt", has_terminal: true).wait_for_exit(1s) == 1
    expect read_file_bytes("mine.txt") == contents
  })
}

test "+ leaves a file alone that has become UTF-16, and works once it's emptied" with scenarios {
  contents = each_utf16_file()
  scenarios.run(main.main, autostart: false, files: [("mine.txt", "")], () => {
    game = start_game()
    write_file("mine.txt", contents)
    game.type_text("zorb+")
    expect shows(game, "\"zorb\" couldn't be saved") and shows(game, "save it as UTF-8")
    expect shows(game, "North ▸ z o r b")
    expect read_file_bytes("mine.txt") == contents

    write_file("mine.txt", "")
    game.type_text("+")
    expect shows(game, "North reads zorb")
    expect read_file("mine.txt") == "zorb\n"
  })
}

test "another byte that isn't UTF-8 only costs its entry" with scenarios {
  scenarios.run(main.main, autostart: false, () => {
    write_file("mine.txt", concat(["caf", [0xe9], "\ninternet\n"]))
    game = start_game()
    expect shows(game, "skipped on 1 line ") and shows(game, "starting at line 1.")
    game.type_text("internet ")
    expect shows(game, "North reads internet")
  })
}

test "a comment ends with its line, and lines are counted, whatever ends them" with scenarios {
  end = each("\r", "\r\n", "\n")
  contents = "# mine{end}zorb{end}x1{end}quib{end}"
  scenarios.run(main.main, autostart: false, files: [("mine.txt", contents)], () => {
    first = start_game()
    expect shows(first, "skipped on 1 line ") and shows(first, "starting at line 3.")
    for word in ["zorb", "quib"] { expect_opens(first, word) }
    first.type_text("\x0eblen+\x11")
    expect first.wait_for_exit(1s) == 0

    second = start_game()
    expect shows(second, "skipped on 1 line ") and shows(second, "starting at line 3.")
    for word in ["zorb", "quib", "blen"] { expect_opens(second, word) }
  })
}

fn expect_opens(game: HostProcess, word: Str) {
  game.type_text("\x0e{word} ")
  expect shows(game, "North reads {word}")
}

test "a failed save gives its reason, though the path is longer than the message" with scenarios {
  scenarios.run(main.main, autostart: false, () => {
    game = start_game("--words {"a".repeat(70)}/{"b".repeat(70)}/mine.txt")
    game.type_text("zorb+")
    expect shows(game, "\"zorb\" couldn't be saved") and shows(game, "no such file or folder")
  })
}

test "an added word lowers par at once, and the next time" with scenarios {
  scenarios.run(main.main, autostart: false, () => {
    options = "--words mine.txt --from HEART --to land"
    first = start_game(options)
    expect shows(first, " 0 words · par 4")
    first.type_text("heartland+")
    expect shows(first, " 1 word · par 2")
    first.type_text("land ")
    expect shows(first, "Solved in 2 words, which is par")
    expect shows(start_game(options), " 0 words · par 2")
  })
}

test "a crossing can use my own words, and doesn't hide that others were skipped" with scenarios {
  scenarios.run(main.main, autostart: false, files: [("mine.txt", "oxbow\n4x4")], () => {
    game = start_game("--words mine.txt --from oxbow --to oxbow")
    for text in ["par 2", "entries were skipped", "To solve it"] { expect shows(game, text) }
  })
}

test "sittings are dealt different crossings" with scenarios {
  scenarios.run(main.main, autostart: false, () => {
    goal_rows = List.filled_by(3, _ => {
      game = start_game()
      game.type_text("\x10")
      expect shows(game, "Goal")
      "{screen_of(game).lines()[1]}"
    })

    expect Set.of(goal_rows).size > 1
  })
}

test "any file is refused and left alone, or loses just the removed word" (pieces: List<Piece>)
    with Fs, Disk, FileInfo, FileControl = FakeDisk.new() {
  place = Place.named("mine.txt")
  contents = pieces.flat_map(piece => piece.bytes())
  io.save("mine.txt", contents)
  before = load(place) catch io.Error { reason: :not_utf8, .. } {
    expect remove(place, "weir") fails io.Error { reason: :not_utf8, .. }
    expect io.read("mine.txt") == contents
    return
  }

  remove(place, "weir")
  expect load(place).words == before.words.filter(word => word != "weir")
  expect io.read("mine.txt").size
    == contents.size - "weir".size * before.words.count(word => word == "weir")
}

test "removing a word makes no file or folder"
    with Fs, Disk, FileInfo, FileControl = FakeDisk.new() {
  remove(Place.named("mine.txt"), "weir")
  expect remove(Place.usual("data"), "weir") fails io.Error { reason: :missing, .. }
  expect io.list_names(".") == []
}

test "a file that can't be changed only stops the removal of a word that it has"
    with Fs, Disk, FileInfo, FileControl = FakeDisk.new() {
  place = Place.usual("data")
  save(place, "rill")
  is_full = each(true, false)
  if is_full { Fs.free_bytes = 0 } else { file_details.chmod("data", 0o555) }

  remove(place, "weir")
  expect remove(place, "rill") fails io.Error { .. }
  expect io.read_text("data/words.txt") == "rill\n"
}

test "removals and saves at once lose no other word"
    with Fs, Disk, FileInfo, FileControl = FakeDisk.new() {
  place = Place.named("mine.txt")
  changed: List<Word> = ["oxbow", "sluice", "weir"]
  io.save("mine.txt", "oxbow rill weir")
  simulate(only: [], () => {
    _ = tasks.map(changed, word => if word == "sluice" {
      save(place, word)
    } else {
      remove(place, word)
    })
  })

  expect io.read_text("mine.txt") == " rill \nsluice\n"
}

test "whatever fails, a removal is all or nothing, and one that succeeds outlasts a power cut"
    with Fs, Disk, FileInfo, FileControl = FakeDisk.new() {
  io.save("mine.txt", "weir rill Weir\n")
  var is_removed = false
  simulate(
    () => for _ in 0..2 {
      remove(Place.named("mine.txt"), "weir") catch _ { continue }
      is_removed = true
      break
    }
  )

  Disk.restart(each(0..9))
  left = io.read_text("mine.txt")
  expect left == " rill \n" or (left == "weir rill Weir\n" and not is_removed)
}

test "a removal that wasn't synced doesn't pass for done once the disk is full"
    with Fs, Disk, FileInfo, FileControl = FakeDisk.new() {
  io.save("mine.txt", "weir rill Weir\n")
  faults = "error(Disk.sync_yielding, 2, failed(other)), errors(Disk.open, 1, failed(full))"
  simulate(replay: faults, () => {
    expect remove(Place.named("mine.txt"), "weir") fails io.Error { reason: :other, .. }
    expect remove(Place.named("mine.txt"), "weir") fails io.Error { reason: :full, .. }
  })
}

fn expect_unlisted(game: HostProcess, word: Str) {
  game.type_text("\x0e{word} ")
  expect shows(game, "\"{word}\" isn't in the word list")
}

test "a removed word is refused now and the next time, until it's added again" with scenarios {
  scenarios.run(main.main, autostart: false, settings: ["HOME=/home/ann"], () => {
    first = start_game("")
    first.type_text("zebr+\x7f--")
    expect shows(first, "\"zebr\" was removed") and shows(first, "North ▸ z e b r")
    first.type_text(" ")
    expect shows(first, "\"zebr\" isn't in the word list")
    power_loss()
    expect read_file("/home/ann/.local/share/spaces-have-moved/words.txt") == "\n"

    second = start_game("")
    expect_unlisted(second, "zebr")
    second.type_text("+")
    expect shows(second, "North reads zebr")
  })
}

test "a removal leaves the rest of the file, whose words still count" with scenarios {
  contents = "# zorb is mine\r\nZorb blick zorbs\r\nzorb# again\rzorb's ZORB"
  scenarios.run(main.main, autostart: false, files: [("mine.txt", contents)], () => {
    first = start_game()
    first.type_text("zorb--")
    expect shows(first, "\"zorb\" was removed")
    expect read_file("mine.txt") == "# zorb is mine\r\n blick zorbs\r\n# again\rzorb's "
    for game in [first, start_game()] {
      for word in ["blick", "zorbs"] { expect_opens(game, word) }
      expect_unlisted(game, "zorb")
    }
  })
}

test "- goes by the file as it is, and not as it was at the start" with scenarios {
  (changed, left) = each(("zorb\nblick\n", "\nblick\n"), ("blick", "blick"))
  scenarios.run(main.main, autostart: false, files: [("mine.txt", "zorb\n")], () => {
    game = start_game()
    write_file("mine.txt", changed)
    game.type_text("zorb--")
    expect shows(game, "\"zorb\" was removed") and read_file("mine.txt") == left
    expect_unlisted(game, "zorb")
  })
}

test "- keeps the word, and leaves a file alone that has become UTF-16" with scenarios {
  contents = each_utf16_file()
  scenarios.run(main.main, autostart: false, files: [("mine.txt", "zorb\n")], () => {
    game = start_game()
    write_file("mine.txt", contents)
    game.type_text("zorb--")
    expect shows(game, "\"zorb\" couldn't be removed")
    expect screen_of(game).words().list().join(" ").contains("save it as UTF-8")  // It wraps.
    expect read_file_bytes("mine.txt") == contents
    expect_opens(game, "zorb")
  })
}

test "a crossing's first word stays, so the options that are printed start it again"
    with scenarios {
  scenarios.run(main.main, autostart: false, files: [("mine.txt", "heartland\n")], () => {
    options = "--from heartland --to land"
    game = start_game("--words mine.txt {options}")
    game.type_text("heartland--")
    expect shows(game, "\"heartland\" stays: it's in this crossing's river.")
    game.type_text("\x11")
    expect game.wait_for_exit(1s) == 0 and shows(game, "To share this crossing: {options}")
    expect shows(start_game("--words mine.txt {options}"), "North reads heartland")
  })
}

test "- fails while the file's folder is away, and works once it's back" with scenarios {
  file = each("d/w", "link")
  scenarios.run(main.main, autostart: false, files: [("d/w", "zorb\n")], () => {
    file_details.make_symlink("d/w", "link")
    game = start_game("--words {file}")
    io.rename("d", "away")
    game.type_text("zorb--")
    expect shows(game, "\"zorb\" couldn't be removed") and shows(game, "no such file or folder")
    expect not io.exists("d")
    game.type_text(" ")
    expect shows(game, "North reads zorb")

    io.rename("away", "d")
    game.type_text("zorb--")
    expect shows(game, "\"zorb\" was removed") and read_file("d/w") == "\n"
  })
}

// Ways to name a/b/words.txt.
fn each_way_to_file() -> Place {
  io.make_folders("home")
  file_details.make_symlink("a", "to-a")
  file_details.make_symlink("a/b", "to-b")
  file_details.make_symlink("../to-a/b/words.txt", "home/words.txt")
  file_details.make_symlink("home/words.txt", "to-link")
  folder = system.any_path(each("a/b", "to-a/b", "to-b", "home"))
  each(Place.usual(folder), Place.named("{folder}/words.txt"), Place.named("to-link"))
}

test "whichever folder is away, and however it's reached, a word is only removed if it's gone"
    with Fs, Disk, FileInfo, FileControl = FakeDisk.new() {
  save(Place.usual("a/b"), "zorb")
  place = each_way_to_file()
  folder = system.any_path(each("a", "a/b"))
  io.rename(folder, "away")
  if each(false, true) { file_details.chmod("home", 0o555) }
  expect remove(place, "zorb") fails io.Error { reason: :missing, .. }
  expect not io.exists(folder)

  io.rename("away", folder)
  expect load(place).words == ["zorb"]
  remove(place, "zorb")
  expect io.read_text("a/b/words.txt") == "\n"

  io.remove("a/b/words.txt")
  remove(place, "zorb")
  expect io.list_names("a/b") == []
}

test "a folder that goes away during a removal doesn't make it pass for done"
    with Fs, Disk, FileInfo, FileControl = FakeDisk.new() {
  place = Place.usual("data")
  save(place, "zorb")
  var results = List<Bool>()
  simulate(only: [], () => {
    results = tasks.map([true, false], is_game => {
      if is_game {
        remove(place, "zorb") catch _ { return false }
      } else {
        io.rename("data", "away")
      }

      true
    })
  })

  if results[0] { expect io.read_text("away/words.txt") == "\n" }
  expect not io.exists("data")
}
