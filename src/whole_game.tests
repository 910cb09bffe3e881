// Runs the whole program on a simulated machine, with its own disk and terminals.
import file_details
import io
import extra/tui
import server/scenarios {
  HostProcess, becomes_true, power_loss, read_file, read_file_bytes, run_command, start_command,
  write_file,
}
import ./main

fn screen_of(game: HostProcess) -> Text {
  var pane = tui.Pane.new(80, 24, 0)
  _ = pane.push(game.terminal_output().bytes)
  pane.frame(0).text()
}

fn shows(game: HostProcess, expected: Str) -> Bool {
  becomes_true(2s, () => screen_of(game).contains(expected))
}

fn start_game(arguments: Str = "--words mine.txt") -> HostProcess {
  game = start_command(arguments, has_terminal: true)
  expect shows(game, "0 letters")
  game
}

fn expect_opens(game: HostProcess, word: Str) {
  game.type_text("\x0e{word} ")
  expect shows(game, "North reads {word}")
}

fn expect_unlisted(game: HostProcess, word: Str) {
  game.type_text("\x0e{word} ")
  expect shows(game, "\"{word}\" isn't in the word list")
}

// "internet" and "therapist", in either byte order, with or without a byte-order mark.
fn each_utf16_file() -> List<u8> {
  text = "{each("\u{feff}", "")}internet\r\ntherapist\r\n"
  is_big_endian = each(false, true)
  text.char_list().flat_map(char => {
    unit = u16(Int(char))
    concat([if is_big_endian { unit.be_bytes() } else { unit.le_bytes() }])
  })
}

// Reading the word file

test "entries that aren't words are reported, and the rest still count" with scenarios {
  scenarios.run(main.main, autostart: false, files: [("mine.txt", "rill\ncan't\ncafé\n")], () => {
    game = start_game()
    expect shows(game, "skipped on 2 lines") and shows(game, "starting at line 2")
    game.type_text("rill ")
    expect shows(game, "North reads rill")
  })
}

test "a word file that can't be read isn't taken for an empty one" with scenarios {
  scenarios.run(main.main, autostart: false, files: [("folder/file", "")], () => {
    game = start_command("--words folder", has_terminal: true)
    expect game.wait_for_exit(1s) == 1 and shows(game, "can't read your words")
  })
}

test "a word file in UTF-16 stops the game from starting, and is left alone" with scenarios {
  contents = each_utf16_file()
  scenarios.run(main.main, autostart: false, () => {
    write_file("mine.txt", contents)
    ended = run_command("--words mine.txt")
    expect ended.exit_code == 1
    expect ended.stderr.contains("mine.txt") and ended.stderr.contains("save it as UTF-8")
    expect start_command("--words mine.txt", has_terminal: true).wait_for_exit(1s) == 1
    expect read_file_bytes("mine.txt") == contents
  })
}

test "another byte that isn't UTF-8 only costs its entry" with scenarios {
  scenarios.run(main.main, autostart: false, () => {
    write_file("mine.txt", concat(["caf", [0xe9], "\ninternet\n"]))
    game = start_game()
    expect shows(game, "skipped on 1 line ") and shows(game, "starting at line 1.")
    game.type_text("internet ")
    expect shows(game, "North reads internet")
  })
}

test "a comment ends with its line, and lines are counted, whatever ends them" with scenarios {
  end = each("\r", "\r\n", "\n")
  contents = "# mine{end}zorb{end}x1{end}quib{end}"
  scenarios.run(main.main, autostart: false, files: [("mine.txt", contents)], () => {
    first = start_game()
    expect shows(first, "skipped on 1 line ") and shows(first, "starting at line 3.")
    for word in ["zorb", "quib"] { expect_opens(first, word) }
    first.type_text("\x0eblen+\x11")
    expect first.wait_for_exit(1s) == 0

    second = start_game()
    expect shows(second, "skipped on 1 line ") and shows(second, "starting at line 3.")
    for word in ["zorb", "quib", "blen"] { expect_opens(second, word) }
  })
}

test "a crossing can use my own words, and doesn't hide that others were skipped" with scenarios {
  scenarios.run(main.main, autostart: false, files: [("mine.txt", "oxbow\n4x4")], () => {
    game = start_game("--words mine.txt --from oxbow --to oxbow")
    for text in ["par 2", "entries were skipped", "To solve it"] { expect shows(game, text) }
  })
}

// Adding a word

test "an added word counts the next time, even after a power cut" with scenarios {
  scenarios.run(main.main, autostart: false, settings: ["HOME=/home/ann"], () => {
    first = start_game("")
    first.type_text("oxbow+")
    expect shows(first, "North reads oxbow")
    power_loss()
    expect read_file("/home/ann/.local/share/spaces-have-moved/words.txt") == "oxbow\n"

    second = start_game("")
    second.type_text("oxbow ox bow ")
    expect shows(second, "end together: 5 letters")
  })
}

test "a word counts the next time, however the file ended" with scenarios {
  contents = each("rill", "rill\r", "rill # a stream", "rill #\r", "\u{feff}rill\r\n", "rill\n\n ")
  scenarios.run(main.main, autostart: false, files: [("mine.txt", contents)], () => {
    first = start_game()
    first.type_text("oxbow+\x11")
    expect first.wait_for_exit(1s) == 0

    second = start_game()
    second.type_text("rill ")
    expect shows(second, "North reads rill")
    second.type_text("\x0eoxbow ")
    expect shows(second, "North reads oxbow")
  })
}

test "an added word lowers par at once, and the next time" with scenarios {
  scenarios.run(main.main, autostart: false, () => {
    options = "--words mine.txt --from HEART --to land"
    first = start_game(options)
    expect shows(first, " 0 words · par 4")
    first.type_text("heartland+")
    expect shows(first, " 1 word · par 2")
    first.type_text("land ")
    expect shows(first, "Solved in 2 words, which is par")
    expect shows(start_game(options), " 0 words · par 2")
  })
}

test "two games that add words at once keep both, and all that the file had" with scenarios {
  scenarios.run(main.main, autostart: false, files: [("mine.txt", "Rill # it's a stream")], () => {
    (first, second) = (start_game(), start_game())
    first.type_text("oxbow+")
    second.type_text("sluice+")
    expect shows(first, "North reads oxbow") and shows(second, "North reads sluice")
    expect (read_file("mine.txt") else "").lines().sorted()
      == ["Rill # it's a stream", "oxbow", "sluice"]
  })
}

// The simulation pauses each game for seconds, so one may give up waiting for the other's turn.
test "however two saves overlap, the file gains just the words that were played" with scenarios {
  scenarios.run(main.main, autostart: false, files: [("mine.txt", "rill")], () => {
    games = [(start_game(), "oxbow"), (start_game(), "sluice")]
    var expected: List<Str> = ["rill"]
    simulate(only: [], () => {
      for (game, word) in games { game.type_text("{word}+") }
      for (game, word) in games {
        (played, unsaved) = ("North reads {word}", "\"{word}\" couldn't be saved")
        expect becomes_true(
          60s,
          () => [played, unsaved].any(text => screen_of(game).contains(text)),
        )
        if screen_of(game).contains(played) { expected.push(word) }
      }
    })

    expect expected.size > 1
    expect (read_file("mine.txt") else "").lines().sorted() == expected.sorted()
  })
}

test "whatever fails during a save, the file has the whole word or none of it" with scenarios {
  scenarios.run(main.main, autostart: false, files: [("mine.txt", "rill\n")], () => {
    game = start_game()
    simulate(() => {
      game.type_text("oxbow+\x11")
      _ = game.wait_for_exit(1s)
    })

    expect read_file("mine.txt") is some("rill\n" | "rill\noxbow\n")
  })
}

test "whatever fails, a word that was played with + is still there after a power cut"
    with scenarios {
  scenarios.run(main.main, autostart: false, settings: ["HOME=/home/ann"], () => {
    game = start_game("")
    simulate(() => {
      game.type_text("oxbow+")
      _ = game.wait_for_exit(1s)
    })

    if shows(game, "North reads oxbow") {
      power_loss()
      expect read_file("/home/ann/.local/share/spaces-have-moved/words.txt") == "oxbow\n"
    }
  })
}

test "+ leaves a file alone that has become UTF-16, and works once it's emptied" with scenarios {
  contents = each_utf16_file()
  scenarios.run(main.main, autostart: false, files: [("mine.txt", "")], () => {
    game = start_game()
    write_file("mine.txt", contents)
    game.type_text("zorb+")
    expect shows(game, "\"zorb\" couldn't be saved") and shows(game, "save it as UTF-8")
    expect shows(game, "North ▸ z o r b")
    expect read_file_bytes("mine.txt") == contents

    write_file("mine.txt", "")
    game.type_text("+")
    expect shows(game, "North reads zorb")
    expect read_file("mine.txt") == "zorb\n"
  })
}

test "a failed save gives its reason, though the path is longer than the message" with scenarios {
  scenarios.run(main.main, autostart: false, () => {
    game = start_game("--words {"a".repeat(70)}/{"b".repeat(70)}/mine.txt")
    game.type_text("zorb+")
    expect shows(game, "\"zorb\" couldn't be saved") and shows(game, "no such file or folder")
  })
}

// Removing a word

test "a removed word is refused now and the next time, until it's added again" with scenarios {
  scenarios.run(main.main, autostart: false, settings: ["HOME=/home/ann"], () => {
    first = start_game("")
    first.type_text("zebr+\x7f--")
    expect shows(first, "\"zebr\" was removed") and shows(first, "North ▸ z e b r")
    first.type_text(" ")
    expect shows(first, "\"zebr\" isn't in the word list")
    power_loss()
    expect read_file("/home/ann/.local/share/spaces-have-moved/words.txt") == "\n"

    second = start_game("")
    expect_unlisted(second, "zebr")
    second.type_text("+")
    expect shows(second, "North reads zebr")
  })
}

test "a removal leaves the rest of the file, whose words still count" with scenarios {
  contents = "# zorb is mine\r\nZorb blick zorbs\r\nzorb# again\rzorb's ZORB"
  scenarios.run(main.main, autostart: false, files: [("mine.txt", contents)], () => {
    first = start_game()
    first.type_text("zorb--")
    expect shows(first, "\"zorb\" was removed")
    expect read_file("mine.txt") == "# zorb is mine\r\n blick zorbs\r\n# again\rzorb's "
    for game in [first, start_game()] {
      for word in ["blick", "zorbs"] { expect_opens(game, word) }
      expect_unlisted(game, "zorb")
    }
  })
}

test "- goes by the file as it is, and not as it was at the start" with scenarios {
  (changed, left) = each(("zorb\nblick\n", "\nblick\n"), ("blick", "blick"))
  scenarios.run(main.main, autostart: false, files: [("mine.txt", "zorb\n")], () => {
    game = start_game()
    write_file("mine.txt", changed)
    game.type_text("zorb--")
    expect shows(game, "\"zorb\" was removed") and read_file("mine.txt") == left
    expect_unlisted(game, "zorb")
  })
}

test "- keeps the word, and leaves a file alone that has become UTF-16" with scenarios {
  contents = each_utf16_file()
  scenarios.run(main.main, autostart: false, files: [("mine.txt", "zorb\n")], () => {
    game = start_game()
    write_file("mine.txt", contents)
    game.type_text("zorb--")
    expect shows(game, "\"zorb\" couldn't be removed")
    expect screen_of(game).words().list().join(" ").contains("save it as UTF-8")  // It wraps.
    expect read_file_bytes("mine.txt") == contents
    expect_opens(game, "zorb")
  })
}

test "- fails while the file's folder is away, and works once it's back" with scenarios {
  file = each("d/w", "link")
  scenarios.run(main.main, autostart: false, files: [("d/w", "zorb\n")], () => {
    file_details.make_symlink("d/w", "link")
    game = start_game("--words {file}")
    io.rename("d", "away")
    game.type_text("zorb--")
    expect shows(game, "\"zorb\" couldn't be removed") and shows(game, "no such file or folder")
    expect not io.exists("d")
    game.type_text(" ")
    expect shows(game, "North reads zorb")

    io.rename("away", "d")
    game.type_text("zorb--")
    expect shows(game, "\"zorb\" was removed") and read_file("d/w") == "\n"
  })
}

test "a crossing's first word stays, so the options that are printed start it again"
    with scenarios {
  scenarios.run(main.main, autostart: false, files: [("mine.txt", "heartland\n")], () => {
    options = "--from heartland --to land"
    game = start_game("--words mine.txt {options}")
    game.type_text("heartland--")
    expect shows(game, "\"heartland\" stays: it's in this crossing's river.")
    game.type_text("\x11")
    expect game.wait_for_exit(1s) == 0 and shows(game, "To share this crossing: {options}")
    expect shows(start_game("--words mine.txt {options}"), "North reads heartland")
  })
}

// Dealing

test "sittings are dealt different crossings" with scenarios {
  scenarios.run(main.main, autostart: false, () => {
    goal_rows = List.filled_by(3, _ => {
      game = start_game()
      game.type_text("\x10")
      expect shows(game, "Goal")
      "{screen_of(game).lines()[1]}"
    })

    expect Set.of(goal_rows).size > 1
  })
}
