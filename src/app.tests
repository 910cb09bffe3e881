// Plays sittings: the best river, starting again, crossings and deals.
import system { FakeDisk }
import ./headless { Game, backspace, ctrl_n, ctrl_p, smallest_size }

with Fs, Disk, FileInfo, FileControl = FakeDisk.new()

test "the best is the longest finished river, and outlasts a new start" {
  game = Game.new()
  expect game.after("no not table ").app.best is none
  expect game.after("a at ton on {ctrl_n}").shows("0 letters · best 4")
  expect game.after("a at ton on {ctrl_n}no not table able ").shows("best 7")
  expect game.after("no not table able {ctrl_n}a at ton on ").shows("4 letters · best 7")
}

// Starting again

const offer_to_bring_back = "Backspace brings the last one back"

test "Backspace brings back a river and its letters, even after Ctrl-N twice" {
  emptied = Game.new(built_in.list()).after("he heart artist is to{ctrl_n}{ctrl_n}")
  expect emptied.app.board.river == River.new() and emptied.app.board.draft == ""
  expect emptied.shows(offer_to_bring_back)

  restored = emptied.after(backspace)
  restored.expect_all(["North reads he artist\n", "South reads heart is\n"])
  expect restored.app.board.draft == "to"
  expect restored.after("ne one ").shows("end together: 11 letters")
}

test "a finished river comes back after typing, but not after a word is played" {
  keys = "no not table able {ctrl_n}x{backspace}{backspace}"
  Game.new().after(keys).expect_all(["end together: 7 letters", "best 7"])

  game = Game.new(built_in.list()).after("{keys}{ctrl_n}he {backspace.repeat(4)}")
  expect game.app.board.river == River.new() and game.app.board.draft == ""
  expect game.shows("best 7") and not game.shows(offer_to_bring_back)
}

test "a refused word or a failed save doesn't forget the dropped river, but an added word does" {
  emptied = Game.new().after("no not {ctrl_n}")
  expect emptied.after("x {backspace}{backspace}").app.board.river.south == ["not"]
  expect emptied.after("x+{backspace.repeat(3)}").app.board.river == River.new()
  Fs.free_bytes = 0
  expect emptied.after("x+{backspace}{backspace}").app.board.river.south == ["not"]
}

// Crossings

fn heart_to_tone() -> Game { Game.new(built_in.list()).in_crossing("heart", "tone") }

test "a crossing is solved at par with the goal on either bank" {
  (moves, letters) = each(("hear tone one ", 8), ("hearts stone tone ", 10))
  heart_to_tone().after(moves).expect_all([
    "Solved in 3 words, which is par! The banks end together: {letters} letters",
    "best {letters}",
  ])
}

test "the first word can be the goal" {
  game = Game.new(built_in.list()).in_crossing("notable", "notable")
  expect game.after("no table ").shows("Solved in 2 words, which is par")
}

test "a solution that's over par can be taken back, and still counts toward the best" {
  solved = heart_to_tone().after("he artist is tone one ")
  expect solved.shows("Solved in 5 words, which is 2 over par")

  undone = solved.after(backspace)
  expect undone.app.board.draft == "one" and not undone.shows("Solved")
  undone.expect_all([" 4 words · par 3", "best 11"])
}

test "a finish misses the goal unless a bank ends in it" {
  (moves, letters) = each(("he art ", 5), ("hear tone on eat at ", 10))
  missed = heart_to_tone().after(moves)
  missed.expect_all(["{letters} letters, but that missed the goal", "best {letters}"])
  expect not missed.shows("Solved")
}

test "a goal that's out of reach isn't a dead end" {
  expect heart_to_tone().after("he a ").shows("Dead end")
  heart_to_tone().after("he articles \t").expect_all([
    "North is behind by \"icles\"",
    "Solves      -\n Shortest    -\n Longer      -\n No way      i\n",
  ])
}

test "Ctrl-N leaves a crossing for an ordinary river, and Backspace brings it back" {
  emptied = heart_to_tone().after("hear to{ctrl_n}{ctrl_n}")
  expect emptied.app.board.river == River.new()
  expect not emptied.shows("Goal") and not emptied.shows("· par")

  restored = emptied.after(backspace)
  expect restored.app.board.draft == "to"
  restored.expect_all(["Goal \"tone\"", " 1 word · par 3"])
  expect restored.after("{ctrl_n}no not table able ").shows("7 letters, read two ways")
}

test "a crossing comes back even if no word was played in it" {
  start = heart_to_tone().after("")
  expect start.after(ctrl_n + backspace.repeat(2)).screen == start.screen
}

// Deals

test "Ctrl-P in an unfinished river only says to press Ctrl-N first" {
  before = heart_to_tone().after("hear to")
  advised = before.after(ctrl_p)
  expect advised.app.board.crossing == before.app.board.crossing
    and advised.app.board.river == before.app.board.river
  expect advised.app.board.draft == "to" and advised.shows("press Ctrl-N first")
  for keys in ["notable no tab ", "{"z".repeat(90)}+"] {
    Game.new().after(keys + ctrl_p).expect_all(["press Ctrl-N first", "Dead end"])
  }
}

test "a deal clears what's typed, and forgets the dropped river" {
  app = Game.new(built_in.list()).after("he heart {ctrl_n}ab{ctrl_p}{backspace}").app
  puzzle = app.board.crossing else panic("nothing was dealt")
  expect app.board.river == River.opened_with(puzzle.first) and app.board.draft == ""
  expect app.dropped is none
}

fn first_hint(game: Game, title: Str) -> Text? {
  row = try game.screen.lines().first_where(line => line.starts_with(" {title}  "))
  word = try row.words().get(1)
  if word == "-" { none } else { word }
}

test "fifty deals are fair, and the hints solve each at par" {
  set_time_limit(120s)
  listed = built_in.list()
  var game = Game.new(listed).sized(smallest_size).after("\t")
  for _ in 0..50 {
    last = copy game.app.board.crossing
    game = game.after(ctrl_p)
    puzzle = copy game.app.board.crossing else panic("nothing was dealt")
    expect last != puzzle and puzzle.first != puzzle.goal and 3 <= puzzle.par <= 6
    expect [puzzle.first, puzzle.goal].all(word => listed.has(word) and 4 <= word.size <= 8)

    for _ in 0..puzzle.par {
      word = first_hint(game, "Solves") else first_hint(game, "Shortest") else panic("no hint")
      game = game.after("{word} ")
    }

    expect game.shows("Solved in {puzzle.par} words, which is par")
  }
}
