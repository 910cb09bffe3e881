// Presses generated keys in the real view and in the model, and compares them after each step.
import io
import system { FakeDisk }
import extra/term_ui as ui
import extra/tui
import ./app { App }
import ./built_in
import ./hints
import ./model { Banks, Model, file_failed }
import ./picture_model
import ./river { River }
import ./view
import ./words { Word }

with Fs, Disk, FileInfo, FileControl = FakeDisk.new()

// Short words of a and b overlap often, so they soon reach finishes, ties and dead ends.
const short_words = words.parse("a b aa ab ba bb aab aba abb baa bab bba abab baab").words

// A few of the built-in words, which make several crossings that can be dealt.
const dealt_words = words.parse("hear heart hearts one stone tone").words

const built_in_words =
  built_in.list().intersection(Set.of(short_words + dealt_words)).map(word => "{word}")

table Key | char: Char {
  a       | 'a'
  b       | 'b'
  capital | 'B'
  space   | ' '
  comma   | ','
  accent  | 'é'
}

// Terminals differ in what they send for these keys.
table Enter       | code: Str {
  carriage_return | "\r"
  line_feed       | "\n"
  keypad          | "\x1bOM"
}

table Backspace | code: Str {
  delete        | "\x7f"
  ctrl_h        | "\x08"
}

table Right   | code: Str {
  normal      | "\x1b[C"
  application | "\x1bOC"
}

type Step =
  | press(Key)
  | play_fitting(u8)  // Clears the draft, and plays a listed word that fits.
  | play_on(u8)       // Does that six times, or until no word fits.
  | follow_hints      // In a crossing, plays the nearest word to solving until it's solved.
  | enter(Enter)
  | backspace(Backspace)
  | hold_backspace  // Presses it eight times.
  | escape
  | right(Right)
  | left  // The game has no use for it.
  | tab
  | plus(can_save: Bool)
  | minus(can_save: Bool)
  | ask_about_listed(u8)  // Clears the draft, types a listed word and presses -.
  | remove_listed(u8, can_save: Bool)  // Does that, and presses - again.
  | edit_file  // Writes every listed word to the file, behind the game's back.
  | ctrl_n
  | ctrl_p
  | paste(Pasted)

type Pasted = List<Key> where it.size <= 12

type Game { app: App, model: Model, session: ui.Session = ui.Session.new((80, 24)) }

fn Game.new(listed: [Word]) -> Game {
  Game { app: App.new(Set.of(listed)), model: Model { listed: listed.map(word => "{word}") } }
}

fn Game.take_step(edit self, step: Step) {
  keys: Text = match step {
    :press(key) => {
      _ = @model.type_char(key.char)
      "{key.char}"
    }
    :play_fitting(choice) => {
      fitting = @model.fitting()
      if fitting.is_empty() { return }
      word = fitting[Int(choice) % fitting.size]
      @model.retype(word)
      _ = @model.type_char(' ')
      "\x1b{word} "
    }
    :play_on(choice) => {
      for turn in 0..6 { @take_step(:play_fitting(choice >> turn)) }
      return
    }
    :follow_hints => return @follow_hints()
    :enter(key) => {
      _ = @model.type_char('\n')
      key.code
    }
    :backspace(key) => {
      @model.erase()
      key.code
    }
    :hold_backspace => {
      for _ in 0..8 { @take_step(:backspace(:delete)) }
      return
    }
    :escape => {
      @model.clear()
      "\x1b"
    }
    :right(key) => {
      @model.fill_in()
      key.code
    }
    :left => "\x1b[D"
    :tab => {
      @model.shows_hints = not @model.shows_hints
      "\t"
    }
    :plus(can_save) => {
      Fs.free_bytes = if can_save { 1_000_000 } else { 0 }
      @model.add_word(can_save)
      "+"
    }
    :minus(can_save) => {
      Fs.free_bytes = if can_save { 1_000_000 } else { 0 }
      @model.remove_word(built_in_words, can_save)
      "-"
    }
    :ask_about_listed(choice) => {
      if @model.listed.is_empty() { return }
      word = copy @model.listed[Int(choice) % @model.listed.size]
      @model.clear()
      @model.paste(word)
      _ = @press("\x1b{word}")
      return @take_step(:minus(can_save: true))
    }
    :remove_listed(choice, can_save) => {
      @take_step(:ask_about_listed(choice))
      return @take_step(:minus(can_save))
    }
    :edit_file => {
      Fs.free_bytes = 1_000_000
      @model.saved += @model.listed
      io.save("mine.txt", @model.saved.map(word => "{word}\n").join(""))
      ""
    }
    :ctrl_n => {
      @model.start_again()
      "\x0e"
    }
    :ctrl_p => {
      _ = @press("\x10")
      dealt = @app.crossing.map(puzzle => ("{puzzle.first}", "{puzzle.goal}"))
      @model.deal(dealt_words.map(word => "{word}"), dealt)
      ""
    }
    :paste(pasted) => {
      text = pasted.map(key => "{key.char}").join("")
      @model.paste(text)
      "\x1b[200~{text}\x1b[201~"
    }
  }

  if keys is not "" | "-" { @model.withdraw_question() }
  @press_and_compare(keys)
}

fn Game.follow_hints(edit self) {
  goal = copy @model.goal else return
  for _ in 0..(@model.banks().words_to_solve(goal, @model.listed) else 0) {
    nearest = @model.banks().hint_rows(goal, @model.listed).flat_map(((_, row)) => row)[0]
    choice = @model.fitting().find(nearest) else panic("the hint doesn't fit")
    @take_step(:play_fitting(u8(choice)))
  }
}

fn Game.press_and_compare(edit self, keys: Str) {
  // The screen grows with the letters that the message quotes, so that it begins on one row.
  @session.resize((80 + @model.draft.size + @model.banks().overhang().size, 24))
  frame = @press(keys)
  expect_same_state(@app, @model)
  expect_on_screen(frame, @model)
}

fn Game.press(edit self, keys: Str) -> tui.Frame {
  @session.send_keys(keys, uses_alt: false)
  @session.render((edit provider) => with ui.View = edit provider {
    view.show(edit @app, :named("mine.txt"))
  })
}

fn banks_of(river: River) -> Banks {
  Banks { north: river.north.map(word => "{word}"), south: river.south.map(word => "{word}") }
}

fn expect_same_state(app: App, model: Model) {
  expect banks_of(app.river) == model.banks()
  expect app.draft == model.draft
  expect app.best.map(banks_of) == model.best()
  expect app.listed.keys().map(word => "{word}") == model.listed
  expect (app.hints is not none) == model.shows_hints
  if app.hints is some(shown) {
    expect shown.value == hints.find(app.river, app.listed, app.crossing?.goal)
  }

  file = io.read_text("mine.txt") catch io.Error { reason: :missing, .. } { "" }
  expect file == model.saved.map(word => "{word}\n").join("")
}

const goal_row = 1
const picture_row = 2
const below_picture = 10

fn expect_on_screen(frame: tui.Frame, model: Model) {
  rows = frame.text().lines()
  banks = model.banks()
  best = if model.best() is some(longest) { " · best {longest.length()}" } else { "" }
  expect rows[0].ends_with(" {banks.length().with_noun("letter", "letters")}{best}")
  says_how_to_solve = model.goal is not none and model.word_count() == 0
  expect rows[below_picture].starts_with(" To solve it") == says_how_to_solve
  var message_row = below_picture + if says_how_to_solve { 1 } else { 0 }
  if model.undealt is some(reason) {
    expect rows[message_row].contains(reason)
    message_row += 1
  }

  if model.removal is some(news) and news != file_failed {
    expect rows[message_row].starts_with(" \"{model.draft}\" {news}")
    message_row += 1
  }

  expect rows[message_row].trim().first_bytes(model.message().size) == model.message()
  expect_picture(frame, model)
  expect_crossing(rows, model)

  // These lists needn't have a built-in word, so - can empty one. A dead end is told in that case.
  var erased = copy model
  erased.erase()
  expect rows[message_row].contains("Backspace brings the last one back")
    == (erased.moves.size > model.moves.size and not model.listed.is_empty())
}

fn expect_crossing(rows: [Str], model: Model) {
  expect rows.any(row => row.contains("Solved"))
    == (model.goal is some(wanted) and model.banks().is_solved(wanted))
  goal = model.goal else {
    expect rows[goal_row].is_blank()
    return
  }

  par = model.par() else panic("the crossing can't be solved")
  expect rows[goal_row].words().list().join(" ")
    == "Goal \"{goal}\" {model.word_count().with_noun("word", "words")} · par {par}"

  if not model.shows_hints or model.fitting().is_empty() { return }
  for (title, hinted) in model.banks().hint_rows(goal, model.listed) {
    matching = hinted.filter(word => word.starts_with(model.draft)).join(" ")
    expect rows.has(" {title.pad_end(12)}{if matching.is_empty() { "-" } else { matching }}")
  }
}

// The view has a margin of one column on each side.
fn expect_picture(frame: tui.Frame, model: Model) {
  rows = frame.text().lines()
  picture = rows[picture_row..picture_row + 7].map(row => row.trim_prefix(" "))
  cursor = frame.cursor.map(((column, row)) => (column - 1, row - picture_row))
  picture_model.expect_shown(picture, cursor, frame.columns - 2, model.banks(), model.draft)
}

fn some_short_words(is_listed: [Bool]) -> List<Word> {
  var listed = List<Word>()
  for index, word in short_words {
    if is_listed[index] { listed.push(word) }
  }

  listed
}

test "a sitting matches the model" (is_listed: [Bool; 14], steps: [Step; 30]) {
  var game = Game.new(some_short_words(is_listed))
  for step in steps { game.take_step(step) }
}

test "a sitting that starts in a crossing matches the model" (
  is_listed: [Bool; 14],
  choice: u8,
  steps: [Step; 30],
) {
  listed = some_short_words(is_listed) + dealt_words
  var game = Game.new(listed)
  pairs = listed.flat_map(first => listed.map(goal => (first, goal)))
  for offset in 0..pairs.size {
    (first, goal) = pairs[(choice + offset) % pairs.size]
    game.app.start_crossing(first, goal) catch :no_solution(_, _) { continue }
    game.model.begin(first, goal)
    for step in steps { game.take_step(step) }
    return
  }
}

const reading_row = 13
const title_width = 13  // with the margin

fn help_row(rows: [Str]) -> Int {
  rows.find_where(row => row.starts_with(" enter play")) else panic("there's no key help")
}

fn words_after_title(row: Str) -> List<Text> {
  row.replace("…", ".").pad_end(title_width)[title_width..].words().map(word => "{word}")
}

// Each bank's reading is whole, or is marked as cut and has its last words.
fn expect_readings(rows: [Str], banks: Banks) {
  south_row = rows.find_where(row => row.starts_with(" South")) else panic("South has no reading")
  for (title, bank, shown) in [
    ("North", banks.north, rows[..south_row]),
    ("South", banks.south, rows[south_row..]),
  ] {
    seen = shown.flat_map(words_after_title)
    if shown[0].starts_with(" {title} reads") {
      expect seen == bank
    } else {
      expect shown[0].starts_with(" {title}     … ")
      expect 0 < seen.size < bank.size and seen == bank.last_items(seen.size)
    }
  }
}

type WordSize = Int where 1 <= it <= 14
type Columns = Int where 45 <= it <= 100  // Each word fits on a row of its reading.

test "the picture and the readings follow a long river, as it's played and taken back" (
  sizes: [WordSize; 90],
  columns: Columns,
) {
  moves = model.moves_of(sizes.map(size => Int(size)), finishes: true)
  var game = Game.new(words.parse(moves.join(" ")).words)
  game.session.resize((columns, 24))
  for batch in moves.chunks(13) {
    keys = batch.join(" ") + " "
    game.model.paste(keys)
    frame = game.press("\x1b[200~{keys}\x1b[201~")
    expect_picture(frame, game.model)
    rows = frame.text().lines()
    expect_readings(rows[reading_row..help_row(rows)], game.model.banks())

    game.model.erase()
    expect_picture(game.press("\x7f"), game.model)
    _ = game.model.type_char(' ')
    expect game.press(" ").text() == frame.text()
  }
}

type FullColumns = Int where 80 <= it <= 140
type MoveCount = Int where 0 <= it <= 60

fn Game.filled_rows(edit self, size: (Int, Int)) -> List<Text> {
  @session.resize(size)
  @press("").text().lines().filter(row => not row.is_blank()).map(row => "{row}")
}

// Only a reading may be shorter than it is on a screen with rows to spare.
test "from 80 by 20 up, the screen has all of its parts" (
  sizes: [WordSize; 60],
  count: MoveCount,
  columns: FullColumns,
  shows_hints: Bool,
  has_long_message: Bool,
  presses_minus: Bool,
  is_crossing: Bool,
) {
  moves = model.moves_of(sizes.map(size => Int(size)), finishes: true)
  var game = Game.new(words.parse(moves.join(" ")).words)
  if is_crossing { game.app.start_crossing(moves[0], moves[moves.size - 1]) }
  mine = moves[game.app.river.north.size..][..count]
  _ = game.press("\x1b[200~{mine.join(" ")} \x1b[201~")
  if has_long_message { _ = game.press("\x1b[200~{"z".repeat(50)} \x1b[201~") }
  if presses_minus { _ = game.press("-") }
  if shows_hints { _ = game.press("\t") }

  roomy = game.filled_rows((columns, 50))
  start = roomy.find_where(row => row.starts_with(" North reads"))
  hints_height = if shows_hints and not game.app.river.is_finished() { 4 } else { 0 }
  below = hints_height + roomy.size - help_row(roomy.map(row => row[..]))
  for height in 20..=26 {
    rows = game.filled_rows((columns, height))
    if start is some(above) {
      expect rows.first_items(above) == roomy[..above]
      expect rows.last_items(below) == roomy.last_items(below)
      expect rows.size >= above + 2 + below
      expect_readings(rows[above..rows.size - below].map(row => row[..]), banks_of(game.app.river))
    } else {
      expect rows == roomy
    }
  }
}
