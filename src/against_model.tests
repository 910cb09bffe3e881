// Presses generated keys in the real view and in the model, and compares them after each step.
import io
import system { FakeDisk }
import extra/term_ui as ui
import extra/tui
import ./app { App }
import ./built_in
import ./headless { backspace, ctrl_n, ctrl_p, escape, pasted, right, usual_size }
import ./helpers { banks_of }
import ./hints
import ./model { Banks, Model, file_failed }
import ./picture_model
import ./words { Word }

with Fs, Disk, FileInfo, FileControl = FakeDisk.new()

// Short words of a and b overlap often, so they soon reach finishes, ties and dead ends.
const short_words = words.parse("a b aa ab ba bb aab aba abb baa bab bba abab baab").words

// A few of the built-in words, which make several crossings that can be dealt.
const dealt_words = words.parse("hear heart hearts one stone tone").words

const built_in_words =
  built_in.list().intersection(Set.of(short_words + dealt_words)).map(word => "{word}")

table Key | char: Char {
  a       | 'a'
  b       | 'b'
  capital | 'B'
  space   | ' '
  comma   | ','
  accent  | 'é'
}

// Terminals differ in what they send for these keys.
table Enter       | code: Str {
  carriage_return | "\r"
  line_feed       | "\n"
  keypad          | "\x1bOM"
}

table Backspace | code: Str {
  delete        | backspace
  ctrl_h        | "\x08"
}

table Right   | code: Str {
  normal      | right
  application | "\x1bOC"
}

type Step =
  | press(Key)
  | play_fitting(u8)  // Clears the draft, and plays a listed word that fits.
  | play_on(u8)       // Does that six times, or until no word fits.
  | follow_hints      // In a crossing, plays the nearest word to solving until it's solved.
  | enter(Enter)
  | backspace(Backspace)
  | hold_backspace  // Presses it eight times.
  | escape
  | right(Right)
  | left  // The game has no use for it.
  | tab
  | plus(can_save: Bool)
  | minus(can_save: Bool)
  | ask_about_listed(u8)  // Clears the draft, types a listed word and presses -.
  | remove_listed(u8, can_save: Bool)  // Does that, and presses - again.
  | edit_file  // Writes every listed word to the file, behind the game's back.
  | ctrl_n
  | ctrl_p
  | paste(Pasted)

type Pasted = List<Key> where it.size <= 12

// The real game and the model, which take each step together.
type Pair { app: App, model: Model, session: ui.Session = ui.Session.new(usual_size) }

fn Pair.new(listed: [Word]) -> Pair {
  Pair { app: App.new(Set.of(listed)), model: Model { listed: listed.map(word => "{word}") } }
}

fn Pair.take_step(edit self, step: Step) {
  keys: Text = match step {
    :press(key) => {
      _ = @model.type_char(key.char)
      "{key.char}"
    }
    :play_fitting(choice) => {
      fitting = @model.fitting()
      if fitting.is_empty() { return }
      word = fitting[Int(choice) % fitting.size]
      @model.retype(word)
      _ = @model.type_char(' ')
      "{escape}{word} "
    }
    :play_on(choice) => {
      for turn in 0..6 { @take_step(:play_fitting(choice >> turn)) }
      return
    }
    :follow_hints => return @follow_hints()
    :enter(key) => {
      _ = @model.type_char('\n')
      key.code
    }
    :backspace(key) => {
      @model.erase()
      key.code
    }
    :hold_backspace => {
      for _ in 0..8 { @take_step(:backspace(:delete)) }
      return
    }
    :escape => {
      @model.clear()
      escape
    }
    :right(key) => {
      @model.fill_in()
      key.code
    }
    :left => "\x1b[D"
    :tab => {
      @model.shows_hints = not @model.shows_hints
      "\t"
    }
    :plus(can_save) => {
      Fs.free_bytes = if can_save { 1_000_000 } else { 0 }
      @model.add_word(can_save)
      "+"
    }
    :minus(can_save) => {
      Fs.free_bytes = if can_save { 1_000_000 } else { 0 }
      @model.remove_word(built_in_words, can_save)
      "-"
    }
    :ask_about_listed(choice) => {
      if @model.listed.is_empty() { return }
      word = copy @model.listed[Int(choice) % @model.listed.size]
      @model.clear()
      @model.paste(word)
      _ = @press("{escape}{word}")
      return @take_step(:minus(can_save: true))
    }
    :remove_listed(choice, can_save) => {
      @take_step(:ask_about_listed(choice))
      return @take_step(:minus(can_save))
    }
    :edit_file => {
      Fs.free_bytes = 1_000_000
      @model.saved += @model.listed
      io.save("mine.txt", @model.saved.map(word => "{word}\n").join(""))
      ""
    }
    :ctrl_n => {
      @model.start_again()
      ctrl_n
    }
    :ctrl_p => {
      _ = @press(ctrl_p)
      dealt = @app.board.crossing.map(puzzle => ("{puzzle.first}", "{puzzle.goal}"))
      @model.deal(dealt_words.map(word => "{word}"), dealt)
      ""
    }
    :paste(chosen) => {
      text = chosen.map(key => "{key.char}").join("")
      @model.paste(text)
      pasted(text)
    }
  }

  if keys is not "" | "-" { @model.withdraw_question() }
  @press_and_compare(keys)
}

fn Pair.follow_hints(edit self) {
  goal = copy @model.goal else return
  for _ in 0..(@model.banks().words_to_solve(goal, @model.listed) else 0) {
    nearest = @model.banks().hint_rows(goal, @model.listed).flat_map(((_, row)) => row)[0]
    choice = @model.fitting().find(nearest) else panic("the hint doesn't fit")
    @take_step(:play_fitting(u8(choice)))
  }
}

fn Pair.press_and_compare(edit self, keys: Str) {
  // The screen grows with the letters that the message quotes, so that it begins on one row.
  @session.resize((80 + @model.draft.size + @model.banks().overhang().size, 24))
  frame = @press(keys)
  expect_same_state(@app, @model)
  expect_on_screen(frame, @model)
}

fn Pair.press(edit self, keys: Str) -> tui.Frame { headless.render(edit @session, edit @app, keys) }

fn expect_same_state(app: App, model: Model) {
  expect banks_of(app.board.river) == model.banks()
  expect app.board.draft == model.draft
  expect app.best.map(banks_of) == model.best()
  expect app.listed.keys().map(word => "{word}") == model.listed
  expect (app.hints is not none) == model.shows_hints
  if app.hints is some(shown) {
    expect shown.value == hints.find(app.board.river, app.listed, app.board.crossing?.goal)
  }

  file = io.read_text("mine.txt") catch io.Error { reason: :missing, .. } { "" }
  expect file == model.saved.map(word => "{word}\n").join("")
}

const goal_row = 1
const below_picture = 10

fn expect_on_screen(frame: tui.Frame, model: Model) {
  rows = frame.text().lines()
  banks = model.banks()
  best = if model.best() is some(longest) { " · best {longest.length()}" } else { "" }
  expect rows[0].ends_with(" {banks.length().with_noun("letter", "letters")}{best}")
  says_how_to_solve = model.goal is not none and model.word_count() == 0
  expect rows[below_picture].starts_with(" To solve it") == says_how_to_solve
  var message_row = below_picture + if says_how_to_solve { 1 } else { 0 }
  if model.undealt is some(reason) {
    expect rows[message_row].contains(reason)
    message_row += 1
  }

  if model.removal is some(news) and news != file_failed {
    expect rows[message_row].starts_with(" \"{model.draft}\" {news}")
    message_row += 1
  }

  expect rows[message_row].trim().first_bytes(model.message().size) == model.message()
  picture_model.expect_on_screen(frame, banks, model.draft)
  expect_crossing(rows, model)

  // These lists needn't have a built-in word, so - can empty one. A dead end is told in that case.
  var erased = copy model
  erased.erase()
  expect rows[message_row].contains("Backspace brings the last one back")
    == (erased.moves.size > model.moves.size and not model.listed.is_empty())
}

fn expect_crossing(rows: [Str], model: Model) {
  expect rows.any(row => row.contains("Solved"))
    == (model.goal is some(wanted) and model.banks().is_solved(wanted))
  goal = model.goal else {
    expect rows[goal_row].is_blank()
    return
  }

  par = model.par() else panic("the crossing can't be solved")
  expect rows[goal_row].words().list().join(" ")
    == "Goal \"{goal}\" {model.word_count().with_noun("word", "words")} · par {par}"

  if not model.shows_hints or model.fitting().is_empty() { return }
  for (title, hinted) in model.banks().hint_rows(goal, model.listed) {
    matching = hinted.filter(word => word.starts_with(model.draft)).join(" ")
    expect rows.has(" {title.pad_end(12)}{if matching.is_empty() { "-" } else { matching }}")
  }
}

fn some_short_words(is_listed: [Bool]) -> List<Word> {
  var listed = List<Word>()
  for index, word in short_words {
    if is_listed[index] { listed.push(word) }
  }

  listed
}

test "a sitting matches the model" (is_listed: [Bool; 14], steps: [Step; 30]) {
  var pair = Pair.new(some_short_words(is_listed))
  for step in steps { pair.take_step(step) }
}

test "a sitting that starts in a crossing matches the model" (
  is_listed: [Bool; 14],
  choice: u8,
  steps: [Step; 30],
) {
  listed = some_short_words(is_listed) + dealt_words
  var pair = Pair.new(listed)
  ends = listed.flat_map(first => listed.map(goal => (first, goal)))
  for offset in 0..ends.size {
    (first, goal) = ends[(choice + offset) % ends.size]
    pair.app.start_crossing(first, goal) catch :no_solution(_, _) { continue }
    pair.model.begin(first, goal)
    for step in steps { pair.take_step(step) }
    return
  }
}
