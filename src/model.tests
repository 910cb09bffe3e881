// A slow, plain model of a sitting, written from SPEC.md and NOTES.md. It uses none of the game's
// code, and works everything out again from the words that have been played.
import random
import ./words { Word }

pub data Banks { north: List<Text> = [], south: List<Text> = [] }

pub fn Banks.is_norths_turn(self) -> Bool { @north.join("").size <= @south.join("").size }

pub fn Banks.length(self) -> Int { min(@north.join("").size, @south.join("").size) }

pub fn Banks.overhang(self) -> Text {
  ahead = if @is_norths_turn() { @south.join("") } else { @north.join("") }
  ahead[@length()..]
}

pub fn Banks.is_finished(self) -> Bool { @length() > 0 and @overhang().is_empty() }

pub fn Banks.and_then(take self, word: Str) -> Banks {
  if @is_norths_turn() { @north.push(word) } else { @south.push(word) }
  self
}

pub fn Banks.fits(self, word: Str) -> Bool {
  next = @and_then(word)
  (north, south) = (next.north.join(""), next.south.join(""))
  south_breaks = breaks(next.south)
  (north.starts_with(south) or south.starts_with(north))
    and breaks(next.north).all(at => not south_breaks.has(at) or at == north.size == south.size)
    and next.north != next.south
}

pub fn Banks.is_solved(self, goal: Str) -> Bool {
  @is_finished() and (@north.last() == goal or @south.last() == goal)
}

// The fewest words that would solve it. It tries every word on real banks, and only skips those
// that end just as some earlier ones did, with the same last words, overhang and turn.
pub fn Banks.words_to_solve(self, goal: Str, listed: [Text]) -> Int? {
  var reached: List<Banks> = [self], seen = Set<(Text, Bool)>(), count = 0
  while not reached.is_empty() {
    if reached.any(banks => banks.is_solved(goal)) { return count }
    for banks in replace(edit reached, []) {
      for word in listed.filter(entry => banks.fits(entry)) {
        next = banks.and_then(word)
        ending = "{next.north.last_items(1)} {next.south.last_items(1)} {next.overhang()}"
        if seen.add((ending, next.is_norths_turn())) { reached.push(next) }
      }
    }

    count += 1
  }

  none
}

// A crossing's four rows of hints, each with its title.
pub fn Banks.hint_rows(self, goal: Str, listed: [Text]) -> List<(Text, List<Text>)> {
  never_solved = Int.max_value()
  ranked = listed
    .filter(word => @fits(word))
    .map(word => (@and_then(word).words_to_solve(goal, listed) else never_solved, word.size, word))
  shortest = @words_to_solve(goal, listed)
  var rows = Map<Text, List<Text>>()
  for title in ["Solves", "Shortest", "Longer", "No way"] { rows[title] = [] }
  for (left, _, word) in ranked.sorted() {
    var title = "Longer"
    if left == never_solved { title = "No way" } else if left + 1 == shortest { title = "Shortest" }
    if left == 0 { title = "Solves" }
    rows[title].push(word)
  }

  rows.into_list()
}

// How many letters come before the end of each word.
pub fn breaks(bank: [Text]) -> List<Int> {
  List.filled_by(bank.size, index => bank[..index + 1].sum(word => word.size))
}

pub data Model {
  listed: List<Text>,
  moves: List<Text> = [],
  draft: Text = "",
  // If there's a goal, the first move was given.
  goal: Text? = none,
  // The moves, the draft and the goal that Ctrl-N dropped.
  dropped: (List<Text>, Text, Text?)? = none,
  is_refused: Bool = false,
  is_unsaved: Bool = false,
  // Part of what Ctrl-P said, if it dealt nothing.
  undealt: Text? = none,
  // How what - said goes on after the word.
  removal: Text? = none,
  shows_hints: Bool = false,
  // Every river that has been finished, and every line of the word file, in order.
  finishes: List<Banks> = [],
  saved: List<Text> = [],
}

pub fn Model.banks(self) -> Banks {
  var banks = Banks {}
  for word in @moves { banks = banks.and_then(word) }
  banks
}

pub fn Model.fitting(self) -> List<Text> {
  banks = @banks()
  @listed.filter(word => banks.fits(word))
}

pub fn Model.best(self) -> Banks? {
  @finishes.first_where(best => @finishes.all(other => other.length() <= best.length()))
}

pub fn Model.word_count(self) -> Int {
  if @goal is none { @moves.size } else { @moves.size - 1 }
}

pub fn Model.par(self) -> Int? {
  Banks { north: @moves.first_items(1) }.words_to_solve(try @goal, @listed)
}

pub fn Model.begin(edit self, first: Str, goal: Str) {
  (@moves, @goal, @dropped) = ([first], goal, none)
  @retype("")
}

// The draft or the river has changed, so every message goes.
pub fn Model.retype(edit self, take draft: Text) {
  (@draft, @is_refused, @is_unsaved, @undealt, @removal) = (draft, false, false, none, none)
}

// Returns false if it played a word that was refused.
pub fn Model.type_char(edit self, char: Char) -> Bool {
  if char is 'a'..='z' | 'A'..='Z' and not @banks().is_finished() {
    @retype("{@draft}{char}".lower_ascii())
  }

  if char is not ' ' | '\t' | '\n' or @draft.is_empty() { return true }
  (@is_refused, @is_unsaved, @removal) = (not @fitting().has(@draft), false, none)
  if @is_refused { return false }

  @moves.push(@draft)
  @dropped = none
  @retype("")
  if @banks().is_finished() { @finishes.push(@banks()) }
  true
}

pub fn Model.paste(edit self, text: Str) {
  for char in text.chars {
    if not @type_char(char) { return }
  }
}

pub fn Model.erase(edit self) {
  if not @draft.is_empty() {
    @retype(@draft.first_bytes(@draft.size - 1))
  } else if @word_count() > 0 and @moves.pop() is some(word) {
    @retype(word)
  } else if @dropped.take() is some((moves, draft, goal)) {
    (@moves, @goal) = (moves, goal)
    @retype(draft)
  }
}

pub fn Model.fill_in(edit self) {
  overhang = @banks().overhang()
  if overhang.starts_with(@draft) and overhang != @draft { @retype(overhang) }
}

pub fn Model.clear(edit self) {
  if not @draft.is_empty() { @retype("") }
}

pub fn Model.add_word(edit self, can_save: Bool) {
  if @draft.is_empty() or @listed.has(@draft) or not @banks().fits(@draft) { return }
  (@is_unsaved, @undealt, @removal) = (not can_save, none, none)
  if can_save {
    @listed.push(@draft)
    @saved.push(@draft)
    _ = @type_char(' ')
  }
}

pub const file_failed = "couldn't be removed"
const question = "is one of your words. To remove it, press - again."

pub fn Model.withdraw_question(edit self) {
  if @removal == question { @removal = none }
}

pub fn Model.remove_word(edit self, built_in: [Text], can_save: Bool) {
  if @draft.is_empty() { return }
  (@is_unsaved, @undealt) = (false, none)
  left = @listed.filter(word => word != @draft)
  if not @listed.has(@draft) {
    @removal = "isn't listed"
  } else if built_in.has(@draft) {
    @removal = "is built in"
  } else if @goal is not none and @moves.has(@draft) {
    @removal = "stays: it's in this crossing's river"
  } else if @dropped is some((played, _, some(_))) and played.has(@draft) {
    @removal = "stays: it's in the crossing that you left"
  } else if is_unsolvable(@moves, @goal, left) {
    @removal = "stays: this crossing"
  } else if @dropped is some((moves, _, goal)) and is_unsolvable(moves, goal, left) {
    @removal = "stays: the crossing that you left"
  } else if @removal != question {
    @removal = question
  } else if @saved.has(@draft) and not can_save {
    @removal = file_failed
  } else {
    @saved = @saved.map(line => if line == @draft { "" } else { line })
    (@listed, @removal) = (left, "was removed")
  }
}

fn is_unsolvable(moves: [Text], goal: Text?, listed: [Text]) -> Bool {
  goal is some(wanted) and Banks { north: moves[..1] }.words_to_solve(wanted, listed) is none
}

pub fn Model.start_again(edit self) {
  if @moves.is_empty() { return @clear() }
  @dropped = (@moves, @draft, @goal)
  (@moves, @goal) = ([], none)
  @retype("")
}

// The model can't know which crossing is dealt, so it's told the game's, and checks that it's fair.
pub fn Model.deal(edit self, built_in: [Text], dealt: (Text, Text)?) {
  if @word_count() > 0 and not @banks().is_finished() {
    (@undealt, @is_unsaved, @removal) = ("press Ctrl-N first", false, none)
    return
  }

  ends = built_in.filter(word => @listed.has(word) and 4 <= word.size <= 8)
  var fair = List<(Text, Text)>()
  for first in ends {
    for goal in ends {
      par = Banks { north: [first] }.words_to_solve(goal, @listed) else continue
      is_shown = @moves.first() == first and @goal == goal
      if first != goal and 3 <= par <= 6 and not is_shown { fair.push((first, goal)) }
    }
  }

  if fair.is_empty() {
    (@undealt, @is_unsaved, @removal) = ("no other crossing", false, none)
    return
  }

  pair = dealt else panic("nothing was dealt")
  expect fair.has(pair)
  @begin(pair.0, pair.1)
}

// How the message under the river has to begin.
pub fn Model.message(self) -> Text {
  banks = @banks()
  overhang = banks.overhang()
  common = min(@draft.size, overhang.size)
  if @is_unsaved { return "\"{@draft}\" couldn't be saved" }
  if @removal == file_failed { return "\"{@draft}\" {file_failed}" }
  if @draft[..common] != overhang[..common] { return "\"{@draft}\" doesn't match" }
  if @is_refused and banks.fits(@draft) { return "\"{@draft}\" isn't in the word list" }
  if @is_refused { return "Both banks would read \"{@draft}\"" }
  if banks.is_finished() { return @finish_message() }
  if @fitting().is_empty() {
    return "Dead end: no listed word carries on from \"{overhang}\""
  }

  if @moves.is_empty() { return "North begins" }
  "{if banks.is_norths_turn() { "North" } else { "South" }} is behind by \"{overhang}\""
}

fn Model.finish_message(self) -> Text {
  together = "The banks end together: {@banks().length()} letters"
  (some(goal), some(par)) = (@goal, @par()) else return "{together}, read two ways"
  if not @banks().is_solved(goal) { return "{together}, but that missed the goal" }
  solved = "Solved in {@word_count()} words, which is"
  expect @word_count() >= par
  if @word_count() == par { "{solved} par!" } else { "{solved} {@word_count() - par} over par!" }
}

// Plays words of these sizes from a river of letters that doesn't repeat itself, so a row that has
// slipped can't pass for one in its place. Only the last word may end level with the other bank.
pub fn moves_of(sizes: [Int], finishes: Bool) -> List<Text> {
  var moves = List<Text>(), letters = "", rng = random.new(sizes.size), behind = 0, ahead = 0
  for size in sizes {
    end = if behind + size == ahead { ahead + 1 } else { behind + size }
    while letters.size < end { letters.push('a' + u8(rng.below(26))) }
    moves.push(letters[behind..end])
    (behind, ahead) = (min(end, ahead), max(end, ahead))
  }

  if finishes and moves.size >= 2 { moves.push(letters[behind..ahead]) }
  moves
}

// Words of a and b, with up to four letters, overlap often.
pub fn small_word(code: u8) -> Word {
  (Int(code) % 30 + 2).to_radix(2, 0)[1..].replace("0", "a").replace("1", "b")
}
