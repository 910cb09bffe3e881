// One sitting at the game, and what the player can do in it. It knows nothing about the screen.
import io
import random
import ./board { Board, Finish }
import ./built_in
import ./crossing { Crossing }
import ./deal
import ./hints { Hint }
import ./river { Refusal, River }
import ./rules
import ./sitting { Sitting }
import ./words { Word, WordList }

pub type Warning =
  | skipped(line_count: Int, first_line: Int)  // Some entries weren't words.
  | unsaved(io.Error)  // The draft couldn't be saved.
  | undealt(Undealt)  // The player asked for a crossing, and didn't get one.
  | removal(Removal)  // What came of asking to remove the draft from the list.

pub type Undealt = mid_river | none_left

pub type Removal = asked | removed | kept(WhyKept) | unsaved(io.Error)

pub type WhyKept =
  | built_in
  | unlisted
  | in_crossing(is_dropped: Bool)
  | crossing_needs_it(is_dropped: Bool)

pub type App {
  // The interface copies an App for each event, so the list is shared.
  pub readonly listed: Frozen<WordList>,
  pub readonly board: Board = Board.new(),
  // What the player had before starting again, until a word is played in the new river.
  pub readonly dropped: Board? = none,
  // Why the draft was refused, until it's changed.
  pub readonly refusal: Refusal? = none,
  // News of the player's own words, or a problem with a deal.
  pub readonly warning: Warning? = none,
  // The longest river that has been finished.
  pub readonly best: River? = none,
  pub readonly shows_hints: Bool = false,
  // The hints for the river as it stands. There are none while they're hidden, or between a change
  // to the river and `refresh_hints`.
  pub readonly hints: Frozen<List<Hint>>? = none,
}
  // The list: only `+` and `-` change it.
  claim every method except [add_and_play, remove] { identical(@listed, old @listed) }

  // Crossings: each keeps up with the list, even while it's dropped. Its words only change when
  // the whole board is replaced, and only then does an ordinary river become one.
  claim every board in @boards() { board.is_true_to(@listed) }
  claim every method except [start_again, start_crossing, deal, begin, erase] {
    @board.crossing?.first == (old @board.crossing)?.first
      and @board.crossing?.goal == (old @board.crossing)?.goal
  }

  // The dropped board: bringing it back can't lose a word, and it's kept for just as long as the
  // new river has none. `remove` only changes its par.
  claim if @dropped is some(last) {
    @board.river.north.is_empty() and not last.river.north.is_empty()
  }
  claim every method except [start_again, remove] {
    @dropped == if @board.river.north.is_empty() { old @dropped } else { none }
  }

  // The best river: it keeps up with each finish, and only gives way to a longer one.
  claim if @best is some(longest) { longest.is_finished() }
  claim every board in @boards() {
    if board.river.is_finished() { length_of(@best) >= length_of(board.river) }
  }
  claim every method {
    @best == old @best or (@best == some(@board.river) and length_of(@best) > length_of(old @best))
  }

  // A refusal is never left over from another draft, river or list, where it could hide a dead end.
  claim if @refusal is not none {
    not @board.draft.is_empty()
      and not rules.is_playable(@board.river.north, @board.river.south, @board.draft, @listed)
  }
  // Those that are left out have messages of their own, or end the one that's a question.
  claim every pub method except [
    type_char,
    paste,
    play_draft,
    warn,
    remove,
    withdraw_question,
    start_crossing,
    deal,
  ] { @keeps_messages_until_change(old self) }

pub spec fn App.boards(self) -> List<Board> {
  if @dropped is some(last) { [@board, last] } else { [@board] }
}

// Messages last for just as long as the river and the draft stay as they are.
pub spec fn App.keeps_messages_until_change(self, before: App) -> Bool {
  if @board.river == before.board.river and @board.draft == before.board.draft {
    @warning == before.warning and @refusal == before.refusal
  } else {
    @warning is none and @refusal is none
  }
}

spec fn length_of(river: River?) -> Int {
  if river is some(banks) { rules.length(banks.north, banks.south) } else { 0 }
}

pub fn App.new(take listed: WordList) -> App {
  claim result.listed.value == old listed and result.best is none
  claim result.sitting() == Sitting { north: [], south: [], draft: [] }

  App { listed: Frozen.of(listed) }
}

pub spec fn App.sitting(self) -> Sitting {
  Sitting {
    north: @board.river.north,
    south: @board.river.south,
    draft: @board.draft.bytes,
    is_refused: @refusal is not none,
  }
}

pub fn App.warn(edit self, take warning: Warning) {
  claim @warning == old warning and @differs_only_in_warning(old self)

  @warning = warning
}

// A letter joins the draft, and a space or a line break plays it. Anything else is ignored.
pub fn App.type_char(edit self, char: Char) {
  claim @sitting() == sitting.after_typing((old self).sitting(), char, @listed)
  claim (char.is_space() and @refusal is not none) or @keeps_messages_until_change(old self)

  letter = char.lower_ascii()
  if char.is_space() { @play_draft() }
  if letter is 'a'..='z' and not @board.river.is_finished() { @set_draft("{@board.draft}{letter}") }
}

// Stops at a word that's refused, so that the rest doesn't run into it.
pub fn App.paste(edit self, text: Str) {
  claim @sitting() == sitting.after_pasting((old self).sitting(), text.char_list(), @listed)

  for char in text.chars {
    invariant sitting.after_pasting(@sitting(), _rest.char_list(), @listed)
      == sitting.after_pasting((old self).sitting(), text.char_list(), @listed)

    @type_char(char)
    if char.is_space() and @refusal is not none { return }
  }
}

pub fn App.play_draft(edit self) {
  claim @sitting() == sitting.after_playing((old self).sitting(), @listed)

  // Nothing that's older hides a refusal. Advice about a deal leaves it a row.
  claim if @refusal is none {
    @keeps_messages_until_change(old self)
  } else {
    @warning is none | some(:undealt(_))
  }

  word = Word.of(@board.draft) else return
  @board.play(word, @listed) catch reason {
    @refusal = reason
    if @warning is not some(:undealt(_)) { @warning = none }
    return
  }

  (@refusal, @warning, @dropped) = (none, none, none)
  if @board.river.is_finished() and @board.river.length() > (@best?.length() else 0) {
    @best = @board.river
  }

  @hints = none
}

// The draft, if the only thing that stops it from being played is that it isn't listed.
pub fn App.word_to_add(self) -> Word? {
  claim every word: Word {
    (result == some(word))
      == (word == @board.draft
        and not @listed.has(word)
        and rules.fits(@board.river.north, @board.river.south, word))
  }

  word = try Word.of(@board.draft)
  if @listed.has(word) or @board.river.refusal(word) is not none { none } else { word }
}

pub fn App.add_and_play(edit self, word: Word) {
  require @board.river.refusal(word) is none
  claim every entry: Word {
    @listed.has(entry) == (entry == word or (old @listed).has(entry))
  }

  // The word counts at once.
  claim @sitting() == sitting.with_word((old self).sitting(), word)

  @board.set_draft(word)
  @refusal = none
  @dropped = none  // A dropped crossing's par is for the old list.
  _ = @listed.edit_value((edit listed) => listed.add(word))
  @board.renew_par(@listed) catch _ { panic("another word can't spoil a solution") }
  @play_draft()
}

// Takes one of the player's own words off the list, unless a crossing has it or needs it.
pub fn App.remove(edit self, word: Word) {
  claim succeeds == (old self).can_remove(word)
  claim if fails { identical(self, old self) } else { @is_without(word, old self) }

  if not @listed.has(word) { fail WhyKept.unlisted }
  if built_in.list().has(word) { fail WhyKept.built_in }

  // While a board is dropped, the new one has no word, and so no crossing.
  is_dropped = @dropped is not none
  edit board = @dropped else @board
  if board.crossing is not none and board.river.has(word) { fail WhyKept.in_crossing(is_dropped) }

  listed = all_but(word, @listed)
  board.renew_par(listed) catch _ { fail WhyKept.crossing_needs_it(is_dropped) }
  (@listed, @hints) = (Frozen.of(listed), none)
  @warning = :removal(:removed)
}

// The player has been asked whether to remove the draft, and has pressed nothing since.
pub fn App.is_asking(self) -> Bool { @warning is some(:removal(:asked)) }

pub fn App.withdraw_question(edit self) {
  claim @differs_only_in_warning(old self)
  claim @warning == if (old self).is_asking() { none } else { old @warning }

  if @is_asking() { @warning = none }
}

fn all_but(word: Word, listed: WordList) -> WordList { listed.filter(entry => entry != word) }

pub spec fn App.can_remove(self, word: Word) -> Bool {
  @listed.has(word) and not built_in.list().has(word) and every board in @boards() {
    if board.crossing is some(puzzle) {
      not board.river.north.has(word)
        and not board.river.south.has(word)
        and not rules.is_fewest(none, [puzzle.first], [], puzzle.goal, all_but(word, @listed))
    }
  }
}

// The list has lost just this word, and all that was typed, played or dropped is as it was.
pub spec fn App.is_without(self, word: Word, before: App) -> Bool {
  (every entry: Word {
    @listed.has(entry) == (entry != word and before.listed.has(entry))
  })
    and @sitting() == before.sitting()
    and @best == before.best
    and @dropped?.river == before.dropped?.river
    and @dropped?.draft == before.dropped?.draft
    and @dropped?.crossing?.goal == before.dropped?.crossing?.goal
}

pub spec fn App.differs_only_in_warning(self, before: App) -> Bool {
  identical(self, App { ..before, warning: @warning })
}

// Erases a letter. If there's none, the last word comes off the river to be edited. If there's no
// word either, the dropped river comes back. A crossing's first word stays.
pub fn App.erase(edit self) {
  spec before = (old self).sitting()
  claim (old self).would_erase_bring_back() or @board.crossing == old @board.crossing
  claim if before.draft.size > 0 {
    @sitting() == sitting.with_draft(before, before.draft[..before.draft.size - 1])
  } else if before.south.size > 0 or (before.north.size > 0 and old @board.crossing is none) {
    // Playing the draft would bring the river back.
    @refusal is none
      and Word.of(@board.draft) is some(word)
      and sitting.with_word(@sitting(), word) == before
  } else if old @dropped is some(last) {
    @board == last and @refusal is none
  } else {
    @sitting() == before
  }

  if not @board.draft.is_empty() { return @set_draft(@board.draft[..@board.draft.size - 1]) }
  if @board.word_count() > 0 { @board.take_back() } else { @board = @dropped.take() else return }
  (@refusal, @warning, @hints) = (none, none, none)
}

pub fn App.would_erase_bring_back(self) -> Bool { @board.draft.is_empty() and @dropped is not none }

// Types the rest of the overhang for the player.
pub fn App.fill_in(edit self) {
  claim @board.river == old @board.river and (old @board.draft).bytes.is_prefix_of(@board.draft)
  claim @board.draft
    == if (old @board.draft).bytes.is_prefix_of(@board.river.overhang) {
      @board.river.overhang
    } else {
      old @board.draft
    }

  if @board.river.overhang.starts_with(@board.draft) { @set_draft(@board.river.overhang) }
}

pub fn App.clear_draft(edit self) {
  claim @sitting() == sitting.with_draft((old self).sitting(), [])

  @set_draft("")
}

// A river with no words isn't kept, so starting again twice doesn't lose the one before it.
pub fn App.start_again(edit self) {
  claim @sitting() == Sitting { north: [], south: [], draft: [] } and @board.crossing is none
  claim @dropped
    == if (old @board.river).north.is_empty() { old @dropped } else { some(old @board) }

  if @board.river.north.is_empty() { return @clear_draft() }
  @dropped = replace(edit @board, Board.new())
  (@refusal, @warning, @hints) = (none, none, none)
}

// A warning about the word file stays, since the player hasn't seen it yet.
pub fn App.start_crossing(edit self, from: Str, to: Str) {
  claim if succeeds {
    @is_at_start()
      and @board.crossing?.first == from.lower_ascii()
      and @board.crossing?.goal == to.lower_ascii()
  }

  @begin(Crossing.named(from, to, @listed))
}

// Starts a random crossing, unless that would lose the player's words in an unfinished river.
pub fn App.deal(edit self, seed: Int) {
  // It either starts another fair crossing, or only says why not.
  claim if @warning is none {
    @is_at_start()
      and @board.crossing != old @board.crossing
      and @board.crossing is some(puzzle)
      and deal.is_fair(puzzle)
  } else {
    @differs_only_in_warning(old self)
  }

  claim (@warning is some(:undealt(:mid_river)))
    == ((old self).board.word_count() > 0 and not (old @board.river).is_finished())

  // A slip onto Ctrl-P never loses a word of the player's from an unfinished river.
  spec left = old @board.river
  claim if @board.river != left and not rules.end_together(left.north, left.south) {
    left.south.size == 0 and every word in left.north { (old @board.crossing)?.first == word }
  }

  var rng = random.new(seed)
  if @board.word_count() > 0 and not @board.river.is_finished() {
    @warning = :undealt(:mid_river)
  } else if deal.another(@board.crossing, @listed, edit rng) is some(puzzle) {
    @begin(puzzle)
    @warning = none
  } else {
    @warning = :undealt(:none_left)
  }
}

// A crossing has just begun, with nothing played, typed or dropped.
pub spec fn App.is_at_start(self) -> Bool {
  @board.crossing is some(puzzle)
    and @sitting() == Sitting { north: [puzzle.first], south: [], draft: [] }
    and @dropped is none
}

fn App.begin(edit self, take crossing: Crossing) {
  proved require @listed.has(crossing.first) and crossing.has_true_par(@listed)

  @board = Board.for_crossing(crossing)
  (@refusal, @dropped, @hints) = (none, none, none)
}

// This is only here for its claim, that a slip onto Ctrl-N loses nothing.
pub fn dropped_and_brought_back(take app: App) -> App {
  claim if not (old app).board.river.north.is_empty() { result.board == (old app).board }

  app.start_again()
  app.erase()
  app
}

pub fn App.toggle_hints(edit self) {
  claim @sitting() == (old self).sitting() and @shows_hints != old @shows_hints

  @shows_hints = not @shows_hints
  @hints = none
}

// Finds the hints if they're wanted and aren't known. The search is slow, so the actions leave it
// until they're all done.
pub fn App.refresh_hints(edit self) {
  claim @sitting() == (old self).sitting()

  if @shows_hints and @hints is none {
    @hints = Frozen.of(hints.find(@board.river, @listed, @board.crossing?.goal))
  }
}

fn App.set_draft(edit self, take letters: Text) {
  proved require letters.bytes.all(letter => letter is 'a'..='z')
  proved require letters.is_empty() or not @board.river.is_finished()

  if letters == @board.draft { return }
  @board.set_draft(letters)
  (@refusal, @warning) = (none, none)
}

// What the player most needs to be told.
pub type Status = refused(Refusal) | dead_end | finished(Finish) | opening | flowing

pub fn App.status(self) -> Status {
  // A dead end is never made up, and only a mistake in the draft is reported ahead of one.
  spec is_mistaken = @refusal is not none
    or not rules.could_match(@board.river.north, @board.river.south, @board.draft)
  claim (result is :dead_end)
    == (rules.is_dead_end(@board.river.north, @board.river.south, @listed) and not is_mistaken)
  claim (result is :refused(_)) == is_mistaken
  claim (result is :finished(_)) == rules.end_together(@board.river.north, @board.river.south)
  claim (result is :finished(:solved(_)))
    == (@board.crossing is some(puzzle)
      and rules.is_solved(@board.river.north, @board.river.south, puzzle.goal))
  claim if result is :finished(finish) { (finish is :ordinary) == (@board.crossing is none) }

  // Nobody beats par.
  claim if result is :finished(:solved(over_par)) { over_par >= 0 }

  if @refusal is some(reason) { return :refused(reason) }
  if not @board.river.agrees_with(@board.draft) { return :refused(:other_letters) }
  if @board.river.is_dead_end(@listed) { return :dead_end }
  if @board.river.is_finished() {
    proof board.nobody_beats_par(@board, @listed)
    return :finished(@board.finish())
  }

  if @board.river.north.is_empty() { :opening } else { :flowing }
}
