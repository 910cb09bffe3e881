// One sitting at the game, and what the player can do in it. It knows nothing about the screen.
import random
import ./board { Board }
import ./built_in
import ./crossing { Crossing }
import ./deal
import ./hints { Hint }
import ./messages { Messages, Notice, Status, WhyKept }
import ./river { River }
import ./rules
import ./sitting { Sitting }
import ./words { Word, WordList }

pub type App {
  // The interface copies an App for each event, so the list is shared.
  pub readonly listed: Frozen<WordList>,
  pub readonly board: Board = Board.new(),
  // What the player had before starting again, until a word is played in the new river.
  pub readonly dropped: Board? = none,
  pub readonly messages: Messages = Messages.new(),
  // The longest river that has been finished.
  pub readonly best: River? = none,
  pub readonly shows_hints: Bool = false,
  // The hints for the river as it stands. There are none while they're hidden, or between a change
  // to the river and `refresh_hints`.
  pub readonly hints: Frozen<List<Hint>>? = none,
}
  // The list: only `+` and `-` change it.
  claim every method except [add_and_play, remove] { identical(@listed, old @listed) }

  // Crossings: each keeps up with the list, even while it's dropped. Its words only change when
  // the whole board is replaced, and only then does an ordinary river become one.
  claim @every_board(board => board.is_true_to(@listed))
  claim every method except [start_again, start_crossing, deal, begin, erase] {
    @board.crossing?.first == (old @board.crossing)?.first
      and @board.crossing?.goal == (old @board.crossing)?.goal
  }

  // The dropped board: bringing it back can't lose a word, and it's kept for just as long as the
  // new river has none. `remove` only changes its par.
  claim if @dropped is some(last) {
    @board.river.north.is_empty() and not last.river.north.is_empty()
  }
  claim every method except [start_again, remove] {
    @dropped == if @board.river.north.is_empty() { old @dropped } else { none }
  }

  // The best river: it keeps up with each finish, and only gives way to a longer one.
  claim if @best is some(longest) { longest.is_finished() }
  claim @every_board(board => {
    if board.river.is_finished() { length_of(@best) >= length_of(board.river) }
  })
  claim every method {
    @best == old @best or (@best == some(@board.river) and length_of(@best) > length_of(old @best))
  }

  // Refusals: none is left over from another draft, river or list, where it could hide a dead end.
  claim if @messages.refusal is not none {
    not @board.draft.is_empty()
      and not rules.is_playable(@board.river.north, @board.river.south, @board.draft, @listed)
  }

  // Messages: a change to the river or the draft ends them all, and until then they stay. Only
  // these methods do anything else to them.
  claim every pub method except [
    play_draft,         // It may refuse the draft.
    type_char,          // A space plays the draft.
    paste,              // So does a space in a paste.
    tell,               // It gives a notice.
    remove,             // It says that the word was removed.
    deal,               // It may say why nothing was dealt.
    withdraw_question,  // The question ends sooner than the other messages.
    start_crossing,     // It keeps a notice that the player hasn't seen yet.
  ] { @keeps_messages_until_change(old self) }

// The rule holds for the board in play, and for any that was dropped.
pub spec fn App.every_board(self, rule: fn(Board) -> Bool) -> Bool {
  rule(@board) and if @dropped is some(last) { rule(last) }
}

// Messages last for just as long as the river and the draft stay as they are.
pub spec fn App.keeps_messages_until_change(self, before: App) -> Bool {
  if @board.river == before.board.river and @board.draft == before.board.draft {
    @messages == before.messages
  } else {
    @messages.notice is none and @messages.refusal is none
  }
}

spec fn length_of(river: River?) -> Int {
  if river is some(banks) { rules.length(banks.north, banks.south) } else { 0 }
}

pub fn App.new(take listed: WordList) -> App {
  claim result.listed.value == old listed and result.best is none
  claim result.sitting() == Sitting { north: [], south: [], draft: [] }

  App { listed: Frozen.of(listed) }
}

pub spec fn App.sitting(self) -> Sitting {
  Sitting {
    north: @board.river.north,
    south: @board.river.south,
    draft: @board.draft.bytes,
    is_refused: @messages.refusal is not none,
  }
}

pub fn App.tell(edit self, take notice: Notice) {
  claim @messages.notice == old notice and @differs_only_in_notice(old self)

  @messages.tell(notice)
}

// A letter joins the draft, and a space or a line break plays it. Anything else is ignored.
pub fn App.type_char(edit self, char: Char) {
  claim @sitting() == sitting.after_typing((old self).sitting(), char, @listed)
  claim (char.is_space() and @messages.refusal is not none)
    or @keeps_messages_until_change(old self)

  letter = char.lower_ascii()
  if char.is_space() { @play_draft() }
  if letter is 'a'..='z' and not @board.river.is_finished() { @set_draft("{@board.draft}{letter}") }
}

// Stops at a word that's refused, so that the rest doesn't run into it.
pub fn App.paste(edit self, text: Str) {
  claim @sitting() == sitting.after_pasting((old self).sitting(), text.char_list(), @listed)

  for char in text.chars {
    invariant sitting.after_pasting(@sitting(), _rest.char_list(), @listed)
      == sitting.after_pasting((old self).sitting(), text.char_list(), @listed)

    @type_char(char)
    if char.is_space() and @messages.refusal is not none { return }
  }
}

pub fn App.play_draft(edit self) {
  claim @sitting() == sitting.after_playing((old self).sitting(), @listed)

  // Nothing that's older hides a refusal. Advice about a deal leaves it a row.
  claim if @messages.refusal is none {
    @keeps_messages_until_change(old self)
  } else {
    @messages.notice is none | some(:undealt(_))
  }

  word = Word.of(@board.draft) else return
  @board.play(word, @listed) catch reason {
    @messages.refuse(reason)
    return
  }

  @messages.end_at(:change)
  (@dropped, @hints) = (none, none)
  if @board.river.is_finished() and @board.river.length() > (@best?.length() else 0) {
    @best = @board.river
  }
}

// The draft, if the only thing that stops it from being played is that it isn't listed.
pub fn App.word_to_add(self) -> Word? {
  claim every word: Word {
    (result == some(word))
      == (word == @board.draft
        and not @listed.has(word)
        and rules.fits(@board.river.north, @board.river.south, word))
  }

  word = try Word.of(@board.draft)
  if @listed.has(word) or @board.river.refusal(word) is not none { none } else { word }
}

pub fn App.add_and_play(edit self, word: Word) {
  require @board.river.refusal(word) is none
  claim every entry: Word {
    @listed.has(entry) == (entry == word or (old @listed).has(entry))
  }

  // The word counts at once.
  claim @sitting() == sitting.with_word((old self).sitting(), word)

  @board.set_draft(word)
  @messages.end_at(:change)
  @dropped = none  // A dropped crossing's par is for the old list.
  _ = @listed.edit_value((edit listed) => listed.add(word))
  @board.renew_par(@listed) catch _ { panic("another word can't spoil a solution") }
  @play_draft()
}

// Takes one of the player's own words off the list, unless a crossing has it or needs it.
pub fn App.remove(edit self, word: Word) {
  claim succeeds == (old self).can_remove(word)
  claim if fails { identical(self, old self) } else { @is_without(word, old self) }
  claim if succeeds { @messages.notice is some(:removed) }

  if not @listed.has(word) { fail WhyKept.unlisted }
  if built_in.list().has(word) { fail WhyKept.built_in }

  // While a board is dropped, the new one has no word, and so no crossing.
  is_dropped = @dropped is not none
  edit board = @dropped else @board
  if board.crossing is not none and board.river.has(word) { fail WhyKept.in_crossing(is_dropped) }

  listed = all_but(word, @listed)
  board.renew_par(listed) catch _ { fail WhyKept.crossing_needs_it(is_dropped) }
  (@listed, @hints) = (Frozen.of(listed), none)
  @messages.tell(:removed)
}

// The player has been asked whether to remove the draft, and has pressed nothing since.
pub fn App.is_asking(self) -> Bool { @messages.notice is some(:question) }

pub fn App.withdraw_question(edit self) {
  claim @differs_only_in_notice(old self)
  claim @messages.notice == if (old self).is_asking() { none } else { old @messages.notice }

  @messages.end_at(:other_key)
}

fn all_but(word: Word, listed: WordList) -> WordList {
  claim every entry: Word { result.has(entry) == (entry != word and listed.has(entry)) }

  listed.filter(entry => entry != word)
}

pub spec fn App.can_remove(self, word: Word) -> Bool {
  @listed.has(word) and not built_in.list().has(word) and @every_board(board => {
    if board.crossing is some(puzzle) {
      not board.river.north.has(word)
        and not board.river.south.has(word)
        and not rules.is_fewest(none, [puzzle.first], [], puzzle.goal, all_but(word, @listed))
    }
  })
}

// The list has lost just this word, and all that was typed, played or dropped is as it was.
pub spec fn App.is_without(self, word: Word, before: App) -> Bool {
  (every entry: Word {
    @listed.has(entry) == (entry != word and before.listed.has(entry))
  })
    and @sitting() == before.sitting()
    and @best == before.best
    and @dropped?.river == before.dropped?.river
    and @dropped?.draft == before.dropped?.draft
    and @dropped?.crossing?.goal == before.dropped?.crossing?.goal
}

pub spec fn App.differs_only_in_notice(self, before: App) -> Bool {
  identical(self, App { ..before, messages: @messages })
    and @messages.refusal == before.messages.refusal
}

// Erases a letter. If there's none, the last word comes off the river to be edited. If there's no
// word either, the dropped river comes back. A crossing's first word stays.
pub fn App.erase(edit self) {
  spec before = (old self).sitting()
  claim (old self).would_erase_bring_back() or @board.crossing == old @board.crossing
  claim if before.draft.size > 0 {
    @sitting() == sitting.with_draft(before, before.draft[..before.draft.size - 1])
  } else if before.south.size > 0 or (before.north.size > 0 and old @board.crossing is none) {
    // Playing the draft would bring the river back.
    @messages.refusal is none
      and Word.of(@board.draft) is some(word)
      and sitting.with_word(@sitting(), word) == before
  } else if old @dropped is some(last) {
    @board == last and @messages.refusal is none
  } else {
    @sitting() == before
  }

  if not @board.draft.is_empty() { return @set_draft(@board.draft[..@board.draft.size - 1]) }
  if @board.word_count() > 0 { @board.take_back() } else { @board = @dropped.take() else return }
  @messages.end_at(:change)
  @hints = none
}

pub fn App.would_erase_bring_back(self) -> Bool { @board.draft.is_empty() and @dropped is not none }

// Types the rest of the overhang for the player.
pub fn App.fill_in(edit self) {
  claim @board.river == old @board.river and (old @board.draft).bytes.is_prefix_of(@board.draft)
  claim @board.draft
    == if (old @board.draft).bytes.is_prefix_of(@board.river.overhang) {
      @board.river.overhang
    } else {
      old @board.draft
    }

  if @board.river.overhang.starts_with(@board.draft) { @set_draft(@board.river.overhang) }
}

pub fn App.clear_draft(edit self) {
  claim @sitting() == sitting.with_draft((old self).sitting(), [])

  @set_draft("")
}

// A river with no words isn't kept, so starting again twice doesn't lose the one before it.
pub fn App.start_again(edit self) {
  claim @sitting() == Sitting { north: [], south: [], draft: [] } and @board.crossing is none
  claim @dropped
    == if (old @board.river).north.is_empty() { old @dropped } else { some(old @board) }

  if @board.river.north.is_empty() { return @clear_draft() }
  @dropped = replace(edit @board, Board.new())
  @messages.end_at(:change)
  @hints = none
}

// A notice about the word file stays, since the player hasn't seen it yet.
pub fn App.start_crossing(edit self, from: Str, to: Str) {
  claim if succeeds {
    @is_at_start()
      and @board.crossing?.first == from.lower_ascii()
      and @board.crossing?.goal == to.lower_ascii()
  }

  claim @messages.notice == old @messages.notice

  unseen = @messages.notice
  @begin(Crossing.named(from, to, @listed))
  if unseen is some(notice) { @messages.tell(notice) }
}

// Starts a random crossing, unless that would lose the player's words in an unfinished river.
pub fn App.deal(edit self, seed: Int) {
  // It either starts another fair crossing, or only says why not.
  claim if @messages.notice is none {
    @is_at_start()
      and @board.crossing != old @board.crossing
      and @board.crossing is some(puzzle)
      and deal.is_fair(puzzle)
  } else {
    @differs_only_in_notice(old self)
  }

  claim (@messages.notice is some(:undealt(:mid_river)))
    == ((old self).board.word_count() > 0 and not (old @board.river).is_finished())

  // A slip onto Ctrl-P never loses a word of the player's from an unfinished river.
  spec left = old @board.river
  claim if @board.river != left and not rules.end_together(left.north, left.south) {
    left.south.size == 0 and every word in left.north { (old @board.crossing)?.first == word }
  }

  var rng = random.new(seed)
  if @board.word_count() > 0 and not @board.river.is_finished() {
    @messages.tell(:undealt(:mid_river))
  } else if deal.another(@board.crossing, @listed, edit rng) is some(puzzle) {
    @begin(puzzle)
  } else {
    @messages.tell(:undealt(:none_left))
  }
}

// A crossing has just begun, with nothing played, typed or dropped.
pub spec fn App.is_at_start(self) -> Bool {
  @board.crossing is some(puzzle)
    and @sitting() == Sitting { north: [puzzle.first], south: [], draft: [] }
    and @dropped is none
}

fn App.begin(edit self, take crossing: Crossing) {
  proved require @listed.has(crossing.first) and crossing.has_true_par(@listed)

  @board = Board.for_crossing(crossing)
  @messages.end_at(:change)
  (@dropped, @hints) = (none, none)
}

// This is only here for its claim, that a slip onto Ctrl-N loses nothing.
pub fn dropped_and_brought_back(take app: App) -> App {
  claim if not (old app).board.river.north.is_empty() { result.board == (old app).board }

  app.start_again()
  app.erase()
  app
}

pub fn App.toggle_hints(edit self) {
  claim @sitting() == (old self).sitting() and @shows_hints != old @shows_hints

  @shows_hints = not @shows_hints
  @hints = none
}

// Finds the hints if they're wanted and aren't known. The search is slow, so the actions leave it
// until they're all done.
pub fn App.refresh_hints(edit self) {
  claim @sitting() == (old self).sitting()

  if @shows_hints and @hints is none {
    @hints = Frozen.of(hints.find(@board.river, @listed, @board.crossing?.goal))
  }
}

fn App.set_draft(edit self, take letters: Text) {
  proved require letters.bytes.all(letter => letter is 'a'..='z')
  proved require letters.is_empty() or not @board.river.is_finished()

  if letters == @board.draft { return }
  @board.set_draft(letters)
  @messages.end_at(:change)
}

pub fn App.status(self) -> Status {
  // A dead end is never made up, and only a mistake in the draft is reported ahead of one.
  spec is_mistaken = @messages.refusal is not none
    or not rules.could_match(@board.river.north, @board.river.south, @board.draft)
  claim (result is :dead_end)
    == (rules.is_dead_end(@board.river.north, @board.river.south, @listed) and not is_mistaken)
  claim (result is :refused(_)) == is_mistaken
  claim (result is :finished(_)) == rules.end_together(@board.river.north, @board.river.south)
  claim (result is :finished(:solved(_)))
    == (@board.crossing is some(puzzle)
      and rules.is_solved(@board.river.north, @board.river.south, puzzle.goal))
  claim if result is :finished(finish) { (finish is :ordinary) == (@board.crossing is none) }

  // Nobody beats par.
  claim if result is :finished(:solved(over_par)) { over_par >= 0 }

  proof board.nobody_beats_par(@board, @listed)
  @messages.status(@board, @listed)
}
