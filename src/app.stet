// One sitting at the game, and what the player can do in it. It knows nothing about the screen.
import io
import random
import ./built_in
import ./crossing { Crossing }
import ./deal
import ./hints { Hint }
import ./river { Refusal, River }
import ./rules
import ./sitting { Sitting }
import ./words { Word, WordList }

pub type Warning =
  | skipped(line_count: Int, first_line: Int)  // Some entries weren't words.
  | unsaved(io.Error)  // The draft couldn't be saved.
  | undealt(Undealt)  // The player asked for a crossing, and didn't get one.
  | removal(Removal)  // What came of asking to remove the draft from the list.

pub type Undealt = mid_river | none_left

pub type Removal = asked | removed | kept(WhyKept) | unsaved(io.Error)

pub type WhyKept =
  | built_in
  | unlisted
  | in_crossing
  | in_dropped
  | crossing_needs_it
  | dropped_needs_it

pub data Dropped { river: River, draft: Text, crossing: Crossing? }

pub type App {
  // The interface copies an App for each event, so the list is shared.
  pub readonly listed: Frozen<WordList>,
  pub readonly river: River = River.new(),
  // The puzzle that the river is for, unless it's an ordinary one.
  pub readonly crossing: Crossing? = none,
  // The letters that have been typed but not yet played.
  pub readonly draft: Text = "",
  // Why the draft was refused, until it's changed.
  pub readonly refusal: Refusal? = none,
  // News of the player's own words, or a problem with a deal.
  pub readonly warning: Warning? = none,
  // What the player had before starting again, until a word is played in the new river.
  pub readonly dropped: Dropped? = none,
  // The longest river that has been finished.
  pub readonly best: River? = none,
  pub readonly shows_hints: Bool = false,
  // The hints for the river as it stands. There are none while they're hidden, or between a change
  // to the river and `refresh_hints`.
  pub readonly hints: Frozen<List<Hint>>? = none,
}
  // A refusal is never left over from another draft, river or list, where it could hide a dead end.
  claim if @refusal is not none {
    not @draft.is_empty() and not rules.is_playable(@river.north, @river.south, @draft, @listed)
  }
  // Those that are left out have messages of their own, or end the one that's a question.
  claim every pub method except [
    type_char,
    paste,
    play_draft,
    warn,
    remove,
    withdraw_question,
    start_crossing,
    deal,
  ] { @keeps_messages_until_change(old self) }
  claim @draft.bytes.all(letter => letter is 'a'..='z')
  claim if @river.is_finished() { @draft.is_empty() }
  claim if @best is some(longest) { longest.is_finished() }
  // The best keeps up with each finish, and only gives way to a longer one.
  claim if @river.is_finished() { length_of(@best) >= length_of(@river) }
  claim every method {
    @best == old @best or (@best == some(@river) and length_of(@best) > length_of(old @best))
  }
  claim every method except [add_and_play, remove] { identical(@listed, old @listed) }
  // A dropped river is kept for just as long as the new one has no word. `remove` only changes
  // its par.
  claim every method except [start_again, remove] {
    @dropped == if @river.north.is_empty() { old @dropped } else { none }
  }
  // A crossing's river always begins with its first word and has only listed words, and its par is
  // for the list as it stands.
  claim is_on(@crossing, @river, @listed)
  claim if @dropped is some(last) { is_on(last.crossing, last.river, @listed) }
  // Playing in a crossing never changes its words, and never turns an ordinary river into one.
  claim every method except [start_again, start_crossing, deal, begin, erase] {
    @crossing?.first == (old @crossing)?.first and @crossing?.goal == (old @crossing)?.goal
  }
  // Bringing it back can't lose a word, or break the rules above.
  claim if @dropped is some(last) {
    @river.north.is_empty()
      and not last.river.north.is_empty()
      and last.draft.bytes.all(letter => letter is 'a'..='z')
      and if last.river.is_finished() {
        last.draft.is_empty() and length_of(@best) >= length_of(last.river)
      }
  }

// Messages last for just as long as the river and the draft stay as they are.
pub spec fn App.keeps_messages_until_change(self, before: App) -> Bool {
  if @river == before.river and @draft == before.draft {
    @warning == before.warning and @refusal == before.refusal
  } else {
    @warning is none and @refusal is none
  }
}

spec fn is_on(crossing: Crossing?, river: River, listed: WordList) -> Bool {
  if crossing is some(puzzle) {
    river.north.first() == puzzle.first
      and rules.are_listed(river.north, river.south, listed)
      and puzzle.has_true_par(listed)
  }
}

spec fn length_of(river: River?) -> Int {
  if river is some(banks) { rules.length(banks.north, banks.south) } else { 0 }
}

pub fn App.new(take listed: WordList) -> App {
  claim result.listed.value == old listed and result.best is none
  claim result.sitting() == Sitting { north: [], south: [], draft: [] }

  App { listed: Frozen.of(listed) }
}

pub spec fn App.sitting(self) -> Sitting {
  Sitting {
    north: @river.north,
    south: @river.south,
    draft: @draft.bytes,
    is_refused: @refusal is not none,
  }
}

pub fn App.warn(edit self, take warning: Warning) {
  claim @warning == old warning and @differs_only_in_warning(old self)

  @warning = warning
}

// A letter joins the draft, and a space or a line break plays it. Anything else is ignored.
pub fn App.type_char(edit self, char: Char) {
  claim @sitting() == sitting.after_typing((old self).sitting(), char, @listed)
  claim (char.is_space() and @refusal is not none) or @keeps_messages_until_change(old self)

  letter = char.lower_ascii()
  if char.is_space() { @play_draft() }
  if letter is 'a'..='z' and not @river.is_finished() { @set_draft("{@draft}{letter}") }
}

// Stops at a word that's refused, so that the rest doesn't run into it.
pub fn App.paste(edit self, text: Str) {
  claim @sitting() == sitting.after_pasting((old self).sitting(), text.char_list(), @listed)

  for char in text.chars {
    invariant sitting.after_pasting(@sitting(), _rest.char_list(), @listed)
      == sitting.after_pasting((old self).sitting(), text.char_list(), @listed)

    @type_char(char)
    if char.is_space() and @refusal is not none { return }
  }
}

pub fn App.play_draft(edit self) {
  claim @sitting() == sitting.after_playing((old self).sitting(), @listed)

  // Nothing that's older hides a refusal. Advice about a deal leaves it a row.
  claim if @refusal is none {
    @keeps_messages_until_change(old self)
  } else {
    @warning is none | some(:undealt(_))
  }

  word = Word.of(@draft) else return
  @river.play(word, @listed) catch reason {
    @refusal = reason
    if @warning is not some(:undealt(_)) { @warning = none }
    return
  }

  (@draft, @refusal, @warning, @dropped) = ("", none, none, none)
  if @river.is_finished() and @river.length() > (@best?.length() else 0) { @best = @river }
  @hints = none
}

// The draft, if the only thing that stops it from being played is that it isn't listed.
pub fn App.word_to_add(self) -> Word? {
  claim every word: Word {
    (result == some(word))
      == (word == @draft and not @listed.has(word) and rules.fits(@river.north, @river.south, word))
  }

  word = try Word.of(@draft)
  if @listed.has(word) or @river.refusal(word) is not none { none } else { word }
}

pub fn App.add_and_play(edit self, word: Word) {
  require @river.refusal(word) is none
  claim every entry: Word {
    @listed.has(entry) == (entry == word or (old @listed).has(entry))
  }

  // The word counts at once.
  claim @sitting() == sitting.with_word((old self).sitting(), word)

  (@draft, @refusal) = (word, none)
  @dropped = none  // A dropped crossing's par is for the old list.
  _ = @listed.edit_value((edit listed) => listed.add(word))
  if @crossing is some(known) {
    @crossing = Crossing.between(known.first, known.goal, @listed)
      else panic("another word can't spoil a solution")
  }

  @play_draft()
}

// Takes one of the player's own words off the list, unless a crossing has it or needs it.
pub fn App.remove(edit self, word: Word) {
  claim succeeds == (old self).can_remove(word)
  claim if fails { identical(self, old self) } else { @is_without(word, old self) }

  if not @listed.has(word) { fail WhyKept.unlisted }
  if built_in.list().has(word) { fail WhyKept.built_in }
  if @crossing is not none and @river.has(word) { fail WhyKept.in_crossing }
  if @dropped is some(left) and left.crossing is not none and left.river.has(word) {
    fail WhyKept.in_dropped
  }

  listed = @listed_but(word)
  crossing = with_new_par(@crossing, listed, :crossing_needs_it)
  if edit @dropped is some(last) {
    last.crossing = with_new_par(last.crossing, listed, :dropped_needs_it)
  }

  (@listed, @crossing, @hints) = (Frozen.of(listed), crossing, none)
  @warning = :removal(:removed)
}

// The player has been asked whether to remove the draft, and has pressed nothing since.
pub fn App.is_asking(self) -> Bool { @warning is some(:removal(:asked)) }

pub fn App.withdraw_question(edit self) {
  claim @differs_only_in_warning(old self)
  claim @warning == if (old self).is_asking() { none } else { old @warning }

  if @is_asking() { @warning = none }
}

fn App.listed_but(self, word: Word) -> WordList { @listed.filter(entry => entry != word) }

pub spec fn App.can_remove(self, word: Word) -> Bool {
  left = @listed_but(word)
  @listed.has(word)
    and not built_in.list().has(word)
    and not is_in(word, @crossing, @river)
    and not (@dropped is some(last) and is_in(word, last.crossing, last.river))
    and is_solvable(@crossing, left)
    and is_solvable(@dropped?.crossing, left)
}

spec fn is_in(word: Word, crossing: Crossing?, river: River) -> Bool {
  crossing is not none and (river.north.has(word) or river.south.has(word))
}

spec fn is_solvable(crossing: Crossing?, listed: WordList) -> Bool {
  if crossing is some(puzzle) {
    not rules.is_fewest(none, [puzzle.first], [], puzzle.goal, listed)
  }
}

// The list has lost just this word, and all that was typed, played or dropped is as it was.
pub spec fn App.is_without(self, word: Word, before: App) -> Bool {
  (every entry: Word {
    @listed.has(entry) == (entry != word and before.listed.has(entry))
  })
    and @sitting() == before.sitting()
    and @best == before.best
    and @dropped?.river == before.dropped?.river
    and @dropped?.draft == before.dropped?.draft
    and @dropped?.crossing?.goal == before.dropped?.crossing?.goal
}

pub spec fn App.differs_only_in_warning(self, before: App) -> Bool {
  identical(self, App { ..before, warning: @warning })
}

fn with_new_par(crossing: Crossing?, listed: WordList, if_unsolvable: WhyKept) -> Crossing? {
  known = try crossing
  Crossing.between(known.first, known.goal, listed) else fail if_unsolvable
}

// Erases a letter. If there's none, the last word comes off the river to be edited. If there's no
// word either, the dropped river comes back. A crossing's first word stays.
pub fn App.erase(edit self) {
  spec before = (old self).sitting()
  claim (old self).would_erase_bring_back() or @crossing == old @crossing
  claim if before.draft.size > 0 {
    @sitting() == sitting.with_draft(before, before.draft[..before.draft.size - 1])
  } else if before.south.size > 0 or (before.north.size > 0 and old @crossing is none) {
    // Playing the draft would bring the river back.
    @refusal is none
      and Word.of(@draft) is some(word)
      and sitting.with_word(@sitting(), word) == before
  } else if old @dropped is some(last) {
    @river == last.river
      and @draft == last.draft
      and @crossing == last.crossing
      and @refusal is none
  } else {
    @sitting() == before
  }

  if not @draft.is_empty() {
    @set_draft(@draft[..@draft.size - 1])
  } else if @word_count() > 0 and @river.take_back() is some(word) {
    @set_draft(word)
    @hints = none
  } else if @dropped.take() is some(last) {
    @set_draft(last.draft)
    @river = last.river
    @crossing = last.crossing
    (@warning, @hints) = (none, none)
  }
}

pub fn App.would_erase_bring_back(self) -> Bool { @draft.is_empty() and @dropped is not none }

// Types the rest of the overhang for the player.
pub fn App.fill_in(edit self) {
  claim @river == old @river and (old @draft).bytes.is_prefix_of(@draft)
  claim @draft
    == if (old @draft).bytes.is_prefix_of(@river.overhang) { @river.overhang } else { old @draft }

  if @river.overhang.starts_with(@draft) { @set_draft(@river.overhang) }
}

pub fn App.clear_draft(edit self) {
  claim @sitting() == sitting.with_draft((old self).sitting(), [])

  @set_draft("")
}

// A river with no words isn't kept, so starting again twice doesn't lose the one before it.
pub fn App.start_again(edit self) {
  claim @sitting() == Sitting { north: [], south: [], draft: [] } and @crossing is none
  claim if (old @river).north.is_empty() {
    @dropped == old @dropped
  } else {
    @dropped == Dropped { river: old @river, draft: old @draft, crossing: old @crossing }
  }

  draft = @draft
  @set_draft("")
  if @river.north.is_empty() { return }
  @dropped = Dropped { river: replace(edit @river, River.new()), draft, crossing: @crossing.take() }
  (@warning, @hints) = (none, none)
}

// A warning about the word file stays, since the player hasn't seen it yet.
pub fn App.start_crossing(edit self, from: Str, to: Str) {
  claim if succeeds {
    @is_at_start()
      and @crossing?.first == from.lower_ascii()
      and @crossing?.goal == to.lower_ascii()
  }

  @begin(Crossing.named(from, to, @listed))
}

// Starts a random crossing, unless that would lose the player's words in an unfinished river.
pub fn App.deal(edit self, seed: Int) {
  // It either starts another fair crossing, or only says why not.
  claim if @warning is none {
    @is_at_start()
      and @crossing != old @crossing
      and @crossing is some(puzzle)
      and deal.is_fair(puzzle)
  } else {
    identical(self, App { ..old self, warning: @warning })
  }

  claim (@warning is some(:undealt(:mid_river)))
    == ((old self).word_count() > 0 and not (old @river).is_finished())

  // A slip onto Ctrl-P never loses a word of the player's from an unfinished river.
  spec left = old @river
  claim if @river != left and not rules.end_together(left.north, left.south) {
    left.south.size == 0 and every word in left.north { (old @crossing)?.first == word }
  }

  var rng = random.new(seed)
  if @word_count() > 0 and not @river.is_finished() {
    @warning = :undealt(:mid_river)
  } else if deal.another(@crossing, @listed, edit rng) is some(puzzle) {
    @begin(puzzle)
    @warning = none
  } else {
    @warning = :undealt(:none_left)
  }
}

// A crossing has just begun, with nothing played, typed or dropped.
pub spec fn App.is_at_start(self) -> Bool {
  @crossing is some(puzzle)
    and @sitting() == Sitting { north: [puzzle.first], south: [], draft: [] }
    and @dropped is none
}

fn App.begin(edit self, take crossing: Crossing) {
  proved require @listed.has(crossing.first) and crossing.has_true_par(@listed)

  @river = River.opened_with(crossing.first)
  @crossing = crossing
  (@draft, @refusal, @dropped, @hints) = ("", none, none, none)
}

// How many of the river's words the player has played.
pub fn App.word_count(self) -> Int {
  @river.north.size + @river.south.size - if @crossing is none { 0 } else { 1 }
}

// This is only here for its claim, that a slip onto Ctrl-N loses nothing.
pub fn dropped_and_brought_back(take app: App) -> App {
  claim if not (old app).river.north.is_empty() {
    result.river == (old app).river
      and result.draft == (old app).draft
      and result.crossing == (old app).crossing
  }

  app.start_again()
  app.erase()
  app
}

pub fn App.toggle_hints(edit self) {
  claim @sitting() == (old self).sitting() and @shows_hints != old @shows_hints

  @shows_hints = not @shows_hints
  @hints = none
}

// Finds the hints if they're wanted and aren't known. The search is slow, so the actions leave it
// until they're all done.
pub fn App.refresh_hints(edit self) {
  claim @sitting() == (old self).sitting()

  if @shows_hints and @hints is none {
    @hints = Frozen.of(hints.find(@river, @listed, @crossing?.goal))
  }
}

fn App.set_draft(edit self, take letters: Text) {
  proved require letters.bytes.all(letter => letter is 'a'..='z')
  proved require letters.is_empty() or not @river.is_finished()

  if letters != @draft { (@draft, @refusal, @warning) = (letters, none, none) }
}

// What the player most needs to be told.
pub type Status = refused(Refusal) | dead_end | finished(Finish) | opening | flowing

pub type Finish = ordinary | solved(over_par: Int) | missed

pub fn App.status(self) -> Status {
  // A dead end is never made up, and only a mistake in the draft is reported ahead of one.
  spec is_mistaken =
    @refusal is not none or not rules.could_match(@river.north, @river.south, @draft)
  claim (result is :dead_end)
    == (rules.is_dead_end(@river.north, @river.south, @listed) and not is_mistaken)
  claim (result is :refused(_)) == is_mistaken
  claim (result is :finished(_)) == rules.end_together(@river.north, @river.south)
  claim (result is :finished(:solved(_)))
    == (@crossing is some(puzzle) and rules.is_solved(@river.north, @river.south, puzzle.goal))
  claim if result is :finished(finish) { (finish is :ordinary) == (@crossing is none) }

  // Nobody beats par.
  claim if result is :finished(:solved(over_par)) { over_par >= 0 }

  if @refusal is some(reason) { return :refused(reason) }
  if not @river.agrees_with(@draft) { return :refused(:other_letters) }
  if @river.is_dead_end(@listed) { return :dead_end }
  if @river.is_finished() { return :finished(@finish()) }
  if @river.north.is_empty() { :opening } else { :flowing }
}

fn App.finish(self) -> Finish {
  puzzle = @crossing else return :ordinary
  if not puzzle.is_solved_by(@river) { return :missed }

  proof crossing.can_be_replayed(0, @river.north, @river.south, puzzle.goal, @listed)
  :solved(@word_count() - puzzle.par)
}
