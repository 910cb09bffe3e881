// One sitting at the game, and what the player can do in it. It knows nothing about the screen.
import ./hints { Hint }
import ./river { Refusal, River }
import ./rules
import ./words { Word, WordList }

pub type App {
  // The interface copies an App for each event, so the list is shared.
  pub readonly listed: Frozen<WordList>,
  pub readonly river: River = River.new(),
  // The letters that have been typed but not yet played.
  pub readonly draft: Text = "",
  // Why the draft was refused, until it's changed.
  pub readonly refusal: Refusal? = none,
  // A problem with the player's word file. It's shown until the draft changes.
  pub warning: Text? = none,
  // The longest river that has been finished.
  pub readonly best: River? = none,
  // The hints for the river as it stands, or none while they're hidden.
  pub readonly hints: Frozen<List<Hint>>? = none,
}
  // A refusal is never left over from another draft, river or list, where it could hide a dead end.
  claim if @refusal is not none {
    not @draft.is_empty() and not rules.is_playable(@river.north, @river.south, @draft, @listed)
  }
  claim if @river.is_finished() { @draft.is_empty() }
  claim if @best is some(longest) { longest.is_finished() }

pub fn App.new(take listed: WordList) -> App { App { listed: Frozen.of(listed) } }

// A letter joins the draft, and a space or a line break plays it. Anything else is ignored.
pub fn App.type_char(edit self, char: Char) {
  letter = char.lower_ascii()
  if char.is_space() { @play_draft() }
  if letter is 'a'..='z' and not @river.is_finished() { @set_draft("{@draft}{letter}") }
}

// Stops at a word that's refused, so that the rest doesn't run into it.
pub fn App.paste(edit self, text: Str) {
  for char in text.chars {
    @type_char(char)
    if char.is_space() and @refusal is not none { return }
  }
}

pub fn App.play_draft(edit self) {
  word = Word.of(@draft) else return
  @river.play(word, @listed) catch reason {
    @refusal = reason
    return
  }

  (@draft, @refusal, @warning) = ("", none, none)
  if @river.is_finished() and @river.length() > (@best?.length() else 0) { @best = @river }
  @refresh_hints()
}

// The draft, if the only thing that stops it from being played is that it isn't listed.
pub fn App.word_to_add(self) -> Word? {
  word = try Word.of(@draft)
  if @listed.has(word) or @river.refusal(word) is not none { none } else { word }
}

pub fn App.add_and_play(edit self, word: Word) {
  require @river.refusal(word) is none
  claim every entry: Word {
    @listed.has(entry) == (entry == word or (old @listed).has(entry))
  }

  @set_draft(word)
  _ = @listed.edit_value((edit listed) => listed.add(word))
  @play_draft()
}

// Erases a letter. If there's none, the last word comes off the river to be edited.
pub fn App.erase(edit self) {
  if not @draft.is_empty() {
    @set_draft(@draft[..@draft.size - 1])
  } else if @river.take_back() is some(word) {
    @set_draft(word)
    @refresh_hints()
  }
}

// Types the rest of the overhang for the player.
pub fn App.fill_in(edit self) {
  if @river.overhang.starts_with(@draft) { @set_draft(@river.overhang) }
}

pub fn App.clear_draft(edit self) { @set_draft("") }

pub fn App.start_again(edit self) {
  @set_draft("")
  @river = River.new()
  @refresh_hints()
}

pub fn App.toggle_hints(edit self) {
  if @hints is none { @find_hints() } else { @hints = none }
}

fn App.refresh_hints(edit self) {
  if @hints is not none { @find_hints() }
}

fn App.find_hints(edit self) { @hints = Frozen.of(hints.find(@river, @listed)) }

fn App.set_draft(edit self, take letters: Text) {
  proved require letters.is_empty() or not @river.is_finished()

  @draft = letters
  @refusal = none
  @warning = none
}

// What the player most needs to be told.
pub type Status = refused(Refusal) | dead_end | finished | opening | flowing

pub fn App.status(self) -> Status {
  // A dead end is never made up, and only a mistake in the draft is reported ahead of one.
  spec is_mistaken =
    @refusal is not none or not rules.could_match(@river.north, @river.south, @draft)
  claim (result is :dead_end)
    == (rules.is_dead_end(@river.north, @river.south, @listed) and not is_mistaken)
  claim (result is :refused(_)) == is_mistaken
  claim (result is :finished) == rules.end_together(@river.north, @river.south)

  if @refusal is some(reason) { return :refused(reason) }
  if not @river.agrees_with(@draft) { return :refused(:other_letters) }
  if @river.is_dead_end(@listed) { return :dead_end }
  if @river.is_finished() { return :finished }
  if @river.north.is_empty() { :opening } else { :flowing }
}
