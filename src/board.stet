// A river in play, with its crossing and what's typed under it. Ctrl-N drops all of it at once.
import ./crossing { Crossing }
import ./river { River }
import ./rules
import ./words { Word, WordList }

pub type Board {
  pub readonly river: River = River.new(),
  // The puzzle that the river is for, unless it's an ordinary one.
  pub readonly crossing: Crossing? = none,
  // The letters that have been typed but not yet played.
  pub readonly draft: Text = "",
}
  claim if @crossing is some(puzzle) { @river.north.first() == puzzle.first }
  claim @draft.bytes.all(letter => letter is 'a'..='z')
  claim if @river.is_finished() { @draft.is_empty() }

pub fn Board.new() -> Board { Board {} }

pub fn Board.for_crossing(take crossing: Crossing) -> Board {
  Board { river: River.opened_with(crossing.first), crossing }
}

// A crossing's river has only listed words, and its par is for this list.
pub spec fn Board.is_true_to(self, listed: WordList) -> Bool {
  if @crossing is some(puzzle) {
    rules.are_listed(@river.north, @river.south, listed) and puzzle.has_true_par(listed)
  }
}

// How many of the river's words the player has played.
pub fn Board.word_count(self) -> Int {
  @river.north.size + @river.south.size - if @crossing is none { 0 } else { 1 }
}

pub fn Board.set_draft(edit self, take letters: Text) {
  proved require letters.bytes.all(letter => letter is 'a'..='z')
  proved require letters.is_empty() or not @river.is_finished()

  @draft = letters
}

pub fn Board.play(edit self, word: Word, listed: WordList) {
  @river.play(word, listed)
  @draft = ""
}

// The player's last word comes off the river, to be edited.
pub fn Board.take_back(edit self) {
  proved require @word_count() > 0

  @draft = @river.take_back() else panic("the river has a word")
}

pub type Unsolvable {}

// Works out a crossing's par again, for a list that has changed.
pub fn Board.renew_par(edit self, listed: WordList) {
  known = @crossing else return
  @crossing = Crossing.between(known.first, known.goal, listed) else fail Unsolvable {}
}

pub type Finish = ordinary | solved(over_par: Int) | missed

pub fn Board.finish(self) -> Finish {
  puzzle = @crossing else return :ordinary
  if puzzle.is_solved_by(@river) { :solved(@word_count() - puzzle.par) } else { :missed }
}

pub proof fn nobody_beats_par(board: Board, listed: WordList) {
  require board.is_true_to(listed)

  spec river = board.river
  claim if board.crossing is some(puzzle)
      and rules.is_solved(river.north, river.south, puzzle.goal) {
    river.north.size + river.south.size - 1 >= puzzle.par
  }

  if board.crossing is some(puzzle) and rules.is_solved(river.north, river.south, puzzle.goal) {
    crossing.can_be_replayed(0, river.north, river.south, puzzle.goal, listed)
  }
}
