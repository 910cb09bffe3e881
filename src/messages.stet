// What the player is told, what each message hides, and what ends it. wording.stet has the words.
//
// The river always has a status, and a notice may stand above it or in its place.
import io
import ./board { Board, Finish }
import ./river { Refusal }
import ./words { WordList }

pub type Status = refused(Refusal) | dead_end | finished(Finish) | opening | flowing

pub type Notice =
  | skipped(line_count: Int, first_line: Int)  // Some of the word file's entries weren't words.
  | file_failed(FileChange, io.Error)
  | question  // Should the draft be removed from the list?
  | removed
  | kept(WhyKept)
  | undealt(WhyUndealt)  // The player asked for a crossing, and didn't get one.

pub type FileChange = save | removal

pub type WhyKept =
  | built_in
  | unlisted
  | in_crossing(is_dropped: Bool)
  | crossing_needs_it(is_dropped: Bool)

pub type WhyUndealt = mid_river | none_left

// What can end a message. Each of these also ends all that those above it do.
pub type Event =
  | other_key  // The player pasted, or pressed any key but `-`.
  | refusal    // The draft was tried, and refused.
  | change     // The river or the draft changed.

data Rule { hides_status: Bool, ends_at: Event }

table rule_for(notice: Notice) -> Rule {
  :skipped(_, _)     => Rule { hides_status: true, ends_at: :refusal }
  :file_failed(_, _) => Rule { hides_status: true, ends_at: :refusal }
  :question          => Rule { hides_status: false, ends_at: :other_key }
  :removed           => Rule { hides_status: false, ends_at: :refusal }
  :kept(_)           => Rule { hides_status: false, ends_at: :refusal }
  :undealt(_)        => Rule { hides_status: false, ends_at: :change }
}

pub fn Notice.hides_status(self) -> Bool { rule_for(self).hides_status }

pub type Messages {
  pub readonly notice: Notice? = none,
  // Why the draft was refused when it was last tried.
  pub readonly refusal: Refusal? = none,
}

pub fn Messages.new() -> Messages { Messages {} }

// Any earlier notice is gone for good.
pub fn Messages.tell(edit self, take notice: Notice) { @notice = notice }

pub fn Messages.refuse(edit self, reason: Refusal) {
  @end_at(:refusal)
  @refusal = reason
}

pub fn Messages.end_at(edit self, event: Event) {
  if @notice is some(shown) and Int(event) >= Int(rule_for(shown).ends_at) { @notice = none }
  if event is :change { @refusal = none }
}

// Each status hides those below it.
pub fn Messages.status(self, board: Board, listed: WordList) -> Status {
  if @refusal is some(reason) { return :refused(reason) }
  if not board.river.agrees_with(board.draft) { return :refused(:other_letters) }
  if board.river.is_dead_end(listed) { return :dead_end }
  if board.river.is_finished() { return :finished(board.finish()) }
  if board.river.north.is_empty() { :opening } else { :flowing }
}
