// One river of letters, and the two banks that divide it into words.
import ./rules { spelled }
import ./words { Word, WordList }

pub table Bank | title: Str {
  north        | "North"
  south        | "South"
}

pub fn Bank.opposite(self) -> Bank {
  if self is :north { :south } else { :north }
}

pub type River {
  pub readonly north: List<Word> = [],
  pub readonly south: List<Word> = [],
  // The bank that plays next.
  pub readonly behind: Bank = :north,
  // The letters by which the other bank sticks out.
  pub readonly overhang: Text = "",
}
  claim rules.spell_alike(@north, @south)
  claim rules.break_apart(@north, @south)
  claim rules.read_differently(@north, @south)
  claim rules.took_turns(@north, @south)
  claim (@behind is :north) == rules.is_norths_turn(@north, @south)
  claim match @behind {
    :north => spelled(@north) + @overhang.bytes == spelled(@south)
    :south => spelled(@south) + @overhang.bytes == spelled(@north)
  }

pub type Refusal = finished | other_letters | same_reading | unlisted

pub fn River.new() -> River {
  claim result.north.is_empty() and result.south.is_empty()

  River {}
}

pub fn River.opened_with(first: Word) -> River {
  claim result.north == [first] and result.south.is_empty()

  River { north: [first], behind: :south, overhang: first }
}

pub fn River.words_on(self, bank: Bank) -> [Word] {
  if bank is :north { @north } else { @south }
}

pub fn River.has(self, word: Word) -> Bool { @north.has(word) or @south.has(word) }

pub fn River.is_finished(self) -> Bool {
  claim result == rules.end_together(@north, @south)

  @overhang.is_empty() and not @north.is_empty()
}

// Whether these letters and the overhang are the same, as far as the shorter of them reaches.
pub fn River.agrees_with(self, letters: Str) -> Bool {
  claim result == rules.could_match(@north, @south, letters)

  letters.starts_with(@overhang) or @overhang.starts_with(letters)
}

// Says why a word wouldn't fit, even if it were listed.
pub fn River.refusal(self, word: Word) -> Refusal? {
  claim (result is none) == rules.fits(@north, @south, word)

  if @is_finished() { return :finished }
  if not @agrees_with(word) { return :other_letters }
  if @south.is_empty() and word == @overhang { return :same_reading }
  none
}

pub fn River.play(edit self, word: Word, listed: WordList) {
  claim succeeds == (listed.has(word) and rules.fits(old @north, old @south, word))
  claim if fails {
    self == old self
  } else if rules.is_norths_turn(old @north, old @south) {
    @north == old @north + [word] and @south == old @south
  } else {
    @south == old @south + [word] and @north == old @north
  }

  if @refusal(word) is some(reason) { fail reason }
  if not listed.has(word) { fail Refusal.unlisted }

  match @behind {
    :north => @north.push(word)
    :south => @south.push(word)
  }

  if word.size > @overhang.size { @behind = @behind.opposite() }
  if word.size == @overhang.size { @behind = :north }
  @overhang = overhang_after(@overhang, word)
}

// What sticks out once a word that fits has been played against this overhang.
pub fn overhang_after(overhang: Str, word: Str) -> Str {
  if word.size > overhang.size { word[overhang.size..] } else { overhang[word.size..] }
}

pub fn River.is_dead_end(self, listed: WordList) -> Bool {
  claim result == rules.is_dead_end(@north, @south, listed)

  not @is_finished() and listed.all(word => @refusal(word) is not none)
}

// The number of letters that both banks have reached.
pub fn River.length(self) -> Size {
  claim result == rules.length(@north, @south)

  min(letter_count(@north), letter_count(@south))
}

fn letter_count(bank: [Word]) -> Size {
  claim result == spelled(bank).size

  bank.sum(word => word.size)
}

// Where a bank's last word begins.
fn last_break(bank: [Word]) -> Size {
  require not bank.is_empty()

  letter_count(bank[..bank.size - 1])
}

// Removes the word that was played last, and returns it.
pub fn River.take_back(edit self) -> Word? {
  claim (result is none) == (old @north).is_empty()
  claim match result {
    none => self == old self
    some(word) => if rules.is_norths_turn(@north, @south) {
      old @north == @north + [word] and old @south == @south
    } else {
      old @south == @south + [word] and old @north == @north
    }
  }

  if @north.is_empty() { return none }

  // Each word begins further downstream than the one before it, except for South's first.
  is_souths = not @south.is_empty() and last_break(@south) >= last_break(@north)
  word = if is_souths { @south.pop() } else { @north.pop() }
  @behind = if is_souths { :south } else { :north }
  @overhang = overhang_after(@north.join(""), @south.join(""))
  word
}

// This is only here for its claim, that `take_back` exactly undoes `play`.
pub fn played_and_taken_back(take river: River, word: Word, listed: WordList) -> (River, Word?) {
  claim if succeeds { result.0 == old river and result.1 == some(word) }

  river.play(word, listed)
  taken = river.take_back()
  (river, taken)
}
