// The rules of the game, as SPEC.md words them. They're only for claims, and share nothing with the
// code that they judge.
import ./words { Word, WordList }

// A bank's letters, without its spaces.
pub spec fn spelled(bank: [Word]) -> [u8] { bank.flat_map(word => word.bytes) }

// Both banks spell the same letters as far as the shorter one reaches.
pub spec fn spell_alike(north: [Word], south: [Word]) -> Bool {
  spelled(north).is_prefix_of(spelled(south)) or spelled(south).is_prefix_of(spelled(north))
}

// If a word of each bank ends at the same place, neither bank goes on from there.
pub spec fn break_apart(north: [Word], south: [Word]) -> Bool {
  every i in 1..=north.size {
    every j in 1..=south.size {
      if spelled(north[..i]).size == spelled(south[..j]).size {
        i == north.size and j == south.size
      }
    }
  }
}

pub spec fn read_differently(north: [Word], south: [Word]) -> Bool {
  north.size == 0 or north != south
}

pub spec fn are_lawful(north: [Word], south: [Word]) -> Bool {
  spell_alike(north, south) and break_apart(north, south) and read_differently(north, south)
}

// North also plays when the banks are level.
pub spec fn is_norths_turn(north: [Word], south: [Word]) -> Bool {
  spelled(north).size <= spelled(south).size
}

// A word fits if the rules still hold once it's on the bank that's behind.
pub spec fn fits(north: [Word], south: [Word], word: Word) -> Bool {
  if is_norths_turn(north, south) {
    are_lawful(north + [word], south)
  } else {
    are_lawful(north, south + [word])
  }
}

pub spec fn end_together(north: [Word], south: [Word]) -> Bool {
  north.size > 0 and spelled(north).size == spelled(south).size
}

pub spec fn length(north: [Word], south: [Word]) -> Int {
  min(spelled(north).size, spelled(south).size)
}

pub spec fn is_dead_end(north: [Word], south: [Word], listed: WordList) -> Bool {
  not end_together(north, south) and every word in listed { not fits(north, south, word) }
}

pub spec fn is_playable(north: [Word], south: [Word], letters: Str, listed: WordList) -> Bool {
  Word.of(letters) is some(word) and listed.has(word) and fits(north, south, word)
}

// The banks would still spell alike with these letters on the one that's behind.
pub spec fn could_match(north: [Word], south: [Word], letters: [u8]) -> Bool {
  (behind, ahead) = if is_norths_turn(north, south) { (north, south) } else { (south, north) }
  (spelled(behind) + letters).is_prefix_of(spelled(ahead))
    or spelled(ahead).is_prefix_of(spelled(behind) + letters)
}

// North opened, and a bank has only added to its words while it was behind.
pub spec fn took_turns(north: [Word], south: [Word]) -> Bool {
  (north.size > 0 or south.size == 0) and was_behind(north, south) and was_behind(south, north)
}

pub spec fn was_behind(bank: [Word], other: [Word]) -> Bool {
  bank.size <= 1 or spelled(bank[..bank.size - 1]).size < spelled(other).size
}

pub spec fn are_listed(north: [Word], south: [Word], listed: WordList) -> Bool {
  (every word in north { listed.has(word) }) and every word in south { listed.has(word) }
}

pub spec fn is_solved(north: [Word], south: [Word], goal: Word) -> Bool {
  end_together(north, south) and (north.last() == goal or south.last() == goal)
}

pub spec fn north_after(north: [Word], south: [Word], word: Word) -> [Word] {
  if is_norths_turn(north, south) { north + [word] } else { north }
}

pub spec fn south_after(north: [Word], south: [Word], word: Word) -> [Word] {
  if is_norths_turn(north, south) { south } else { south + [word] }
}

// Playing exactly this many more words can solve it.
pub spec fn can_solve_in(
  count: Int,
  north: [Word],
  south: [Word],
  goal: Word,
  listed: WordList,
) -> Bool {
  decreases count

  if count <= 0 { return count == 0 and is_solved(north, south, goal) }
  any word in listed {
    fits(north, south, word)
      and can_solve_in(
        count - 1,
        north_after(north, south, word),
        south_after(north, south, word),
        goal,
        listed,
      )
  }
}

// It can be solved in this many more words and never in fewer, or if that's none, not at all.
pub spec fn is_fewest(
  fewest: Int?,
  north: [Word],
  south: [Word],
  goal: Word,
  listed: WordList,
) -> Bool {
  (if fewest is some(enough) { can_solve_in(enough, north, south, goal, listed) })
    and every count: Int {
      if can_solve_in(count, north, south, goal, listed) {
        fewest is some(least) and least <= count
      }
    }
}
