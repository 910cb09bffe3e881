// Why the search can forget all of a river but its end. It's only for proofs.
import ../rules { north_after, south_after, spelled }
import ../words { Word, WordList }

// What a search's Position stands for.
pub spec data Spot { overhang: List<u8>, is_first_word: Bool, has_goal: Bool }

pub spec fn of(north: [Word], south: [Word], goal: Word?) -> Spot {
  (upper, lower) = (spelled(north), spelled(south))
  Spot {
    overhang: sticking_out(upper, lower),
    is_first_word: north.size > 0 and south.size == 0,
    has_goal: goal is not none
      and ((upper.size >= lower.size and north.last() == goal)
        or (lower.size >= upper.size and south.last() == goal)),
  }
}

pub spec fn sticking_out(first: [u8], second: [u8]) -> [u8] {
  if first.size >= second.size { first[second.size..] } else { second[first.size..] }
}

pub spec fn agree(first: [u8], second: [u8]) -> Bool {
  first.is_prefix_of(second) or second.is_prefix_of(first)
}

pub spec fn allows(spot: Spot, word: Word) -> Bool {
  spot.overhang.size > 0
    and agree(spot.overhang, word.bytes)
    and not (spot.is_first_word and word.bytes == spot.overhang)
}

pub spec fn next(spot: Spot, word: Word, goal: Word?) -> Spot {
  Spot {
    overhang: sticking_out(spot.overhang, word.bytes),
    is_first_word: spot.overhang.size == 0,
    has_goal: (word.size >= spot.overhang.size and goal == word)
      or (word.size <= spot.overhang.size and spot.has_goal),
  }
}

pub spec fn can_solve_in(count: Int, spot: Spot, goal: Word, listed: WordList) -> Bool {
  decreases count

  if count <= 0 {
    return count == 0 and spot == Spot { overhang: [], is_first_word: false, has_goal: true }
  }

  any word in listed {
    allows(spot, word) and can_solve_in(count - 1, next(spot, word, goal), goal, listed)
  }
}

pub spec fn is_river(north: [Word], south: [Word]) -> Bool {
  rules.are_lawful(north, south) and rules.took_turns(north, south)
}

// A river can be solved in just the numbers of words that its spot can.
pub proof fn same_solutions(
  count: Int,
  north: [Word],
  south: [Word],
  goal: Word,
  listed: WordList,
) {
  require is_river(north, south), north.size > 0
  decreases count
  claim rules.can_solve_in(count, north, south, goal, listed)
    == can_solve_in(count, of(north, south, goal), goal, listed)

  if count > 0 {
    prove every word in listed {
      rules.fits(north, south, word) == allows(of(north, south, goal), word)
    } by {
      same_words_fit(north, south, word, goal)
    }

    prove every word in listed {
      if rules.fits(north, south, word) {
        rules.can_solve_in(
          count - 1,
          north_after(north, south, word),
          south_after(north, south, word),
          goal,
          listed,
        ) == can_solve_in(count - 1, next(of(north, south, goal), word, goal), goal, listed)
      }
    } by {
      // The word takes the river and its spot to the same place, with one word fewer to go.
      same_move(north, south, word, goal)
      same_solutions(
        count - 1,
        north_after(north, south, word),
        south_after(north, south, word),
        goal,
        listed,
      )
    }
  }
}

pub proof fn same_move(north: [Word], south: [Word], word: Word, goal: Word) {
  require is_river(north, south), rules.fits(north, south, word)

  spec new_north = north_after(north, south, word)
  spec new_south = south_after(north, south, word)
  claim is_river(new_north, new_south) and new_north.size > 0
  claim of(new_north, new_south, goal) == next(of(north, south, goal), word, goal)
}

proof fn same_words_fit(north: [Word], south: [Word], word: Word, goal: Word) {
  require is_river(north, south), north.size > 0
  claim rules.fits(north, south, word) == allows(of(north, south, goal), word)

  spot = of(north, south, goal)
  prove rules.could_match(north, south, word) == agree(spot.overhang, word)
  if rules.fits(north, south, word) {
    prove rules.could_match(north, south, word)
    prove (north + [word])[..north.size] == north and south[..south.size] == south
    prove spot.overhang.size > 0
    prove not (spot.is_first_word and word.bytes == spot.overhang)
  }
}
