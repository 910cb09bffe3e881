// Why no river of listed words solves a crossing under par.
part of crossing

// The river can be played again from its first word, so a solution from here gives one from there.
pub proof fn can_be_replayed(
  more: Int,
  north: [Word],
  south: [Word],
  goal: Word,
  listed: WordList,
) {
  require spot.is_river(north, south), north.size > 0, rules.are_listed(north, south, listed)
  require rules.can_solve_in(more, north, south, goal, listed)
  decreases north.size + south.size
  claim rules.can_solve_in(north.size + south.size - 1 + more, [north[0]], [], goal, listed)

  if south.size > 0 {
    (upper, lower) = (north[..north.size - 1], south[..south.size - 1])

    // The word that was played last is the one that begins further downstream.
    if rules.spelled(lower).size >= rules.spelled(upper).size {
      prove spot.is_river(north, lower)
      one_word_earlier(more, north, lower, south[south.size - 1], goal, listed)
      can_be_replayed(more + 1, north, lower, goal, listed)
    } else {
      prove spot.is_river(upper, south)
      one_word_earlier(more, upper, south, north[north.size - 1], goal, listed)
      can_be_replayed(more + 1, upper, south, goal, listed)
    }
  }
}

proof fn one_word_earlier(
  more: Int,
  north: [Word],
  south: [Word],
  word: Word,
  goal: Word,
  listed: WordList,
) {
  require listed.has(word), rules.fits(north, south, word)
  require rules.can_solve_in(
    more,
    rules.north_after(north, south, word),
    rules.south_after(north, south, word),
    goal,
    listed,
  )
  claim rules.can_solve_in(more + 1, north, south, goal, listed)
}
