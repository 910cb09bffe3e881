// Deals a crossing at random.
import random { Rng }
import ./built_in
import ./crossing { Crossing }
import ./words { Word, WordList }

pub spec fn is_fair(puzzle: Crossing) -> Bool {
  puzzle.first != puzzle.goal
    and 3 <= puzzle.par <= 6
    and every word in [puzzle.first, puzzle.goal] {
      built_in.list().has(word) and 4 <= word.size <= 8
    }
}

// Returns none if the list leaves nothing to deal but `shown`.
pub fn another(shown: Crossing?, listed: WordList, edit rng: Rng) -> Crossing? {
  claim if result is some(puzzle) {
    is_fair(puzzle) and listed.has(puzzle.first) and puzzle.has_true_par(listed) and shown != puzzle
  }

  ends = built_in.list().filter(word => 4 <= word.size <= 8)
  var goals = ends.keys()
  rng.shuffle(edit goals)
  for goal in goals {
    if not could_end_a_bank(goal, listed) { continue }
    fair = Crossing.all_to(goal, listed).filter(
      puzzle => ends.has(puzzle.first)
        and puzzle.first != goal
        and 3 <= puzzle.par <= 6
        and shown != puzzle
    )
    if rng.choice(fair) is some(puzzle) { return puzzle }
  }

  none
}

// At a finish, one bank's last word ends with the other's. This saves a search for most words.
fn could_end_a_bank(goal: Word, listed: WordList) -> Bool {
  listed.has(goal)
    and listed.any(word => word != goal and (word.ends_with(goal) or goal.ends_with(word)))
}
