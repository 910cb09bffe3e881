// A puzzle: from a first word, finish the river with a goal as the last word of either bank.
import ./river { River }
import ./rules
import ./search
import ./proofs/spot
import ./words { Word, WordList }

part proofs/par

pub type Crossing {
  pub readonly first: Word,
  pub readonly goal: Word,
  // The fewest words that can solve it, not counting the first.
  pub readonly par: Int,
}

// It can be solved in exactly par words, and never in fewer.
pub spec fn Crossing.has_true_par(self, listed: WordList) -> Bool {
  rules.is_fewest(@par, [@first], [], @goal, listed)
}

pub type Problem = unlisted(Text) | no_solution(first: Word, goal: Word)

pub Problem is Shown {
  fn text(self) -> LogLine {
    match self {
      :unlisted(word) => "{word} isn't in the word list"
      :no_solution(first, goal) => "there's no solution from {first} to {goal}"
    }
  }
}

// The crossing that the player asked for, in letters of either case.
pub fn Crossing.named(from: Str, to: Str, listed: WordList) -> Crossing {
  claim succeeds == any first in listed {
    any goal in listed {
      first == from.lower_ascii()
        and goal == to.lower_ascii()
        and not rules.is_fewest(none, [first], [], goal, listed)
    }
  }

  claim if succeeds {
    result.has_true_par(listed)
      and result.first == from.lower_ascii()
      and result.goal == to.lower_ascii()
  }

  first = listed_word(from, listed)
  goal = listed_word(to, listed)
  Crossing.between(first, goal, listed) else fail Problem.no_solution(first, goal)
}

fn listed_word(text: Str, listed: WordList) -> Word {
  if Word.of(text.lower_ascii()) is some(word) and listed.has(word) { return word }
  fail Problem.unlisted(text)
}

// There's none if it can't be solved.
pub fn Crossing.between(first: Word, goal: Word, listed: WordList) -> Crossing? {
  claim if result is some(puzzle) { puzzle.first == first and puzzle.goal == goal }
  claim rules.is_fewest(result?.par, [first], [], goal, listed)

  routes = search.routes(River.opened_with(first), listed, goal)
  par = search.fewest_words(routes).map(after_next => 1 + after_next)
  proof search.best_route_is_fewest(routes, par, [first], [], goal, listed)
  Crossing { first, goal, par: try par }
}

// Every crossing that has this goal. One search from an empty river finds them all.
pub fn Crossing.all_to(goal: Word, listed: WordList) -> List<Crossing> {
  claim every puzzle in result {
    listed.has(puzzle.first) and puzzle.goal == goal and puzzle.has_true_par(listed)
  }

  search.routes(River.new(), listed, goal)
    .filter_map(route => Crossing { first: route.word, goal, par: try route.words_to_finish })
}

pub fn Crossing.is_solved_by(self, river: River) -> Bool {
  claim result == rules.is_solved(river.north, river.south, @goal)

  river.is_finished() and (river.north.last() == @goal or river.south.last() == @goal)
}
