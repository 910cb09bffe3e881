// Sorts the listed words that fit by where each of them leads.
import ./river { River }
import ./search { Route }
import ./words { Word, WordList }

pub type Outlook =
  | finishes    // The banks end together with this word.
  | open_water  // The river can go on for as long as you like, and still be finished.
  | narrows     // It can be finished, but it can't go on for ever first.
  | no_finish   // It can't be finished, though it may not be a dead end yet.
  | solves      // The banks end together with this word, and one of them ends in the goal.
  | shortest    // It begins a shortest solution.
  | longer      // It begins a solution, but another word begins a shorter one.
  | no_way      // It begins no solution.

// A river's hints have one of these sets of outlooks, each of which is a row on the screen.
pub const row_count = 4
pub const ordinary_rows: [Outlook; row_count] = [:finishes, :open_water, :narrows, :no_finish]
pub const crossing_rows: [Outlook; row_count] = [:solves, :shortest, :longer, :no_way]

// `words_to_finish` is the fewest words that would finish the river, or solve it, after this one.
pub data Hint { word: Text, outlook: Outlook, words_to_finish: Int? }

// Has a hint for each listed word that fits. Those nearest to a finish come first, then short ones.
pub fn find(river: River, listed: WordList, goal: Word? = none) -> List<Hint> {
  routes = search.routes(river, listed, goal)
  fewest = search.fewest_words(routes)
  var hints = routes.map(route => Hint {
    word: route.word,
    outlook: if goal is none { ordinary_outlook(route) } else { crossing_outlook(route, fewest) },
    words_to_finish: route.words_to_finish,
  })

  hints.sort_by(hint => (hint.words_to_finish else Int.max_value(), hint.word.size))
  hints
}

fn ordinary_outlook(route: Route) -> Outlook {
  match route.words_to_finish {
    none => :no_finish
    some(0) => :finishes
    some(_) => if route.is_endless { :open_water } else { :narrows }
  }
}

fn crossing_outlook(route: Route, fewest: Int?) -> Outlook {
  match route.words_to_finish {
    none => :no_way
    some(0) => :solves
    some(count) => if count == fewest { :shortest } else { :longer }
  }
}
