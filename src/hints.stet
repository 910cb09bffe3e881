// Sorts the listed words that fit by where each of them leads.
import ./river { River }
import ./search { Route }
import ./words { WordList }

pub type Outlook =
  | finishes    // The banks end together with this word.
  | open_water  // The river can go on for as long as you like, and still be finished.
  | narrows     // It can be finished, but it can't go on for ever first.
  | no_finish   // It can't be finished, though it may not be a dead end yet.

// `words_to_finish` is the fewest words that would end the river after this one.
pub data Hint { word: Text, outlook: Outlook, words_to_finish: Int? }

// Has a hint for each listed word that fits. Those nearest to a finish come first, then short ones.
pub fn find(river: River, listed: WordList) -> List<Hint> {
  routes = search.routes(river, listed)
  var hints = routes.map(route => Hint {
    word: route.word,
    outlook: outlook_of(route),
    words_to_finish: route.words_to_finish,
  })

  hints.sort_by(hint => (hint.words_to_finish else Int.max_value(), hint.word.size))
  hints
}

fn outlook_of(route: Route) -> Outlook {
  match route.words_to_finish {
    none => :no_finish
    some(0) => :finishes
    some(_) => if route.is_endless { :open_water } else { :narrows }
  }
}
