// Makes word lists and rivers for the tests.
import ./model { Banks }
import ./river { River }
import ./words { WordList }

pub fn list_of(text: Str) -> WordList { Set.of(words.parse(text).words) }

// Plays each word of `moves` in turn, and fails if one is refused.
pub fn river_of(moves: Str, listed: WordList) -> River {
  var river = River.new()
  for word in words.parse(moves).words { river.play(word, listed) }
  river
}

pub fn banks_of(river: River) -> Banks {
  Banks { north: river.north.map(word => "{word}"), south: river.south.map(word => "{word}") }
}
