// The word list that comes with the game: everyday English, without names or abbreviations.
import ./inflect { with_e_ending, with_ing, with_s }
import ./words { Word, WordList }

const nouns: Str = embed "words/nouns.txt"
const verbs: Str = embed "words/verbs.txt"
const strong_verbs: Str = embed "words/strong-verbs.txt"
const adjectives: Str = embed "words/adjectives.txt"
const other: Str = embed "words/other.txt"

pub fn list() -> WordList {
  var listed = Set.of(entries(other))
  for noun in entries(nouns) { listed.extend([noun, with_s(noun)]) }
  for verb in entries(strong_verbs) { listed.extend([verb, with_s(verb), with_ing(verb)]) }
  for verb in entries(verbs) {
    listed.extend([verb, with_s(verb), with_ing(verb), with_e_ending(verb, "ed")])
  }

  for adjective in entries(adjectives) {
    listed.extend([adjective, with_e_ending(adjective, "er"), with_e_ending(adjective, "est")])
  }

  listed
}

fn entries(file: Str) -> List<Word> { words.parse(file).words }
