// English spelling rules for regular endings, so that the built-in list only has to give stems.
// A word that these would misspell has its forms written out in words/other.txt.
import ./words { Word }

// A noun's plural, or a verb's third person.
pub fn with_s(stem: Word) -> Word {
  if ["s", "x", "z", "ch", "sh"].any(end => stem.ends_with(end)) { return "{stem}es" }
  if ends_in_consonant_y(stem) { return "{stem.trim_suffix("y")}ies" }
  "{stem}s"
}

pub fn with_ing(stem: Word) -> Word {
  if stem.strip_suffix("ie") is some(start) { return "{start}ying" }
  if ["ee", "oe", "ye"].any(end => stem.ends_with(end)) { return "{stem}ing" }
  "{before_vowel(stem)}ing"
}

// Adds -ed, -er or -est.
pub fn with_e_ending(stem: Word, ending: Word) -> Word {
  if ends_in_consonant_y(stem) { return "{stem.trim_suffix("y")}i{ending}" }
  "{before_vowel(stem)}{ending}"
}

// Drops a final e, or doubles the consonant that closes a short syllable: hoping, but hopping.
fn before_vowel(stem: Word) -> Text {
  if is_one_short_syllable(stem) { stem + stem.last_bytes(1) } else { stem.trim_suffix("e") }
}

fn is_one_short_syllable(stem: Word) -> Bool {
  letters = stem.replace("qu", "q")
  letters.bytes.find_where(is_vowel) == letters.size - 2 and not "aeiouwxy".has(stem[stem.size - 1])
}

fn ends_in_consonant_y(stem: Word) -> Bool {
  stem.bytes is [.., before, 'y'] and not is_vowel(before)
}

fn is_vowel(letter: u8) -> Bool { "aeiou".has(letter) }
