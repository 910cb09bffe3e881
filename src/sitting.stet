// What typing and pasting have to do to the river and the draft. It's only for claims.
import ./rules
import ./words { Word, WordList }

pub spec data Sitting {
  north: List<Word>,
  south: List<Word>,
  draft: List<u8>,
  is_refused: Bool = false,
}

pub spec fn with_draft(now: Sitting, draft: [u8]) -> Sitting {
  Sitting { north: now.north, south: now.south, draft }
}

pub spec fn with_word(now: Sitting, word: Word) -> Sitting {
  if rules.is_norths_turn(now.north, now.south) {
    Sitting { north: now.north + [word], south: now.south, draft: [] }
  } else {
    Sitting { north: now.north, south: now.south + [word], draft: [] }
  }
}

// A draft that's listed and fits goes on the bank that's behind. Any other stays where it is.
pub spec fn after_playing(now: Sitting, listed: WordList) -> Sitting {
  if now.draft.size == 0 { return now }
  entry = listed.keys().first_where(word => word.bytes == now.draft)
  if entry is some(word) and rules.fits(now.north, now.south, word) {
    with_word(now, word)
  } else {
    Sitting { ..now, is_refused: true }
  }
}

pub spec fn after_typing(now: Sitting, char: Char, listed: WordList) -> Sitting {
  if char.is_space() { return after_playing(now, listed) }
  if rules.end_together(now.north, now.south) { return now }
  match char {
    'a'..='z' => with_draft(now, now.draft + [u8(Int(char))])
    'A'..='Z' => with_draft(now, now.draft + [u8(Int(char) + 32)])
    else => now
  }
}

// A paste is typed as far as its first refused word.
pub spec fn after_pasting(now: Sitting, chars: [Char], listed: WordList) -> Sitting {
  decreases chars.size

  char = chars.first() else return now
  next = after_typing(now, char, listed)
  if char.is_space() and next.is_refused { next } else { after_pasting(next, chars[1..], listed) }
}
