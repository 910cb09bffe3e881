// Adds or removes one of the player's own words, in the word file and in the game together.
import ./app { App }
import ./own_words
import ./words { Word }

pub fn add_word(edit app: App, place: own_words.Place) {
  // A word never seems to have been added unless it was saved.
  claim before App.add_and_play(_, added) { own_words.save(_, added) returned _ }

  // Only a draft that fits and isn't listed is saved, and once it's saved it's always added.
  claim before own_words.save(_, saved) { (old app).word_to_add() == some(saved) }
  claim after own_words.save(_, saved) returned _ { App.add_and_play(_, saved) called }

  word = app.word_to_add() else return
  own_words.save(place, word) catch e {
    app.tell(:file_failed(:save, e))
    return
  }

  app.add_and_play(word)
}

// The game may refuse and the file may fail, so the word leaves a copy of the game first.
pub fn remove_word(edit app: App, place: own_words.Place) {
  // Only the draft leaves the file, and only once the player has been asked.
  claim before own_words.remove(_, gone) {
    (old app).is_asking() and gone == (old app).board.draft and (old app).can_remove(gone)
  }

  // If the game can do without the word, one press asks and the next tries the file.
  spec is_removable = Word.of((old app).board.draft) is some(typed) and (old app).can_remove(typed)
  claim if is_removable and (old app).is_asking() { own_words.remove called }
  claim if not app.board.draft.is_empty() {
    app.is_asking() == (is_removable and not (old app).is_asking())
  }

  // The game loses the word, and says so, exactly when the file has lost it.
  claim if not app.board.draft.is_empty() {
    (app.messages.notice is some(:removed)) == (own_words.remove returned _)
  }

  claim every own_words.remove(_, gone) returned _ { app.is_without(gone, old app) }
  claim own_words.remove returned _ or app.differs_only_in_notice(old app)

  word = Word.of(app.board.draft) else return
  var without_word = copy app
  without_word.remove(word) catch reason {
    app.tell(:kept(reason))
    return
  }

  if not app.is_asking() {
    app.tell(:question)
    return
  }

  own_words.remove(place, word) catch e {
    app.tell(:file_failed(:removal, e))
    return
  }

  app = without_word
}
