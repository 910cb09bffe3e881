// The file in which a player extends the word list.
import file_details
import io
import settings
import ./word_format
import ./words { Parsed, Word }

pub fn usual_folder() -> Path {
  settings.path("XDG_DATA_HOME/spaces-have-moved")
    else settings.path("LOCALAPPDATA/spaces-have-moved")
    else settings.path("HOME/.local/share/spaces-have-moved")
    else fail settings.invalid("HOME", "it isn't set, so name a file with --words")
}

// A file that the player named, or the usual one, whose folder is made when it's first needed.
pub type Place = named(Path) | usual(folder: Path)

fn Place.file(self) -> Path {
  match self {
    :named(file) => file
    :usual(folder) => "{folder}/words.txt"
  }
}

pub fn load(place: Place) -> Parsed {
  claim never uses files except [files.read]
  claim before io.read(path, _) { path.display() == place.file().display() }
  claim if succeeds {
    (any io.read(_, _) returned contents {
      not word_format.is_refused(contents)
        and words.spellings(result.words) == word_format.in_file(contents)
    }) or (io.read failed io.Error { reason: :missing, .. } and result.words.is_empty())
  } else {
    io.read failed _ or any io.read(_, _) returned contents { word_format.is_refused(contents) }
  }

  contents = io.read(place.file()) catch io.Error { reason: :missing, .. } { return Parsed {} }
  check_encoding(place, contents)
  words.parse(contents.utf8_lossy())
}

// The file is replaced whole, because a crash during an append could leave part of a word, which
// would then count as a word.
pub fn save(place: Place, word: Word) {
  claim never uses files except [io.make_folders, io.update]
  claim if succeeds {
    any io.update(path, _, _, _) returned _ { path.display() == place.file().display() }
  }

  if place is :usual(folder) { io.make_folders(folder) }
  io.update(place.file(), wait: 2s, contents => {
    // If this fails, `update` leaves the file as it was.
    claim fails == word_format.is_refused(contents else [])
    claim if succeeds {
      (contents else []).is_prefix_of(result)
        and not word_format.is_refused(result)
        and word_format.in_file(result) == word_format.in_file(contents else []) + [word.bytes]
    }

    check_encoding(place, contents else [])
    with_word(contents else [], word)
  })
}

// If this returns, the file doesn't have the word. A missing file stays missing. A missing folder
// is a failure, since it may come back with the word.
pub fn remove(place: Place, word: Word) {
  claim never uses files except [io.update, load, check_folder]
  claim if succeeds {
    (any io.update(path, _, _, _) returned _ { path.display() == place.file().display() })
      or any load(_) returned loaded { not loaded.words.has(word) }
  }

  // A missing folder reads as an empty file, so a read alone doesn't show that the word is gone.
  claim if succeeds {
    after load(_) returned _ { check_folder returned _ }
  }

  check_folder(place)  // At the end of a link, `update` would only say that access is denied.
  io.update(place.file(), wait: 2s, found => {
    claim fails == (found is none or word_format.is_refused(found else []))
    claim if succeeds {
      not word_format.is_refused(result)
        and word_format.in_file(result)
          == word_format.all_but(word_format.in_file(found else []), word)
    }

    contents = found else fail io.error(place.file(), :missing)
    check_encoding(place, contents)
    words.without(contents, word)
  }) catch e {
    // A file that can't be written may not need to be. After other failures, the word could seem to
    // be gone and still come back after a power cut.
    is_unwritable = e.reason is :missing | :denied | :read_only
    if not is_unwritable or load(place).words.has(word) { fail e }
    check_folder(place)
  }
}

// Fails unless the file's folder is there, at the end of any links. The limits in package.stet
// don't list that folder, so it can only be reached through the file's name.
fn check_folder(place: Place) {
  claim never uses files except [files.read, FileInfo.open_parent]

  file = place.file()
  if io.stat(file) is not none { return }

  // A link into a missing folder is reported as denied.
  target = file_details.resolve_link(file) catch io.Error { reason: :denied, .. } {
    fail io.error(file, :missing)
  }

  if FileInfo.open_parent(target, :read) is :failed(reason) { fail io.error(file, reason) }
}

// UTF-16 begins with a byte-order mark, or else shows by the zero byte in each plain letter.
fn check_encoding(place: Place, contents: [u8]) {
  if contents is [0xff, 0xfe, ..] | [0xfe, 0xff, ..] or contents.has(0) {
    fail io.error(place.file(), :not_utf8)
  }
}

// What the player can do about a file that can't be used. It follows the failure's own words.
pub fn advice(failure: io.Error) -> LogLine {
  if failure.reason is :not_utf8 { ", so save it as UTF-8" } else { "" }
}

fn with_word(contents: [u8], word: Word) -> List<u8> {
  claim contents.is_prefix_of(result)
  claim word_format.in_file(result) == word_format.in_file(contents) + [word.bytes]

  separator = if contents.is_empty() or contents.ends_with("\n") { "" } else { "\n" }
  proof word_format.own_line_adds_just_its_word(
    contents,
    separator.bytes + word.bytes + ['\n'],
    word,
  )
  concat([contents, "{separator}{word}\n"])
}
