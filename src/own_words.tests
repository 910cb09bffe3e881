// Saves and removes words on a fake disk.
import system { FakeDisk }
import tasks

with Fs, Disk, FileInfo, FileControl = FakeDisk.new()

// What a file that's edited by hand, or damaged, might be made of.
type Piece =
  | word
  | capitals
  | comment
  | space
  | line_feed
  | carriage_return
  | mark
  | utf16_mark(is_big_endian: Bool)
  | byte(u8)

fn Piece.bytes(self) -> List<u8> {
  match self {
    :word => concat(["rill"])
    :capitals => concat(["Weir"])
    :comment => ['#']
    :space => [' ']
    :line_feed => ['\n']
    :carriage_return => ['\r']
    :mark => concat(["\u{feff}"])
    :utf16_mark(is_big_endian) => if is_big_endian { [0xfe, 0xff] } else { [0xff, 0xfe] }
    :byte(byte) => [byte]
  }
}

// Saving

test "any file is refused and left alone, or gains just the saved words" (pieces: List<Piece>) {
  place = Place.named("mine.txt")
  contents = pieces.flat_map(piece => piece.bytes())
  io.save("mine.txt", contents)
  if contents is [0xff, 0xfe, ..] | [0xfe, 0xff, ..] or contents.has(0) {
    expect load(place) fails io.Error { reason: :not_utf8, .. }
    expect save(place, "oxbow") fails io.Error { reason: :not_utf8, .. }
    expect io.read("mine.txt") == contents
    return
  }

  before = load(place)
  save(place, "oxbow")
  save(place, "a")
  expect load(place) == Parsed { ..before, words: before.words + ["oxbow", "a"] }
}

test "three saves at once lose no word" {
  place = Place.named("mine.txt")
  added: List<Word> = ["oxbow", "sluice", "weir"]
  io.save("mine.txt", "rill")
  simulate(only: [], () => { _ = tasks.map(added, word => save(place, word)) })
  expect load(place).words.sorted() == ["oxbow", "rill", "sluice", "weir"]
}

// Removing

test "any file is refused and left alone, or loses just the removed word" (pieces: List<Piece>) {
  place = Place.named("mine.txt")
  contents = pieces.flat_map(piece => piece.bytes())
  io.save("mine.txt", contents)
  before = load(place) catch io.Error { reason: :not_utf8, .. } {
    expect remove(place, "weir") fails io.Error { reason: :not_utf8, .. }
    expect io.read("mine.txt") == contents
    return
  }

  remove(place, "weir")
  expect load(place).words == before.words.filter(word => word != "weir")
  expect io.read("mine.txt").size
    == contents.size - "weir".size * before.words.count(word => word == "weir")
}

test "removing a word makes no file or folder" {
  remove(Place.named("mine.txt"), "weir")
  expect remove(Place.usual("data"), "weir") fails io.Error { reason: :missing, .. }
  expect io.list_names(".") == []
}

test "a file that can't be changed only stops the removal of a word that it has" {
  place = Place.usual("data")
  save(place, "rill")
  is_full = each(true, false)
  if is_full { Fs.free_bytes = 0 } else { file_details.chmod("data", 0o555) }

  remove(place, "weir")
  expect remove(place, "rill") fails io.Error { .. }
  expect io.read_text("data/words.txt") == "rill\n"
}

test "removals and saves at once lose no other word" {
  place = Place.named("mine.txt")
  changed: List<Word> = ["oxbow", "sluice", "weir"]
  io.save("mine.txt", "oxbow rill weir")
  simulate(only: [], () => {
    _ = tasks.map(changed, word => if word == "sluice" {
      save(place, word)
    } else {
      remove(place, word)
    })
  })

  expect io.read_text("mine.txt") == " rill \nsluice\n"
}

test "whatever fails, a removal is all or nothing, and one that succeeds outlasts a power cut" {
  io.save("mine.txt", "weir rill Weir\n")
  var is_removed = false
  simulate(
    () => for _ in 0..2 {
      remove(Place.named("mine.txt"), "weir") catch _ { continue }
      is_removed = true
      break
    }
  )

  Disk.restart(each(0..9))
  left = io.read_text("mine.txt")
  expect left == " rill \n" or (left == "weir rill Weir\n" and not is_removed)
}

test "a removal that wasn't synced doesn't pass for done once the disk is full" {
  io.save("mine.txt", "weir rill Weir\n")
  faults = "error(Disk.sync_yielding, 2, failed(other)), errors(Disk.open, 1, failed(full))"
  simulate(replay: faults, () => {
    expect remove(Place.named("mine.txt"), "weir") fails io.Error { reason: :other, .. }
    expect remove(Place.named("mine.txt"), "weir") fails io.Error { reason: :full, .. }
  })
}

// Ways to name a/b/words.txt.
fn each_way_to_file() -> Place {
  io.make_folders("home")
  file_details.make_symlink("a", "to-a")
  file_details.make_symlink("a/b", "to-b")
  file_details.make_symlink("../to-a/b/words.txt", "home/words.txt")
  file_details.make_symlink("home/words.txt", "to-link")
  folder = system.any_path(each("a/b", "to-a/b", "to-b", "home"))
  each(Place.usual(folder), Place.named("{folder}/words.txt"), Place.named("to-link"))
}

test "whichever folder is away, and however it's reached, a word is only removed if it's gone" {
  save(Place.usual("a/b"), "zorb")
  place = each_way_to_file()
  folder = system.any_path(each("a", "a/b"))
  io.rename(folder, "away")
  if each(false, true) { file_details.chmod("home", 0o555) }
  expect remove(place, "zorb") fails io.Error { reason: :missing, .. }
  expect not io.exists(folder)

  io.rename("away", folder)
  expect load(place).words == ["zorb"]
  remove(place, "zorb")
  expect io.read_text("a/b/words.txt") == "\n"

  io.remove("a/b/words.txt")
  remove(place, "zorb")
  expect io.list_names("a/b") == []
}

test "a folder that goes away during a removal doesn't make it pass for done" {
  place = Place.usual("data")
  save(place, "zorb")
  var results = List<Bool>()
  simulate(only: [], () => {
    results = tasks.map([true, false], is_game => {
      if is_game {
        remove(place, "zorb") catch _ { return false }
      } else {
        io.rename("data", "away")
      }

      true
    })
  })

  if results[0] { expect io.read_text("away/words.txt") == "\n" }
  expect not io.exists("data")
}
