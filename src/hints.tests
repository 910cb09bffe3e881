import ./built_in
import ./helpers { list_of, river_of }
import ./model { Banks, small_word }

fn outlooks(list: Str, moves: Str, goal: Word? = none) -> List<(Text, Outlook)> {
  listed = list_of(list)
  find(river_of(moves, listed), listed, goal).map(hint => (hint.word, hint.outlook))
}

test "each word that fits has its outlook" {
  list = "a an no on nice ice next"
  expect outlooks(list, "a an") == [("nice", :narrows), ("no", :open_water), ("next", :no_finish)]
  expect outlooks(list, "a an nice") == [("ice", :finishes)]
  expect outlooks(list, "a an nice ice") == []
}

test "a loop with no way out isn't open water" {
  expect outlooks("a an no on", "a an") == [("no", :no_finish)]
}

test "an opening word can't be finished by itself" {
  expect outlooks("zebra", "") == [("zebra", :no_finish)]
}

test "the goal can end either bank, but doesn't count once its bank has played again" {
  list = "a an no on nice ice next"
  expect outlooks(list, "a an", each("nice", "ice"))
    == [("nice", :shortest), ("no", :longer), ("next", :no_way)]
  expect outlooks(list, "a an nice", each("nice", "ice")) == [("ice", :solves)]
  expect outlooks(list, "a an nice", each("a", "an")) == [("ice", :no_way)]
}

test "following the first hint finishes a river on the built-in list" {
  listed = built_in.list()
  var river = river_of(each("the", "river", "spaces", "island"), listed)
  steps = find(river, listed)[0].words_to_finish else panic("it can't be finished")
  for _ in 0..=steps { river.play(find(river, listed)[0].word, listed) }
  expect river.is_finished()
}

// The model only plays words on real rivers. It returns each number of further words, up to
// `limit`, with which the river could be finished.
fn finishing_lengths(start: River, listed: WordList, limit: Int) -> List<Int> {
  var lengths = List<Int>(), rivers: List<River> = [start]
  for length in 0..=limit {
    if rivers.any(river => river.is_finished()) { lengths.push(length) }
    var by_overhang = Map<Text, River>()
    for river in rivers {
      for word in listed {
        if played(river, word, listed) is some(next) { by_overhang[next.overhang] = next }
      }
    }

    rivers = by_overhang.values()
  }

  lengths
}

fn played(take river: River, word: Word, listed: WordList) -> River? {
  river.play(word, listed) catch _ { return none }
  river
}

fn model_hint(next: River, word: Word, listed: WordList) -> Hint {
  // An overhang is the end of some word, so a way that has more steps than this goes round a loop.
  positions = listed.keys().sum(entry => entry.size) + 1
  lengths = finishing_lengths(next, listed, 2 * positions)
  shortest = lengths.first() else return Hint { word, outlook: :no_finish, words_to_finish: none }
  var outlook = Outlook.narrows
  if shortest == 0 { outlook = :finishes }
  if lengths.any(length => length > positions) { outlook = :open_water }
  Hint { word, outlook, words_to_finish: shortest }
}

test "the hints match a model that tries every word" (codes: [u8; 5], moves: [u8; 3]) {
  listed = Set.of(codes.map(small_word))
  var river = River.new()
  for move in moves {
    expected = listed.keys()
      .sorted()
      .filter_map(word => { model_hint(try played(river, word, listed), word, listed) })
    expect find(river, listed).sorted_by(hint => hint.word[..]) == expected
    if expected.is_empty() { return }
    river.play(expected[Int(move) % expected.size].word, listed)
  }
}

test "a crossing's hints match a model that tries every word" (
  codes: [u8; 7],
  goal_choice: u8,
  moves: [u8; 5],
) {
  listed = Set.of(codes.map(small_word))
  texts = listed.map(word => "{word}")
  goal = listed.key_at(Int(goal_choice) % listed.size)
  var river = River.new(), banks = Banks {}
  for move in moves {
    found = find(river, listed, goal)
    rows =
      crossing_rows.map(row => found.filter(hint => hint.outlook == row).map(hint => hint.word))
    expect rows == banks.hint_rows(goal, texts).map(((_, row)) => row)
    if found.is_empty() { return }
    word = found[Int(move) % found.size].word
    river.play(word, listed)
    banks = banks.and_then(word)
  }
}
