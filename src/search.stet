// Finds the listed words that fit, and where each of them leads.
import ./river { River, overhang_after }
import ./words { Word, WordList }

// `words_to_finish` is the fewest words that would end the river after this one. It's endless if
// there's a loop on some way to that end.
pub data Route { word: Word, words_to_finish: Int?, is_endless: Bool }

// All that decides which words can come next. If the overhang is the whole of the first word, that
// word can't answer it.
data Position { overhang: Text, is_first_word: Bool = false }

// The positions that can be reached, each known by its index. `sources` has, for each position,
// where every move into it comes from.
type Chart { positions: Set<Position>, sources: List<List<Int>> }

// The index of the position at which the banks have ended together.
const finish = 0

// Has a route for each listed word that fits, in alphabetical order.
pub fn routes(river: River, listed: WordList) -> List<Route> {
  sorted = listed.keys().sorted()
  fitting = sorted.filter(word => river.refusal(word) is none)
  var chart = Chart { positions: Set.of([Position { overhang: "" }]), sources: [[]] }
  arrivals = fitting.map(word => chart.index_of(Position {
    overhang: overhang_after(river.overhang, word),
    is_first_word: river.north.is_empty(),
  }))

  chart.explore(sorted)

  distances = chart.distances_to_finish()
  is_endless = chart.endless(distances)
  List.filled_by(fitting.size, index => Route {
    word: fitting[index],
    words_to_finish: distances[arrivals[index]],
    is_endless: is_endless[arrivals[index]],
  })
}

// Adds the position if it's new.
fn Chart.index_of(edit self, take position: Position) -> Int {
  if @positions.position(position) is some(index) { return index }
  @positions.put(position)
  @sources.push([])
  @sources.size - 1
}

// Follows every move from every position, including those that it comes across.
fn Chart.explore(edit self, sorted: [Word]) {
  var index = finish + 1
  while index < @positions.size {
    position = copy @positions.key_at(index)
    for word in agreeing_words(sorted, position.overhang) {
      if position.is_first_word and word == position.overhang { continue }
      next = @index_of(Position { overhang: overhang_after(position.overhang, word) })
      @sources[next].push(index)
    }

    index += 1
  }
}

// The words that the overhang starts with, and those that start with it.
fn agreeing_words(sorted: [Word], overhang: Str) -> List<Word> {
  // Each word in `longer` begins with the letters that have been looked at, and has more.
  var found = List<Word>(), longer = sorted
  for at, letter in overhang.bytes {
    longer = longer[longer.partition_point(word => word[at] < letter)..]
    longer = longer[..longer.partition_point(word => word[at] == letter)]
    if longer.first() is some(word) and word.size == at + 1 {
      found.push(word)
      longer = longer[1..]
    }
  }

  found.extend(longer)
  found
}

// Searches breadth first, backward from the finish.
fn Chart.distances_to_finish(self) -> List<Int?> {
  var distances: List<Int?> = List.filled(@sources.size, none)
  var queue = Deque<(Int, Int)>()
  distances[finish] = 0
  queue.push_back((finish, 0))
  while queue.pop_front() is some((index, distance)) {
    for source in @sources[index] {
      if distances[source] is none {
        distances[source] = distance + 1
        queue.push_back((source, distance + 1))
      }
    }
  }

  distances
}

// Says which positions have a loop on some way to the finish. Working backward, a position is
// closed once each of its moves that could finish leads to a closed one. A loop never closes.
fn Chart.endless(self, distances: [Int?]) -> List<Bool> {
  var open_moves = List.filled(@sources.size, 0)
  for index, sources in @sources {
    if distances[index] is none { continue }
    for source in sources { open_moves[source] += 1 }
  }

  var closed: List<Int> = [finish]
  while closed.pop() is some(index) {
    for source in @sources[index] {
      open_moves[source] -= 1
      if open_moves[source] == 0 { closed.push(source) }
    }
  }

  open_moves.map(count => count > 0)
}
