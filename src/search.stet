// Finds the listed words that fit, and where each of them leads.
import ./river { River, overhang_after }
import ./words { Word, WordList }

// `words_to_finish` is the fewest words that would end the river after this one. It's endless if
// there's a loop on some way to that end.
pub data Route { word: Word, words_to_finish: Int?, is_endless: Bool }

// All that decides which words can come next. If the overhang is the whole of the first word, that
// word can't answer it. `has_goal` says that the goal is the last word of a bank that isn't behind.
data Position { overhang: Text, is_first_word: Bool = false, has_goal: Bool }

fn Position.of(river: River, goal: Word?) -> Position {
  Position {
    overhang: river.overhang,
    is_first_word: river.south.is_empty() and not river.north.is_empty(),
    has_goal: river.words_on(river.behind.opposite()).last() is some(word) and goal == word,
  }
}

fn Position.after(self, word: Word, goal: Word?) -> Position {
  Position {
    overhang: overhang_after(@overhang, word),
    is_first_word: @overhang.is_empty(),
    has_goal: (word.size >= @overhang.size and goal == word)
      or (word.size <= @overhang.size and @has_goal),
  }
}

// The positions that can be reached, each known by its index. `sources` has, for each position,
// where every move into it comes from.
type Chart { positions: Set<Position>, sources: List<List<Int>> }

// The index of the position at which the banks have ended together, with the goal if there is one.
const finish = 0

// Has a route for each listed word that fits, in alphabetical order. If there's a goal, a finish
// only counts if that's the last word of a bank.
pub fn routes(river: River, listed: WordList, goal: Word?) -> List<Route> {
  sorted = listed.keys().sorted()
  fitting = sorted.filter(word => river.refusal(word) is none)
  start = Position.of(river, goal)
  end = Position { overhang: "", has_goal: goal is not none }
  var chart = Chart { positions: Set.of([end]), sources: [[]] }
  arrivals = fitting.map(word => chart.index_of(start.after(word, goal)))
  chart.explore(sorted, goal)

  distances = chart.distances_to_finish()
  is_endless = chart.endless(distances)
  List.filled_by(fitting.size, index => Route {
    word: fitting[index],
    words_to_finish: distances[arrivals[index]],
    is_endless: is_endless[arrivals[index]],
  })
}

pub fn fewest_words(routes: [Route]) -> Int? {
  routes.filter_map(route => route.words_to_finish).min()
}

// Adds the position if it's new.
fn Chart.index_of(edit self, take position: Position) -> Int {
  if @positions.position(position) is some(index) { return index }
  @positions.put(position)
  @sources.push([])
  @sources.size - 1
}

// Follows every move from every position, including those that it comes across.
fn Chart.explore(edit self, sorted: [Word], goal: Word?) {
  var index = finish + 1
  while index < @positions.size {
    position = copy @positions.key_at(index)
    for word in position.moves(sorted) {
      next = @index_of(position.after(word, goal))
      @sources[next].push(index)
    }

    index += 1
  }
}

// The words that fit. An empty overhang is a finish here, since the search starts after a word.
fn Position.moves(self, sorted: [Word]) -> List<Word> {
  if @overhang.is_empty() { return [] }
  var moves = agreeing_words(sorted, @overhang)
  if @is_first_word { moves.retain(word => word != @overhang) }
  moves
}

// The words that the overhang starts with, and those that start with it.
fn agreeing_words(sorted: [Word], overhang: Str) -> List<Word> {
  // Each word in `longer` begins with the letters that have been looked at, and has more.
  var found = List<Word>(), longer = sorted
  for at, letter in overhang.bytes {
    longer = longer[longer.partition_point(word => word[at] < letter)..]
    longer = longer[..longer.partition_point(word => word[at] == letter)]
    if longer.first() is some(word) and word.size == at + 1 {
      found.push(word)
      longer = longer[1..]
    }
  }

  found.extend(longer)
  found
}

// Searches breadth first, backward from the finish.
fn Chart.distances_to_finish(self) -> List<Int?> {
  var distances: List<Int?> = List.filled(@sources.size, none)
  var queue = Deque<(Int, Int)>()
  distances[finish] = 0
  queue.push_back((finish, 0))
  while queue.pop_front() is some((index, distance)) {
    for source in @sources[index] {
      if distances[source] is none {
        distances[source] = distance + 1
        queue.push_back((source, distance + 1))
      }
    }
  }

  distances
}

// Says which positions have a loop on some way to the finish. Working backward, a position is
// closed once each of its moves that could finish leads to a closed one. A loop never closes.
fn Chart.endless(self, distances: [Int?]) -> List<Bool> {
  var open_moves = List.filled(@sources.size, 0)
  for index, sources in @sources {
    if distances[index] is none { continue }
    for source in sources { open_moves[source] += 1 }
  }

  var closed: List<Int> = [finish]
  while closed.pop() is some(index) {
    for source in @sources[index] {
      open_moves[source] -= 1
      if open_moves[source] == 0 { closed.push(source) }
    }
  }

  open_moves.map(count => count > 0)
}
