// Finds the listed words that fit, and where each of them leads.
import ./river { River, overhang_after }
import ./rules { north_after, south_after }
import ./proofs/spot { Spot }
import ./words { Word, WordList }

part proofs/search

// `words_to_finish` is the fewest words that would end the river after this one. It's endless if
// there's a loop on some way to that end.
pub data Route { word: Word, words_to_finish: Int?, is_endless: Bool }

// All that decides which words can come next. If the overhang is the whole of the first word, that
// word can't answer it. `has_goal` says that the goal is the last word of a bank that isn't behind.
data Position { overhang: Text, is_first_word: Bool = false, has_goal: Bool }

fn Position.of(river: River, goal: Word?) -> Position {
  claim river.is_finished() or result.spot() == spot.of(river.north, river.south, goal)

  Position {
    overhang: river.overhang,
    is_first_word: river.south.is_empty() and not river.north.is_empty(),
    has_goal: river.words_on(river.behind.opposite()).last() is some(word) and goal == word,
  }
}

fn Position.after(self, word: Word, goal: Word?) -> Position {
  claim result.spot() == spot.next(@spot(), word, goal)

  Position {
    overhang: overhang_after(@overhang, word),
    is_first_word: @overhang.is_empty(),
    has_goal: (word.size >= @overhang.size and goal == word)
      or (word.size <= @overhang.size and @has_goal),
  }
}

// The positions that can be reached, each known by its index. `sources` has, for each position,
// where every move into it comes from.
type Chart { positions: Set<Position>, sources: List<List<Int>> }
  claim @positions.size == @sources.size

// The index of the position at which the banks have ended together, with the goal if there is one.
const finish = 0

pub spec fn are_for_fitting_words(
  routes: [Route],
  north: [Word],
  south: [Word],
  listed: WordList,
) -> Bool {
  every word: Word {
    (any route in routes { route.word == word })
      == (listed.has(word) and rules.fits(north, south, word))
  }
}

pub spec fn are_exact(
  routes: [Route],
  north: [Word],
  south: [Word],
  goal: Word,
  listed: WordList,
) -> Bool {
  every route in routes {
    rules.is_fewest(
      route.words_to_finish,
      north_after(north, south, route.word),
      south_after(north, south, route.word),
      goal,
      listed,
    )
  }
}

// Has a route for each listed word that fits, in alphabetical order. If there's a goal, a finish
// only counts if that's the last word of a bank.
pub fn routes(river: River, listed: WordList, goal: Word?) -> List<Route> {
  claim are_for_fitting_words(result, river.north, river.south, listed)
  claim if goal is some(wanted) { are_exact(result, river.north, river.south, wanted, listed) }

  sorted = listed.keys().sorted()
  fitting = sorted.filter(word => river.refusal(word) is none)
  prove every word: Word {
    fitting.has(word) == (listed.has(word) and rules.fits(river.north, river.south, word))
  }

  start = Position.of(river, goal)
  end = Position { overhang: "", has_goal: goal is not none }
  spec end_spot = end.spot()
  var chart = Chart { positions: Set.of([end]), sources: [[]] }
  var arrivals = List<Int>()
  for count, word in fitting {
    invariant chart.is_at(finish, end_spot) and chart.is_explored(0, sorted, goal)
    invariant arrivals.size == count and every at in 0..count {
      chart.is_at(arrivals[at], spot.next(start.spot(), fitting[at], goal))
    }

    arrivals.push(chart.index_of(start.after(word, goal)))
  }

  chart.explore(sorted, goal)

  distances = chart.distances_to_finish()
  is_endless = chart.endless(distances)
  proof if goal is some(wanted) {
    prove chart.is_measured(distances, sorted, wanted, listed)
    prove every at in 0..fitting.size {
      0 <= arrivals[at] < distances.size
        and rules.is_fewest(
          distances[arrivals[at]],
          north_after(river.north, river.south, fitting[at]),
          south_after(river.north, river.south, fitting[at]),
          wanted,
          listed,
        )
    } by {
      spot.same_move(river.north, river.south, fitting[at], wanted)
      distance_is_fewest(
        chart,
        distances,
        sorted,
        wanted,
        listed,
        arrivals[at],
        north_after(river.north, river.south, fitting[at]),
        south_after(river.north, river.south, fitting[at]),
      )
    }
  }

  found = List.filled_by(fitting.size, index => Route {
    word: fitting[index],
    words_to_finish: distances[arrivals[index]],
    is_endless: is_endless[arrivals[index]],
  })

  prove every at in 0..fitting.size { found[at].word == fitting[at] }
  found
}

pub fn fewest_words(routes: [Route]) -> Int? {
  claim result is none or any route in routes { route.words_to_finish == result }
  claim every route in routes {
    if route.words_to_finish is some(count) { result is some(fewest) and fewest <= count }
  }

  routes.filter_map(route => route.words_to_finish).min()
}

// Adds the position if it's new.
fn Chart.index_of(edit self, take position: Position) -> Int {
  claim @grew_from(old self) and @is_at(result, (old position).spot())
  claim every from: Int {
    every to: Spot { @has_move(from, to) == (old self).has_move(from, to) }
  }

  if @positions.position(position) is some(index) { return index }
  @positions.put(position)
  @sources.push([])
  @sources.size - 1
}

fn Chart.add_move(edit self, source: Int, take position: Position) {
  claim @grew_from(old self)
  claim every from: Int {
    every to: Spot {
      @has_move(from, to)
        == ((old self).has_move(from, to) or (from == source and to == (old position).spot()))
    }
  }

  index = @index_of(position)
  @sources[index].push(source)
}

// Follows every move from every position, including those that it comes across.
fn Chart.explore(edit self, sorted: [Word], goal: Word?) {
  proved require is_ascending(sorted) and @is_explored(0, sorted, goal)
  claim @grew_from(old self) and @is_explored(@positions.size, sorted, goal)

  var index = 0
  while index < @positions.size {
    // The chart has every move from the positions before this one.
    invariant 0 <= index <= @positions.size
      and @grew_from(old self)
      and @is_explored(index, sorted, goal)

    @add_moves(index, sorted, goal)
    index += 1
  }
}

fn Chart.add_moves(edit self, index: Int, sorted: [Word], goal: Word?) {
  require 0 <= index < @positions.size
  proved require is_ascending(sorted)
  spec place = (old @positions).key_at(index).spot()
  claim @grew_from(old self)
  claim every from: Int {
    every to: Spot {
      @has_move(from, to)
        == ((old self).has_move(from, to) or (from == index and leads_to(place, to, sorted, goal)))
    }
  }

  position = copy @positions.key_at(index)
  moves = position.moves(sorted)
  for count, word in moves {
    invariant every from: Int {
      every to: Spot {
        @has_move(from, to)
          == ((old self).has_move(from, to)
            or (from == index and any at in 0..count { spot.next(place, moves[at], goal) == to }))
      }
    }

    @add_move(index, position.after(word, goal))
  }
}

// The words that fit. An empty overhang is a finish here, since the search starts after a word.
fn Position.moves(self, sorted: [Word]) -> List<Word> {
  proved require is_ascending(sorted)
  claim every word: Word {
    result.has(word) == (sorted.has(word) and spot.allows(@spot(), word))
  }

  if @overhang.is_empty() { return [] }
  var moves = agreeing_words(sorted, @overhang)
  if @is_first_word { moves.retain(word => word != @overhang) }
  moves
}

// The words that the overhang starts with, and those that start with it.
fn agreeing_words(sorted: [Word], overhang: Str) -> List<Word> {
  proved require is_ascending(sorted)
  claim every word: Word {
    result.has(word) == (sorted.has(word) and spot.agree(overhang, word))
  }

  // Each word in `longer` begins with the letters that have been looked at, and has more.
  var found = List<Word>(), longer = sorted
  for at, letter in overhang.bytes {
    invariant every word: Word {
      found.has(word)
        == (sorted.has(word) and word.size <= at and word.bytes.is_prefix_of(overhang))
    }

    invariant every word: Word {
      longer.has(word)
        == (sorted.has(word) and word.size > at and word.bytes[..at] == overhang.bytes[..at])
    }

    longer = with_letter(longer, at, letter)
    proof prefix_is_first(longer, overhang.bytes[..at + 1])
    if longer.first() is some(word) and word.size == at + 1 {
      found.push(word)
      longer = longer[1..]
    }
  }

  found.extend(longer)
  found
}

// Of some words that are alike before `at`, those that have this letter there.
fn with_letter(alike: [Word], at: Size, letter: u8) -> [Word] {
  proved require is_ascending(alike)
  proved require every word in alike { word.size > at }
  proved require every word in alike { word.bytes[..at] == alike[0].bytes[..at] }
  claim is_ascending(result)
  claim every word: Word { result.has(word) == (alike.has(word) and word[at] == letter) }

  rest = alike[alike.partition_point(word => word[at] < letter)..]
  rest[..rest.partition_point(word => word[at] == letter)]
}

// Searches breadth first, backward from the finish.
fn Chart.distances_to_finish(self) -> List<Int?> {
  claim are_reached(result, @sources)
  claim every index in 0..@sources.size { is_settled(result, @sources, index) }

  var distances: List<Int?> = List.filled(@sources.size, none)
  distances[finish] = 0
  var furthest: List<Int> = [finish], distance = 0
  while not furthest.is_empty() {
    furthest = @step_back(furthest, distance, edit distances)
    distance += 1
  }

  distances
}

// Measures the positions that are one move further from the finish than these, and returns them.
fn Chart.step_back(self, furthest: [Int], distance: Int, edit distances: List<Int?>) -> List<Int> {
  proved require is_measured_to(distance, furthest, distances, @sources)
  claim is_measured_to(distance + 1, result, distances, @sources)

  var next = List<Int>()
  for done, index in furthest {
    for source in @sources[index] {
      // Only the positions in `next` have been given a distance, and none is too short.
      invariant are_marked(next, distance + 1, old distances, distances)
        and are_reached(distances, @sources)

      // The moves into the earlier positions stay measured.
      invariant every at in 0..done {
        every other in @sources[furthest[at]] { is_within(distances, other, distance + 1) }
      }

      if distances[source] is none {
        distances[source] = distance + 1
        next.push(source)
      }
    }
  }

  next
}

// Says which positions have a loop on some way to the finish. Working backward, a position is
// closed once each of its moves that could finish leads to a closed one. A loop never closes.
fn Chart.endless(self, distances: [Int?]) -> List<Bool> {
  var open_moves = List.filled(@sources.size, 0)
  for index, sources in @sources {
    if distances[index] is none { continue }
    for source in sources { open_moves[source] += 1 }
  }

  var closed: List<Int> = [finish]
  while closed.pop() is some(index) {
    for source in @sources[index] {
      open_moves[source] -= 1
      if open_moves[source] == 0 { closed.push(source) }
    }
  }

  open_moves.map(count => count > 0)
}
