// Why a chart's distances are the fewest words that solve a crossing.
part of search

spec fn Position.spot(self) -> Spot {
  Spot { overhang: @overhang.bytes, is_first_word: @is_first_word, has_goal: @has_goal }
}

spec fn Chart.is_at(self, index: Int, place: Spot) -> Bool {
  0 <= index < @positions.size and @positions.key_at(index).spot() == place
}

// The chart has a move from the position at this index to that spot.
spec fn Chart.has_move(self, from: Int, to: Spot) -> Bool {
  any index in 0..@sources.size { @is_at(index, to) and @sources[index].has(from) }
}

// Some word makes that move.
spec fn Chart.is_move(self, from: Int, to: Spot, sorted: [Word], goal: Word?) -> Bool {
  0 <= from < @positions.size and leads_to(@positions.key_at(from).spot(), to, sorted, goal)
}

spec fn leads_to(from: Spot, to: Spot, list: [Word], goal: Word?) -> Bool {
  any word in list {
    spot.allows(from, word) and spot.next(from, word, goal) == to
  }
}

spec fn Chart.grew_from(self, earlier: Chart) -> Bool {
  earlier.positions.size <= @positions.size and every index in 0..earlier.positions.size {
    @positions.key_at(index) == earlier.positions.key_at(index)
  }
}

// It has every move from the first `count` positions, and no other.
spec fn Chart.is_explored(self, count: Int, sorted: [Word], goal: Word?) -> Bool {
  every from: Int {
    every to: Spot {
      @has_move(from, to) == (from < count and @is_move(from, to, sorted, goal))
    }
  }
}

spec fn is_within(distances: [Int?], index: Int, limit: Int) -> Bool {
  0 <= index < distances.size and distances[index] is some(distance) and distance <= limit
}

// No distance is too short: there's a move to a position that's one nearer.
spec fn are_reached(distances: [Int?], sources: [List<Int>]) -> Bool {
  distances.size == sources.size
    and distances.size > finish
    and distances[finish] == 0
    and every index in 1..distances.size {
      if distances[index] is some(distance) {
        distance > 0 and any next in 0..sources.size {
          sources[next].has(index) and distances[next] is some(nearer) and nearer == distance - 1
        }
      }
    }
}

// No move into this position is a shortcut.
spec fn is_settled(distances: [Int?], sources: [List<Int>], index: Int) -> Bool {
  if 0 <= index < min(distances.size, sources.size) and distances[index] is some(distance) {
    every source in sources[index] { is_within(distances, source, distance + 1) }
  }
}

// The search has got as far as `distance`, and `furthest` has just the positions that are that far.
spec fn is_measured_to(
  distance: Int,
  furthest: [Int],
  distances: [Int?],
  sources: [List<Int>],
) -> Bool {
  distance >= 0
    and are_reached(distances, sources)
    and (every index in furthest {
      0 <= index < distances.size and distances[index] is some(known) and known == distance
    })
    and every index in 0..distances.size {
      if distances[index] is some(known) {
        if known < distance {
          is_settled(distances, sources, index)
        } else {
          known == distance and furthest.has(index)
        }
      }
    }
}

// Just these positions have changed, from having no distance to having this one.
spec fn are_marked(marked: [Int], distance: Int, before: [Int?], now: [Int?]) -> Bool {
  now.size == before.size
    and (every index in marked {
      0 <= index < now.size
        and before[index] is none
        and now[index] is some(known)
        and known == distance
    })
    and every index in 0..now.size { now[index] == before[index] or marked.has(index) }
}

spec fn Chart.is_measured(
  self,
  distances: [Int?],
  sorted: [Word],
  goal: Word,
  listed: WordList,
) -> Bool {
  @is_at(finish, Spot { overhang: [], is_first_word: false, has_goal: true })
    and @is_explored(@positions.size, sorted, goal)
    and are_reached(distances, @sources)
    and (every index in 0..@sources.size { is_settled(distances, @sources, index) })
    and every word: Word { sorted.has(word) == listed.has(word) }
}

proof fn distance_is_enough(
  chart: Chart,
  distances: [Int?],
  sorted: [Word],
  goal: Word,
  listed: WordList,
  index: Int,
  place: Spot,
  count: Int,
) {
  require chart.is_measured(distances, sorted, goal, listed), chart.is_at(index, place)
  require distances[index] is some(distance) and distance == count
  decreases count
  claim spot.can_solve_in(count, place, goal, listed)

  if index != finish {
    prove every next in 0..chart.sources.size {
      if chart.sources[next].has(index)
          and distances[next] is some(nearer)
          and nearer == count - 1 {
        spot.can_solve_in(count, place, goal, listed)
      }
    } by {
      to = chart.positions.key_at(next).spot()
      distance_is_enough(chart, distances, sorted, goal, listed, next, to, count - 1)
      prove chart.has_move(index, to)
      prove leads_to(place, to, sorted, goal)
    }
  }
}

proof fn distance_is_least(
  chart: Chart,
  distances: [Int?],
  sorted: [Word],
  goal: Word,
  listed: WordList,
  index: Int,
  place: Spot,
  count: Int,
) {
  require chart.is_measured(distances, sorted, goal, listed), chart.is_at(index, place)
  require spot.can_solve_in(count, place, goal, listed)
  decreases count
  claim is_within(distances, index, count)

  if count > 0 {
    prove every word in listed {
      if spot.allows(place, word)
          and spot.can_solve_in(count - 1, spot.next(place, word, goal), goal, listed) {
        is_within(distances, index, count)
      }
    } by {
      to = spot.next(place, word, goal)
      prove every next in 0..chart.sources.size {
        if chart.is_at(next, to) and chart.sources[next].has(index) {
          is_within(distances, index, count)
        }
      } by {
        distance_is_least(chart, distances, sorted, goal, listed, next, to, count - 1)
      }
    }
  }
}

proof fn distance_is_fewest(
  chart: Chart,
  distances: [Int?],
  sorted: [Word],
  goal: Word,
  listed: WordList,
  index: Int,
  north: [Word],
  south: [Word],
) {
  require chart.is_measured(distances, sorted, goal, listed)
  require spot.is_river(north, south),
    north.size > 0,
    chart.is_at(index, spot.of(north, south, goal))
  claim rules.is_fewest(distances[index], north, south, goal, listed)

  place = spot.of(north, south, goal)
  if distances[index] is some(distance) {
    distance_is_enough(chart, distances, sorted, goal, listed, index, place, distance)
    spot.same_solutions(distance, north, south, goal, listed)
  }

  prove every count: Int {
    if rules.can_solve_in(count, north, south, goal, listed) { is_within(distances, index, count) }
  } by {
    // A solution of the river is one of its spot, and so the chart has it.
    spot.same_solutions(count, north, south, goal, listed)
    distance_is_least(chart, distances, sorted, goal, listed, index, place, count)
  }
}

spec fn is_ascending(list: [Word]) -> Bool {
  every later in 0..list.size {
    every earlier in 0..later { list[earlier] < list[later] }
  }
}

proof fn prefix_is_first(list: [Word], prefix: [u8]) {
  require is_ascending(list)
  require every word in list {
    word.size >= prefix.size and word.bytes[..prefix.size] == prefix
  }

  claim every index in 1..list.size { list[index].size > prefix.size }

  prove every index in 1..list.size { list[index].size > prefix.size } by {
    less_past(list[0].bytes, list[index].bytes, prefix.size)
  }
}

// An unsolved river needs one word more than its best route does.
pub proof fn best_route_is_fewest(
  routes: [Route],
  fewest: Int?,
  north: [Word],
  south: [Word],
  goal: Word,
  listed: WordList,
) {
  require are_for_fitting_words(routes, north, south, listed),
    are_exact(routes, north, south, goal, listed)
  require not rules.is_solved(north, south, goal)
  require if fewest is some(least) {
    any route in routes { route.words_to_finish is some(count) and least == count + 1 }
  }

  require every route in routes {
    if route.words_to_finish is some(count) { fewest is some(least) and least <= count + 1 }
  }

  claim rules.is_fewest(fewest, north, south, goal, listed)

  prove every route in routes {
    if route.words_to_finish is some(count) {
      rules.can_solve_in(count + 1, north, south, goal, listed)
    }
  } by {
    prove listed.has(route.word) and rules.fits(north, south, route.word)
  }
}
