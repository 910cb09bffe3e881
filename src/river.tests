import ./helpers { list_of, river_of }

fn listed() -> WordList { list_of("a able no not notable tab table zebra") }

fn after(moves: Str) -> River { river_of(moves, listed()) }

test "no table is not able, whichever bank reads which" {
  river = after("no not table able")
  expect river.north == ["no", "table"] and river.south == ["not", "able"]
  expect river.is_finished()
  expect after("not no table able").south == ["no", "table"]
}

test "the letters that stick out pass the turn to the other bank" {
  expect (after("").behind, after("").overhang) == (:north, "")
  expect (after("no").behind, after("no").overhang) == (:south, "no")
  expect (after("no not").behind, after("no not").overhang) == (:north, "t")
}

test "a bank that's still behind plays again" {
  river = after("notable no")
  expect (river.behind, river.overhang) == (:south, "table")
  expect after("notable no table").is_finished()
}

test "each refusal has its reason" {
  expect after("no table") fails :other_letters
  expect after("no no") fails :same_reading
  expect after("no nose") fails :unlisted
  expect after("no not table able a") fails :finished
}

test "it's a dead end when no listed word fits" {
  expect after("notable no tab").is_dead_end(listed())
  expect not after("notable no tab").is_dead_end(list_of("lemon"))
  expect River.new().is_dead_end(Set())
}

test "an opening word that only itself could answer is a dead end" {
  expect after("zebra").is_dead_end(listed())
}

test "the start, the finish and an overhang that only shorter words fit aren't dead ends" {
  expect not after(each("", "no not table able", "notable")).is_dead_end(listed())
}

test "words are taken back in the opposite order, even after the finish" {
  var river = after("notable no table")
  expect river.take_back() == "table" and river == after("notable no")
  expect river.take_back() == "no" and river == after("notable")
  expect river.take_back() == "notable" and river == River.new()
  expect river.take_back() is none and river == River.new()
}
