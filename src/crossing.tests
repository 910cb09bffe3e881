import ./built_in
import ./helpers { list_of }
import ./model { Banks, small_word }

fn par_of(from: Str, to: Str) -> Int { Crossing.named(from, to, built_in.list()).par }

test par_of {
  "heart", "tone"      => 3
  "HEART", "land"      => 4
  "notable", "notable" => 2
}

test "a crossing needs listed words and a solution" {
  expect par_of("heart", "zorb") fails :unlisted("zorb")
  expect par_of(each("zorb", "", "can't", "no table"), "tone") fails :unlisted(_)
  expect par_of("heart", "quiz") fails :no_solution(_, _)
}

test "the first word can't be its own solution" {
  expect Crossing.between("zebra", "zebra", list_of("zebra")) is none
}

test "par matches a model that tries every word, for each pair in a list" (codes: [u8; 6]) {
  listed = Set.of(codes.map(small_word))
  texts = listed.map(word => "{word}")
  for first in listed {
    for goal in listed {
      expect Crossing.between(first, goal, listed)?.par
        == Banks { north: [first] }.words_to_solve(goal, texts)
    }
  }
}

test "the crossings to a goal are those that are found one by one" (codes: [u8; 6]) {
  listed = Set.of(codes.map(small_word))
  for goal in listed {
    expect Crossing.all_to(goal, listed)
      == listed.keys().sorted().filter_map(first => Crossing.between(first, goal, listed))
  }
}
