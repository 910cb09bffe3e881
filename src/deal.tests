import ./helpers { list_of }
import ./model

test "a deal is never the crossing that's shown" (seed: u64) {
  var rng = random.new(seed)
  listed = list_of("heart hear tone one")
  shown = Crossing.named("heart", "tone", listed)
  expect another(shown, listed, edit rng) == Crossing.named("hear", "tone", listed)
}

test "a deal goes by the par on the whole list, but only has built-in words" (seed: u64) {
  var rng = random.new(seed)
  listed = list_of("heart hear tone one heartone")
  expect another(none, listed, edit rng) == Crossing.named("heart", "tone", listed)
  expect another(none, list_of("heart hear tone one heartone hearttone"), edit rng) is none
}

test "no word that ends a solution is skipped" (codes: [u8; 6]) {
  listed = Set.of(codes.map(model.small_word))
  for goal in listed {
    expect could_end_a_bank(goal, listed) or Crossing.all_to(goal, listed).is_empty()
  }
}
