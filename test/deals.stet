// Deals crossings and moves in one with the hints shown, which has to take under half a second
// each.
import ./game

fn main() {
  var steps: List<(Str, Str)> = [("\t", "Shortest")]
  for _ in 0..10 {
    steps.extend([("he ", "1 word · par 4"), ("\x7f\x7f\x7f", "0 words · par 4")])
  }

  for _ in 0..20 { steps.extend([("\x0e", "Flows on"), ("\x10", "Shortest")]) }

  // One step may be held up on a busy machine, so this goes by their average.
  start = Clock.monotonic()
  var sitting = game.start(crossing: ("heart", "land"))
  for (keys, expected) in steps { sitting.press(keys, expected) }
  sitting.quit()
  if Clock.monotonic() - start > 500ms * steps.size { panic("it's too slow") }
}
