fn forms(stems: Str, form: fn(Word) -> Word) -> Text {
  words.parse(stems).words.map(form).join(" ")
}

test "plurals" {
  expect forms("bank marsh box ferry bay", with_s) == "banks marshes boxes ferries bays"
}

test "-ing" {
  expect forms("flow wade swim quit rain open see dye tie fly", with_ing)
    == "flowing wading swimming quitting raining opening seeing dyeing tying flying"
}

test "-ed and -est" {
  expect forms("row hope hop ferry play fix tie", stem => with_e_ending(stem, "ed"))
    == "rowed hoped hopped ferried played fixed tied"
  expect forms("deep wide wet muddy", stem => with_e_ending(stem, "est"))
    == "deepest widest wettest muddiest"
}
