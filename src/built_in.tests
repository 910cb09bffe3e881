test "every entry is a word" {
  expect words.parse(each(nouns, verbs, strong_verbs, adjectives, other)).skipped_lines == []
}

test "the list has stems and their forms" {
  listed = list()
  expect listed.size > 14_000
  for word in entries("a i no table not able rivers ferried swimming swam deepest") {
    expect listed.has(word)
  }
}

test "it has no stray letters, and no regular forms of irregular words" {
  listed = list()
  expect listed.count(word => word.size == 1) == 2
  for word in entries("swimmed childs gooder admited potatos") { expect not listed.has(word) }
}

test "a listed verb's everyday forms count, and their misspellings don't" {
  listed = list()
  forms = entries("rebuilt overheard undertook undertaken controlling abetted allotting")
  expect forms.filter(form => not listed.has(form)) == []
  for word in entries("rebuilded controling") { expect not listed.has(word) }
}
