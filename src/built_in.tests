test "every entry is a word" {
  expect words.parse(each(nouns, verbs, strong_verbs, adjectives, other)).skipped_lines == []
}

test "the list has stems and their forms" {
  listed = list()
  expect listed.size > 14_000
  for word in entries("a i no table not able rivers ferried swimming swam deepest") {
    expect listed.has(word)
  }
}

test "it has no stray letters, and no regular forms of irregular words" {
  listed = list()
  expect listed.count(word => word.size == 1) == 2
  for word in entries("swimmed childs gooder admited potatos") { expect not listed.has(word) }
}

test "a listed verb's everyday forms count, and their misspellings don't" {
  listed = list()
  forms = entries("rebuilt overheard undertook undertaken controlling abetted allotting")
  expect forms.filter(form => not listed.has(form)) == []
  for word in entries("rebuilded controling") { expect not listed.has(word) }
}

// Each irregular verb, and its past forms. A longer verb that ends in one follows it, as "rebuild"
// follows "build".
const roots = """
  abide abided, bear bore borne, beat beaten, begin began begun, bend bent, bet, bid bade bidden,
  bind bound, bite bit bitten, bleed bled, blow blew blown, break broke broken, breed bred,
  bring brought, build built, burn burnt, burst, buy bought, cast, catch caught,
  choose chose chosen, cling clung, clothe clad, come came, cost, creep crept, cut, deal dealt,
  dig dug, dive dove, do did done, draw drew drawn, dream dreamt, drink drank drunk,
  drive drove driven, dwell dwelt dwelled, eat ate eaten, fall fell fallen, feed fed, feel felt,
  fight fought, find found, flee fled, fling flung, fly flew flown, forecast forecasted,
  forsake forsook forsaken, freeze froze frozen, get got gotten, gild gilt, give gave given,
  go went gone, grind ground, grow grew grown, hang hung hanged, hear heard, hew hewn,
  hide hid hidden, hit, hold held, hurt, keep kept, kneel knelt kneeled, know knew known, lay laid,
  lead led, lean leant, leap leapt, learn learnt, leave left, lend lent, let, lie lay lain lied,
  light lit, lose lost, make made, mean meant, meet met, mow mown, pay paid, plead pled,
  prove proven, put, quit, read, rend rent, rid, ride rode ridden, ring rang rung ringed,
  rise rose risen, run ran, saw sawn, say said, see saw seen, seek sought, sell sold, send sent,
  set, sew sewn, shake shook shaken, shear shorn, shed, shine shone shined, shoe shod, shoot shot,
  show shown, shrink shrank shrunk shrunken, shut, sing sang sung, sink sank sunk sunken, sit sat,
  slay slew slain slayed, sleep slept, slide slid, sling slung, slink slunk, slit, smell smelt,
  smite smote smitten, sneak snuck, sow sown, speak spoke spoken, speed sped speeded, spell spelt,
  spend spent, spill spilt, spin spun, spit spat, split, spoil spoilt, spread, spring sprang sprung,
  stand stood, steal stole stolen, stick stuck, sting stung, stink stank stunk, strew strewn,
  stride strode stridden, strike struck stricken, string strung, strive strove striven strived,
  swear swore sworn, sweep swept, swell swollen, swim swam swum, swing swung, take took taken,
  teach taught, tear tore torn, tell told, think thought, throw threw thrown, thrust,
  tread trod trodden treaded, unwind unwound, wake woke woken, wear wore worn,
  weave wove woven weaved, wed wedded, weep wept, wet wetted, win won, wind wound winded,
  wring wrung, write wrote written
  """

fn irregular_pasts(verb: Word) -> List<Word> {
  matching = roots.split(',').map(entries).filter(forms => verb.ends_with(forms[0]))
  root = matching.max_by(forms => forms[0].size) else panic("{verb} needs a row in `roots`")
  root.map(form => "{verb.trim_suffix(root[0])}{form}")
}

// The verbs whose endings are written out in other.txt, by how they take them. One that has two
// spellings is in two lists.
const doubling = entries("""
  abet abut admit allot can cancel combat commit compel confer control defer deter embed emit equal
  equip excel expel extol grit impel incur infer occur omit outwit permit prefer program propel
  recur refer regret remit repel revel spam submit transfer transmit travel worship
  """)
const irregular_doubling = entries("begin beset forbid forget inset rerun reset upset")
const ending_in_c = entries("mimic panic traffic")
const ending_in_o = entries("echo veto")
const irregular_ending_in_o = entries("do forgo go redo undergo undo")
const regular = entries("cancel combat equal redress revel shoe sorrow travel worship wrong")

const unlike_any_other =
  entries("be am are is was were been being have has had having quiz quizzes quizzed quizzing")

fn written_out_forms() -> List<Word> {
  var forms = copy unlike_any_other
  for verb in regular {
    forms.extend([with_s(verb), with_ing(verb), with_e_ending(verb, "ed")])
  }

  for verb in ending_in_c { forms.extend(["{verb}s", "{verb}king", "{verb}ked"]) }
  for verb in doubling + irregular_doubling {
    forms.extend(["{verb}s", "{verb}{verb.last_bytes(1)}ing"])
  }

  for verb in doubling { forms.push("{verb}{verb.last_bytes(1)}ed") }
  for verb in ending_in_o + irregular_ending_in_o { forms.extend(["{verb}es", "{verb}ing"]) }
  for verb in ending_in_o { forms.push("{verb}ed") }
  irregular = entries(strong_verbs) + irregular_doubling + irregular_ending_in_o
  forms + irregular.flat_map(irregular_pasts) + entries(roots.replace(",", ""))
}

test "each verb whose forms are written out has all of them" {
  listed = list()
  expect written_out_forms().filter(form => not listed.has(form)) == []
}

test "a word that's written out with -s is one of those verbs, or is known not to be a verb" {
  not_verbs = entries("""
    as baths beings besides dues flights floes heroes hers his ills indoors its ours outdoors
    potatoes theirs theses tomatoes towards wiles wisps wits yes yours
    """)
  known = Set.of(written_out_forms() + not_verbs)
  written = Set.of(entries(other))
  for word in written {
    has_stem =
      ["s", "es"].any(ending => word.strip_suffix(ending) is some(stem) and written.has(stem))
    if has_stem { expect known.has(word) }
  }
}
