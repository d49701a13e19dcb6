import ./changed_sounds
import ./mistakes { mistake_in }
import ./tables

fn mistake_in_weak(row: Str) -> Text { mistake_in("weak", row, changed_sounds.text) }

test "a row belongs to its pattern, and a kind that only weak rows have counts as used" {
  [verb, noun] = tables.read(changed_sounds.text).patterns else panic("there are two")
  expect verb.weak.size == 5 and noun.weak.is_empty()
  expect verb.weak[1] == Weak {
    roots: [:radical(0), :letter("w"), :radical(2)],
    shape: [:radical(0), :letter("ā"), :radical(2)],
    kind: KindId(2),
  }
}

test "a weak row with an unknown name or an empty column is refused" {
  expect mistake_in_weak("1-w-3 | fāʿil | 1āʾi3 | noun") == "fāʿil isn't in [patterns]"
  expect mistake_in_weak("1-w-3 | faʿl | 1ā3 | nuon") == "nuon isn't in [kinds]"
  expect mistake_in_weak("1-w-3 | faʿl | | noun").contains("needs exactly these columns")
}

test "a weak row's roots need one place for each consonant, and no digit of a later place" {
  expect mistake_in_weak("{each("1-w", "1-w-3-4", "1w3")} | faʿl | 1ā3 | noun")
    == "the pattern faʿl needs roots with 3 places"
  expect mistake_in_weak(
    "{each("2-w-3", "1-3-3", "0-w-3", "1-w-4", "1-w-13")} | faʿl | 1a23 | noun"
  ).contains("has to be its own place's, or an earlier one's")
  expect mistake_in_weak("1--3 | faʿl | 1ā3 | noun").contains("one hyphen between places")
}

test "a digit is never a consonant, even if a root has it" {
  expect mistake_in_weak("[roots]\n3-l-m | knowing\n[weak]\n3-l-m | faʿl | 1i23 | noun")
    .contains("has to be its own place's")
}

test "a weak shape needs its roots' digits, no place that they lack, and typable letters" {
  expect mistake_in_weak("1-w-3 | faʿl | 1ā | noun") == "the shape has to use the 3 in 1-w-3"
  expect mistake_in_weak("1-2-2 | faʿl | 1a33 | noun") == "the shape has to use the 2 in 1-2-2"
  expect mistake_in_weak("1-w-3 | faʿl | 1ā3{each(0, 4)} | noun").contains("the root has no place")
  expect mistake_in_weak("q-w-l | faʿl | ai | noun") == "a shape needs more than short vowels"
  expect mistake_in_weak("1-w-3 | faʿl | 1aa3 | noun")
    == "write a long vowel as one letter, such as ā"
  expect mistake_in_weak("1-w-3 | faʿl | 1\u{301}a3 | noun")
    .contains("needs a letter in front of it")
}

test "a shape may use any of the root's places, in any order" {
  row = each(
    "1-w-3 | faʿl | 3a21",
    "1-2-2 | faʿl | 1a2i3",
    "q-w-l | faʿl | qīl",
    "m-2-2 | faʿl | a2",
  )
  expect mistake_in_weak("{row} | noun") == "nothing"
}

test "a weak row that no listed root takes is refused" {
  expect mistake_in_weak("1-y-3 | faʿala | 1ā3 | past-long") == "no root in [roots] fits 1-y-3"
  expect mistake_in_weak("m-r-r | faʿala | 1a2u3 | past").contains("fits an earlier row")
  expect mistake_in_weak("m-r-r | faʿl | 1u23 | noun") == "nothing"
}

test "the same shape twice for one roots and pattern is refused, whatever its kind" {
  expect mistake_in_weak("1-w-3 | faʿala | 1ā3 | {each("past", "past-long")}")
    .contains("listed twice")
  expect mistake_in_weak("1-w-3 | faʿl | 1ā3 | noun") == "nothing"
}
