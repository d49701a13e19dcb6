import ./changed_sounds
import ./mistakes { mistake_in }

const valid = """
  [prefixes]
  wa | conjunction | and
  fa | conjunction | so
  [suffixes]
  a  | subject | he
  hu | object  | him
  [kinds]
  noun, past | conjunction? STEM
  past       | STEM subject object?
  [patterns]
  faʿl   | 1a23  | noun | basic noun
  faʿala | 1a2a3 | past | past verb
  """

fn dictionary_of(text: Str) -> Dictionary {
  var dictionary = Dictionary.new()
  _ = read(edit dictionary, rows.split(text))
  dictionary
}

fn choice(id: Size) -> Choice { Choice { affix: AffixId(id) } }

test "a row may serve several kinds, and a kind may have several rows" {
  conjunction = Slot { choices: [choice(0), choice(1)], is_optional: true }
  subject = Slot { choices: [choice(2)], is_optional: false }
  object = Slot { choices: [choice(3)], is_optional: true }
  bare = Layout { prefixes: [conjunction], suffixes: [] }
  expect dictionary_of(valid).kinds == [
    Kind { layouts: [bare] },
    Kind { layouts: [bare, Layout { prefixes: [], suffixes: [subject, object] }] },
  ]
}

test "an affix is refused if it's repeated with the same meaning, or no kind uses its group" {
  expect mistake_in("prefixes", "wa | conjunction | and", valid) == "wa is listed twice"
  expect mistake_in("prefixes", "wa | conjunction | while", valid) == "nothing"
  expect mistake_in("suffixes", "at | subjct | she", valid)
    == "no row of [kinds] uses the group subjct"
}

test "a kind needs a name, one STEM, and each group on its own side" {
  expect mistake_in("kinds", "x | {each("conjunction", "STEM STEM")}", valid).contains("STEM, once")
  expect mistake_in("kinds", "x | subject STEM", valid) == "[prefixes] has no group subject"
  expect mistake_in("kinds", "x | STEM conjunction?", valid)
    == "[suffixes] has no group conjunction"
  expect mistake_in("kinds", "x, | STEM", valid) == "a kind's name is missing beside a comma"
}

fn mistake_in_join(rows: Str) -> Text { mistake_in("joins", rows, changed_sounds.text) }

test "a join's affix has to be in its group, and on the side that it says" {
  expect mistake_in_join("al | artcle | as | before s")
    == "no prefix or suffix has the group artcle"
  expect mistake_in_join("hum | owner | him | after i") == "hum isn't in the group owner"
  expect mistake_in_join("hi | owner | hī | after ī") == "hi isn't in the group owner"
  expect mistake_in_join("hu | case | hi | after i") == "hu isn't in the group case"
  expect mistake_in_join("al | article | as | after s") == "al is a prefix, so write before"
  expect mistake_in_join("hu | owner | hi | before y") == "hu is a suffix, so write after"
}

test "a join needs every column, and at least one sound" {
  expect mistake_in_join("al | article | | before s").contains("needs exactly these columns")
  expect mistake_in_join("al | article | as | {each("before", "s", "beside s")}")
    .contains("write before or after, and then the sounds")
}

test "the same spelling twice for one affix and sound is refused" {
  expect mistake_in_join("hu | owner | hi | after ī i") == "hi is listed twice for hu and i"
  expect mistake_in_join("hu | owner | hi | after y y") == "hi is listed twice for hu and y"
  expect mistake_in_join("al | article | al | before d") == "al is listed twice for al and d"
  expect mistake_in_join(each("hu | owner | hi | after ī", "hu | owner | hī | after i"))
    == "nothing"
}

test "a new spelling's letters can be typed, and a sound needn't occur in any word" {
  alphabet = dictionary_of("{valid}\n[joins]\nhu | object | hē | after X ii").keyboard.alphabet
  expect alphabet.has('ē') and not alphabet.has('X')
}

test "letters that no word could have are refused in a join" {
  expect mistake_in_join("hu | owner | hii | after y").contains("long vowel as one letter")
  expect mistake_in_join("hu | owner | -hi | after y").contains("no hyphens or spaces")
  expect mistake_in_join("hu | owner | hi | after y-").contains("no hyphens or spaces")
  expect mistake_in_join("[keys]\nI | ī\n[joins]\nhu | owner | hi | after I")
    == "I is the key for ī, so write ī here"
}
