const valid = """
  [prefixes]
  wa | conjunction | and
  fa | conjunction | so
  [suffixes]
  a  | subject | he
  hu | object  | him
  [kinds]
  noun, past | conjunction? STEM
  past       | STEM subject object?
  """

fn dictionary_of(text: Str) -> Dictionary {
  var dictionary = Dictionary.new()
  _ = read(edit dictionary, rows.split(text))
  dictionary
}

// Returns what's wrong with a row that's added to valid tables, which has to name that row's line.
fn mistake_in(table: Str, row: Str) -> Text {
  text = "{valid}\n[{table}]\n{row}"
  _ = dictionary_of(text) catch mistake {
    expect mistake.line == text.lines().size
    return mistake.message
  }

  "nothing"
}

test "a row may serve several kinds, and a kind may have several rows" {
  conjunction = Slot { choices: [AffixId(0), AffixId(1)], is_optional: true }
  subject = Slot { choices: [AffixId(2)], is_optional: false }
  object = Slot { choices: [AffixId(3)], is_optional: true }
  bare = Layout { prefixes: [conjunction], suffixes: [] }
  expect dictionary_of(valid).kinds == [
    Kind { layouts: [bare] },
    Kind { layouts: [bare, Layout { prefixes: [], suffixes: [subject, object] }] },
  ]
}

test "mistakes in affixes" {
  expect mistake_in("prefixes", "wa | conjunction | and") == "wa is listed twice"
  expect mistake_in("prefixes", "wa | conjunction | while") == "nothing"
  expect mistake_in("suffixes", "at | subjct | she") == "no row of [kinds] uses the group subjct"
}

test "mistakes in kinds" {
  expect mistake_in("kinds", "x | {each("conjunction", "STEM STEM")}").contains("STEM, once")
  expect mistake_in("kinds", "x | subject STEM") == "[prefixes] has no group subject"
  expect mistake_in("kinds", "x | STEM conjunction?") == "[suffixes] has no group conjunction"
  expect mistake_in("kinds", "x, | STEM") == "a kind's name is missing beside a comma"
}
