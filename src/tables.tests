const valid = """
  [roots]
  k-t-b | writing
  sh-r-b | drinking
  """

// Returns what's wrong with a row that's added to valid tables, which has to name that row's line.
fn mistake_in(table: Str, row: Str) -> Text {
  text = "{valid}\n[{table}]\n{row}"
  _ = read(text) catch mistake {
    expect mistake.line == text.lines().size
    return mistake.message
  }

  "nothing"
}

test "a radical may be written with two letters" {
  expect read(valid).roots[1] == Root { radicals: ["sh", "r", "b"], meaning: "drinking" }
}

test "mistakes in roots" {
  expect mistake_in("roots", "{each("drs", "d--s", "d-r-")} | studying").contains("with hyphens")
  expect mistake_in("roots", "da-r-s | studying") == "a root can't have a short vowel"
  expect mistake_in("roots", "k-t-b | books") == "the root k-t-b is listed twice"
}

test "any text is either read or refused" (text: Text) {
  _ = read("{valid}\n{text}") catch _ {}
}
