import ./mistakes { mistake_in, valid }
import ./random_tables

test "a radical may be written with two letters" {
  expect read(valid).roots[1] == Root { radicals: ["sh", "r", "b"], meaning: "drinking" }
}

test "a root is refused if it lacks its hyphens, has a short vowel or is repeated" {
  expect mistake_in("roots", "{each("drs", "d--s", "d-r-")} | studying").contains("with hyphens")
  expect mistake_in("roots", "da-r-s | studying") == "a root can't have a short vowel"
  expect mistake_in("roots", "k-t-b | books") == "the root k-t-b is listed twice"
}

test "a shape may repeat a radical" {
  pattern = read(valid).patterns[0]
  expect pattern.radical_count == 3
  expect pattern.shape
    == [:radical(0), :letter("a"), :radical(1), :radical(1), :letter("ā"), :radical(2)]
}

test "the tables may come in any order" {
  text = """
    [words]
    k-t-b | fiʿāl | book
    [patterns]
    fiʿāl | 1i2ā3 | noun | basic noun
    [kinds]
    noun | STEM
    [roots]
    k-t-b | writing
    """
  expect read(text).words.values() == ["book"]
}

test "a pattern needs its digits in order, a name of its own and a known kind" {
  expect mistake_in("patterns", "x | {each("1a3", "2a1", "0a1a2")} | noun | x").contains("in order")
  expect mistake_in("patterns", "x | {each("CaCC", "1a1")} | noun | x").contains("needs digits")
  expect mistake_in("patterns", "faʿʿāl | 1a23 | noun | x").contains("listed twice")
  expect mistake_in("patterns", "faʿl | 1a23 | verb | x") == "verb isn't in [kinds]"
}

test "a pattern's shape and a weak row's have different rules" {
  expect mistake_in("patterns", "x | 3a21 | noun | x", sample)
    == "a shape has to bring in its radicals in order: 1, 2, 3"
  expect mistake_in("weak", "1-w-3 | faʿl | 3a21 | noun", sample) == "nothing"
  expect mistake_in("patterns", "x | ai | noun | x", sample)
    == "a shape needs digits for the radicals, as in ma12ū3"
  expect mistake_in("weak", "q-w-l | faʿl | ai | noun", sample)
    == "a shape needs more than short vowels"
}

test "a word needs a known root and a pattern that fits it, and can't be repeated" {
  expect mistake_in("words", "d-r-s | faʿʿāl | student") == "d-r-s isn't in [roots]"
  expect mistake_in("words", "k-t-b | fāʿil | writer") == "fāʿil isn't in [patterns]"
  expect mistake_in("words", "t-r-j-m | faʿʿāl | translator").contains("a root with 3 consonants")
  expect mistake_in("words", "sh-r-b | faʿʿāl | drunkard").contains("listed twice")
}

test "an irregular form needs more than short vowels and known names, and can't be repeated" {
  expect mistake_in("irregular", "ai | k-t-b | - | noun | x").contains("more than short vowels")
  expect mistake_in("irregular", "qāl | q-w-l | - | noun | x") == "q-w-l isn't in [roots]"
  expect mistake_in("irregular", "ktāb | k-t-b | fiʿāl | noun | x") == "fiʿāl isn't in [patterns]"
  expect mistake_in("irregular", "ktāb | k-t-b | - | verb | x") == "verb isn't in [kinds]"
  expect mistake_in("irregular", "turjumān | t-r-j-m | - | noun | x").contains("listed twice")
}

test "any text is either read or refused" (text: Text) {
  _ = read("{valid}\n{text}") catch _ {}
}

type Damage = drop_cell | add_cell | empty_cell | misspell_heading | repeat_row

test "a row of made-up tables that's damaged is reported with its line" (
  seed: u32,
  choice: u8,
  damage: Damage,
) {
  // Each row of these tables is on the line after its own heading.
  var lines = random_tables.make(seed).text.lines().map(line => Text(line))
  var at = 2 * (choice % (lines.size / 2)) + 1
  row = copy lines[at]
  match damage {
    :drop_cell => lines[at] = row.cut_last('|').0
    :add_cell => lines[at] = "{row} | more"
    :empty_cell => lines[at] = "{row.cut_last('|').0}|"
    :misspell_heading => {
      at -= 1
      lines[at] = lines[at].replace("]", "z]")
    }
    :repeat_row => {
      if lines[at - 1] == "[kinds]" { return }  // A layout that's repeated changes nothing.
      at += 1
      lines.insert(at, row)
    }
  }

  _ = read(lines.join("\n")) catch mistake {
    expect mistake.line == at + 1
    return
  }

  panic("{lines[at]} was accepted")
}

test "every row of made-up tables is in the dictionary, in the teacher's order" (seed: u32) {
  text = random_tables.make(seed).text
  dictionary = read(text)
  expect dictionary.roots.map(root => root.name()) == column_of(text, "[roots]", 0)
  expect dictionary.patterns.map(pattern => pattern.name) == column_of(text, "[patterns]", 0)
  expect dictionary.words.values()
    == column_of(text, "[words]", 2) + column_of(text, "[irregular]", 4)
}

fn column_of(text: Str, heading: Str, column: Size) -> List<Text> {
  var cells = List<Text>()
  lines = text.lines()
  for at, line in lines {
    if line == heading { cells.push(lines[at + 1].split('|').list()[column].trim()) }
  }

  cells
}

test "a kind that's misspelled in one of its rows is reported" {
  expect mistake_in("kinds", "nuon | STEM") == "no pattern or irregular form has the kind nuon"
}

// The columns that name something which another table has to name too.
const linking_columns: Map<Text, List<Size>> = Map.of_pairs([
  ("[prefixes]", [1]),
  ("[suffixes]", [1]),
  ("[kinds]", [0, 1]),
  ("[patterns]", [2]),
  ("[words]", [0, 1]),
  ("[irregular]", [1, 2, 3]),
  ("[weak]", [0, 1, 3]),
  ("[joins]", [0, 1]),
])

// Every way to misspell one of those names in a row.
fn misspellings(heading: Str, row: Str) -> List<Text> {
  cells = row.split('|').map(cell => Text(cell))
  var all = List<Text>()
  for column in linking_columns.get(heading) else [] {
    names = cells[column].words().map(name => Text(name))
    for at, name in names {
      cell = (names[..at] + ["z{name}"] + names[at + 1..]).join(" ")
      all.push((cells[..column] + [cell] + cells[column + 1..]).join("|"))
    }
  }

  all
}

fn expect_misspellings_are_refused(text: Str) {
  lines = text.lines().map(line => Text(line))
  var heading = ""
  for at, line in lines {
    if line.starts_with("[") { heading = line }
    if line.starts_with("#") or not line.contains("|") { continue }
    for row in misspellings(heading, line) {
      expect read((lines[..at] + [row] + lines[at + 1..]).join("\n")) fails rows.Mistake { .. }
    }
  }
}

test "the sample is refused if any name that links two tables is misspelled" {
  expect_misspellings_are_refused(sample)
}

test "made-up tables are refused if any name that links two tables is misspelled" (seed: u32) {
  text = random_tables.make(seed).text
  _ = read(text)
  expect_misspellings_are_refused(text)
}
