import random
import ./changed_sounds
import ./characters
import ./mistakes { mistake_in, mistake_of, valid }
import ./random_tables
import ./tables { sample }

test "a key that's too long, reserved, repeated or for a bare mark is refused" {
  expect mistake_in("keys", "aa | ā") == "a key has to be one character"
  expect mistake_in("keys", "{each("a", "i", "u", "-")} | ā").contains("can't stand for")
  expect mistake_in("keys", "A | â") == "the key A is listed twice"
  expect mistake_in("keys", "_ | \u{304}") == "the mark ◌\u{304} needs a letter in front of it"
}

test "letters that a student couldn't type as they're written are refused in every table" {
  (table, before, after) = each(
    ("patterns", "x | 1", "2i3 | noun | x"),
    ("prefixes", "w", " | group | x"),
    ("suffixes", "w", " | group | x"),
    ("irregular", "k", " | k-t-b | - | noun | x"),
  )
  as_name = "A is a capital, so write names in small letters. But if you meant the key: "
  expect mistake_in(table, "{before}A{after}")
    == "{if table == "irregular" { as_name } else { "" }}A is the key for ā, so write ā here"
  expect mistake_in(table, "{before}aa{after}") == "write a long vowel as one letter, such as ā"
  expect mistake_in(table, "{before}{each("-", " ")}t{after}").contains("no hyphens or spaces")
}

test "a root can't be written with a key" {
  expect mistake_in("roots", "3-l-m | knowing") == "3 is the key for ʿ, so write ʿ here"
}

test "an invisible character in a form is reported by its code" {
  expect mistake_in("irregular", "kitāb\u{200e} | k-t-b | - | noun | book")
    == "take out the invisible character U+200E"
}

test "no hyphen, space or invisible character is accepted as a letter, in any table" {
  (table, before, after) = each(
    ("keys", "X | k", "h"),
    ("roots", "k", "h-r-j | x"),
    ("patterns", "x | 1a", "2i3 | noun | x"),
    ("prefixes", "w", "a | group | x\n[kinds]\nnoun | group STEM"),
    ("suffixes", "h", "u | group | x\n[kinds]\nnoun | STEM group"),
    ("irregular", "k", "t | k-t-b | - | noun | x"),
  )
  _ = tables.read("{valid}\n[{table}]\n{before}{after}")
  for letter in characters.non_letters() {
    if table == "roots" and letter == '-' { continue }  // This one separates the radicals.
    expect tables.read("{valid}\n[{table}]\n{before}{letter}{after}") fails rows.Mistake { .. }
  }
}

test "a comment at the end of a row is refused, with advice" {
  row = "hu  | owner   | hi  | after i ī y"
  text = sample.replace(row, "{row}  # but not after a")
  line = sample.cut_text(row).0.lines().size + 1
  message = "the sign # is never a letter, and a comment needs a line of its own"
  expect mistake_of(text) == rows.Mistake { line, message }
}

test "punctuation among letters is refused by name" {
  (table, row, sign) = each(
    ("joins", "al | article | am | before m; b", ";"),
    ("joins", "al | article | am | before m/b", "/"),
    ("joins", "al | article | am | before m، b", "،"),
    ("joins", "al | article | am,ab | before m, b", ","),
    ("irregular", "niswa/niswān | n-s-w | - | noun | women", "/"),
    ("suffixes", "a(h) | feminine | feminine", "("),
  )
  expect mistake_in(table, row, sample).starts_with("the sign {sign} is never a letter")
}

const signs: List<Text> = ["#", ",", ";", "/", "(", ")", "\u{60c}", "\u{61b}"]

const advice_for_sounds = ", so put spaces between the sounds, and no commas or other signs"
const advice_for_comment = ", and a comment needs a line of its own"

test "a sign among a join's sounds is refused, with advice to write just spaces" {
  sign = each(signs)
  sounds = each("m{sign} b", "m{sign}b", "m {sign} b", "m b{sign}", sign)
  advice = if sign == "#" { advice_for_comment } else { advice_for_sounds }
  expect mistake_in("joins", "al | article | am | before {sounds}", changed_sounds.text)
    == "the sign {sign} is never a letter{advice}"
}

test "a join's sounds are accepted with just spaces between them" {
  expect mistake_in("joins", "al | article | am | before m b", sample) == "nothing"
}

test "no table can have a sign as a letter" {
  sign = each(signs)
  (table, row) = each(
    ("keys", "x | {sign}"),
    ("roots", "{sign}-m-l | working"),
    ("prefixes", "{sign}a | article | x"),
    ("suffixes", "u{sign} | case | x"),
    ("patterns", "x | {sign}a12a3 | noun | x"),
    ("irregular", "qā{sign}il | q-w-l | - | noun | x"),
    ("weak", "1-w-3 | faʿl | 1ā{sign}i3 | noun"),
    ("joins", "hu | owner | {sign}u | after u"),
  )
  if row.starts_with("#") { return }  // This makes the whole row a comment.
  expect mistake_in(table, row, changed_sounds.text)
    == "the sign {sign} is never a letter{if sign == "#" { advice_for_comment } else { "" }}"
}

// Every column has letters, but for these. So one that's added later is tried too.
const free_columns = ["key", "meaning", "description", "name", "pattern", "group", "kind", "layout"]

test "wherever a sign is put among the letters of made-up tables, its line and name are given" (
  seed: u32,
) {
  // Each row of these tables is on the line after its own heading.
  lines = "{random_tables.make(seed).text}\n[keys]\nX | kh".lines().map(line => Text(line))
  var rng = random.new(seed)
  for at in 1..lines.size by 2 {
    table = Table.from_name(lines[at - 1].trim_prefix("[").trim_suffix("]"))
      else panic("{lines[at - 1]} isn't a heading")
    for place, column in table.columns {
      if free_columns.has(column.name) { continue }
      sign = signs[rng.below(signs.size)]
      var cells = lines[at].split('|').map(cell => Text(cell))
      var letters = cells[place].char_list().map(letter => "{letter}")
      letters.insert(rng.below(letters.size + 1), sign)
      cells[place] = letters.join("")
      row = cells.join("|")
      if row.starts_with("#") { continue }  // This makes the whole row a comment.

      mistake = mistake_of((lines[..at] + [row] + lines[at + 1..]).join("\n"))
        else panic("{row} was accepted")
      expect mistake.line == at + 1 and mistake.message.starts_with("the sign {sign} is never")
      expect mistake.message.contains("a comment needs a line of its own") == (sign == "#")
    }
  }
}

test "a comment after a key's letter is told to take a line of its own, whatever it says" {
  expect mistake_in("keys", "X | kh  # as in loch; a-b (aa)").contains("a line of its own")
}

test "meanings, descriptions, names and keys may have any of the signs" {
  sign = each(signs)
  kind = if sign == "," { "k" } else { "k{sign}" }  // A comma stands between two kinds.
  dictionary = tables.read("""
    [keys]
    {sign} | ʿ
    [roots]
    k-t-b | a{sign}
    [prefixes]
    wa | g{sign} | b{sign}
    [suffixes]
    u | g{sign} | c{sign}
    [kinds]
    {kind} | g{sign}? STEM g{sign}
    [patterns]
    p{sign} | 1a23 | {kind} | d{sign}
    [words]
    k-t-b | p{sign} | e{sign}
    [irregular]
    kutub | k-t-b | p{sign} | {kind} | f{sign}
    [weak]
    1-t-3 | p{sign} | 1ā3 | {kind}
    [joins]
    wa | g{sign} | w | before k
    """)
  expect dictionary.words.values() == ["e{sign}", "f{sign}"]
  expect sign == "#" or dictionary.keyboard.letters(sign) == "ʿ"
}

const with_cairo_root = "{sample}[roots]\nq-h-r | conquering"

test "a name that's listed with its capital is refused" {
  expect mistake_in("irregular", "Qāhira | q-h-r | - | noun | Cairo", with_cairo_root)
    == "Q is a capital, so write names in small letters"
}

test "the message for a name's capital also says if that capital is a key" {
  expect mistake_in("irregular", "Dimashq | d-r-s | - | noun | Damascus", sample)
    == "D is a capital, so write names in small letters. "
      + "But if you meant the key: D is the key for ḍ, so write ḍ here"
}

test "a name with a capital is accepted if a root has that capital" {
  start = "{with_cairo_root}\nQ-h-r | conquering"
  expect mistake_in("irregular", "Qāhira | q-h-r | - | noun | Cairo", start) == "nothing"
}

fn form_with(letter: Str) -> Text { "[irregular]\nb{letter}b | k-t-b | - | noun | x" }

test "with tables in small letters, a form may have any small letter, and no capital" {
  for small in characters.with_property(each("Latin", "Greek", "Cyrillic")) {
    // Some capitals, such as that of ẖ, are a letter and a mark.
    capital = unicode.upper("{small}")
    if not unicode.is_lower(small) or capital == "{small}" { continue }
    expect mistake_of("{valid}\n{form_with("{small}")}") is none
    for form in ["{capital}b", "ʿ{capital}b", "b{capital}"] {
      expect mistake_in("irregular", "{form} | k-t-b | - | noun | x").contains("in small letters")
    }
  }
}

test "a capital is a letter if a root, a shape or an affix has it, with the same marks" {
  (listed, used) = (each("H", "H\u{331}", "Ḥ"), each("H", "H\u{331}", "Ḥ"))
  rows = each(
    "[roots]\nk-{listed}h-b | x",
    "[patterns]\nx | 1a2{listed}3 | noun | x",
    "[weak]\n1-t-3 | faʿʿāl | 1a{listed}3 | noun",
    "[prefixes]\n{listed}a | g | x\n[kinds]\nnoun | g STEM",
    "[suffixes]\na{listed} | g | x\n[kinds]\nnoun | STEM g",
    "[suffixes]\nu | g | x\n[kinds]\nnoun | STEM g\n[joins]\nu | g | u{listed} | after b",
  )
  text = each("{valid}\n{rows}\n{form_with(used)}", "{form_with(used)}\n{valid}\n{rows}")
  expect (mistake_of(text) is none) == (listed == used)
}

test "a capital isn't a letter if it's only in a key, a sound, a name or a meaning" {
  rows = each(
    "[keys]\nx | H",
    "[keys]\nH | H",
    "[suffixes]\nu | H | H\n[kinds]\nnoun | STEM H\n[joins]\nu | H | i | after H",
    "[patterns]\nH | 1a23 | noun | H",
  )
  expect mistake_in("irregular", "Hind | k-t-b | - | noun | x", "{valid}\n{rows}")
    == "H is a capital, so write names in small letters"
}
