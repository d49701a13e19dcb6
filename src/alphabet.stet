// Reads the teacher's keys, and checks that a student can type all that's in the other tables.
import unicode
import ./dictionary { Dictionary }
import ./keyboard { Keyboard, is_ignored, is_mark }
import ./rows { Column, Row, Rows, Table }

// What a column's letters may be refused for.
type Fault = punctuation | capital | non_letter | doubled_vowel | key

// The faults that each column is checked for, in order.
table faults_of(column: Column) -> List<Fault> {
  :form                          => [:punctuation, :capital, :non_letter, :doubled_vowel, :key]
  :root or :shape                => [:punctuation, :non_letter, :doubled_vowel, :key]
  :prefix or :suffix or :becomes => [:punctuation, :non_letter, :doubled_vowel, :key]
  // A word can have a doubled vowel where two of its parts meet, so a sound may too.
  :sounds                        => [:punctuation, :non_letter, :key]
  :letter                        => [:punctuation, :non_letter]
  // These only have to match a listed root or affix, and so does the :root of a word or a form.
  :roots or :affix               => [:punctuation]
  // The rest aren't written in the transliteration.
  :name or :pattern or :group    => []
  :key or :kind or :layout       => []
  :meaning or :description       => []
}

// This comes before any row is read, or a comment after one would pass for some other mistake.
pub fn check_punctuation(all: Rows) {
  for table in Table.all {
    is_checked = table.columns.map(column => faults_of(column).has(:punctuation))
    for row in all.of(table) {
      for at, cell in row.cells {
        if not is_checked[at] { continue }
        sign = cell.chars.first_where(is_punctuation) else continue
        advice = punctuation_advice(sign, table.columns[at])
        fail row.mistake("the sign {sign} is never a letter{advice}")
      }
    }
  }
}

// The keyboard has to know the keys before any other letters are checked.
pub fn read_keys(all: Rows) -> Keyboard {
  var keyboard = Keyboard.new()
  for row in all.of(:keys) {
    [key_text, letter] = row.cells else panic("a key has two columns")
    [key] = key_text.char_list() else fail row.mistake("a key has to be one character")
    if key is 'a' | 'i' | 'u' | '-' { fail row.mistake("{key} can't stand for another letter") }
    if keyboard.keys.has(key) { fail row.mistake("the key {key} is listed twice") }
    check(keyboard, row, :letter, letter)
    keyboard.add_key(key, letter)
  }

  keyboard
}

// Checks letters that words are spelled with, and adds them to the alphabet.
pub fn include(
  edit keyboard: Keyboard,
  row: Row,
  column: Column,
  text: Str,
  regular: Set<Text> = Set(),
) {
  check(keyboard, row, column, text, regular)
  for letter in text.chars { keyboard.alphabet.add(letter) }
}

// Checks one run of letters from a cell, such as a radical, an affix or a sound. An irregular form
// is checked against the `regular_letters`.
pub fn check(keyboard: Keyboard, row: Row, column: Column, text: Str, regular: Set<Text> = Set()) {
  for fault in faults_of(column) {
    found = match fault {
      :punctuation => none  // `check_punctuation` has been through the whole file.
      :capital => capital_mistake(keyboard, text, regular)
      :non_letter => non_letter_mistake(text)
      :doubled_vowel => doubled_vowel_mistake(text)
      :key => key_mistake(keyboard, text)
    }

    if found is some(message) { fail row.mistake(message) }
  }
}

// The last two are the Arabic comma and semicolon.
fn is_punctuation(sign: Char) -> Bool {
  sign is '#' | ',' | ';' | '/' | '(' | ')' | '\u{60c}' | '\u{61b}'
}

table punctuation_advice(sign: Char, column: Column) -> Str {
  '#' | _       => ", and a comment needs a line of its own"
  _   | :sounds => ", so put spaces between the sounds, and no commas or other signs"
  _   | _       => ""
}

// A name's capital would become a letter of its own, which a student would then have to type. So it
// has to be one of the `regular_letters` already.
fn capital_mistake(keyboard: Keyboard, form: Str, regular: Set<Text>) -> Text? {
  for letter in unicode.graphemes(form) {
    capital = letter.chars.first_where(each => unicode.lower_char(each) != each) else continue
    if regular.has(letter) { continue }
    as_key = key_mistake(keyboard, "{capital}").map(text => ". But if you meant the key: {text}")
    return "{letter} is a capital, so write names in small letters{as_key else ""}"
  }

  none
}

// The letters of the roots, the shapes and the affixes, each with its marks.
pub fn regular_letters(dictionary: Dictionary) -> Set<Text> {
  var texts = dictionary.consonants.keys() + dictionary.affixes.map(affix => affix.text)
  for pattern in dictionary.patterns {
    for segment in pattern.shape + pattern.weak.flat_map(row => row.shape) {
      if segment is :letter(text) { texts.push(text) }
    }
  }

  Set.of(texts.flat_map(text => unicode.graphemes(text).map(letter => Text(letter))))
}

// No typed word could match a hyphen, a space, an invisible character or a mark by itself.
fn non_letter_mistake(text: Str) -> Text? {
  for letter in text.chars {
    if unicode.is_default_ignorable(letter) {
      return "take out the invisible character U+{Int(letter).hex(4).upper_ascii()}"
    }

    if is_ignored(letter) { return "write {text} with no hyphens or spaces" }
  }

  first = try text.chars.first()
  if is_mark(first) { "the mark ◌{first} needs a letter in front of it" } else { none }
}

// It would pass for two short vowels, so that a long vowel could be left out.
fn doubled_vowel_mistake(text: Str) -> Text? {
  is_doubled = ["aa", "ii", "uu"].any(doubled => text.contains(doubled))
  if is_doubled { "write a long vowel as one letter, such as ā" } else { none }
}

// A key for some other letter can't be typed as itself.
fn key_mistake(keyboard: Keyboard, text: Str) -> Text? {
  for letter in text.chars {
    meant = keyboard.keys.get(letter) else continue
    if meant != "{letter}" {
      return "{letter} is the key for {meant}, so write {meant} here"
    }
  }

  none
}
