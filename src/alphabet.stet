// Reads the teacher's keys, and checks that a student can type all that's in the other tables.
import unicode
import ./keyboard { Keyboard, is_ignored, is_mark }
import ./rows { Row, Rows, Table }

// The last two are the Arabic comma and semicolon.
fn is_punctuation(sign: Char) -> Bool {
  sign is '#' | ',' | ';' | '/' | '(' | ')' | '\u{60c}' | '\u{61b}'
}

// The columns that are written in the transliteration, counted from 0.
table letter_columns(table: Table) -> List<Size> {
  :roots or :prefixes or :suffixes or :words => [0]
  :keys or :patterns                         => [1]
  :irregular                                 => [0, 1]
  :weak                                      => [0, 2]
  :joins                                     => [0, 2, 3]
  :kinds                                     => []
}

// This comes before any row is read, or a comment after one would pass for some other mistake.
pub fn check_punctuation(all: Rows) {
  for table in Table.all {
    columns = letter_columns(table)
    for row in all.of(table) {
      for column in columns {
        sign = row.cells[column].chars.first_where(is_punctuation) else continue
        advice = punctuation_advice(sign, is_in_sounds: table is :joins and column == 3)
        fail row.mistake("the sign {sign} is never a letter{advice}")
      }
    }
  }
}

table punctuation_advice(sign: Char, is_in_sounds: Bool) -> Str {
  '#' | _     => ", and a comment needs a line of its own"
  _   | true  => ", so put spaces between the sounds, and no commas or other signs"
  _   | false => ""
}

// The keyboard has to know the keys before it's given any text to `include`.
pub fn read_keys(all: Rows) -> Keyboard {
  var keyboard = Keyboard.new()
  for row in all.of(:keys) {
    [key_text, letter] = row.cells else panic("a key has two columns")
    [key] = key_text.char_list() else fail row.mistake("a key has to be one character")
    if key is 'a' | 'i' | 'u' | '-' { fail row.mistake("{key} can't stand for another letter") }
    if keyboard.keys.has(key) { fail row.mistake("the key {key} is listed twice") }
    check_letters(row, letter)
    keyboard.add_key(key, letter)
  }

  keyboard
}

// Adds the letters of a radical, an affix, a shape or an irregular form to the alphabet.
pub fn include(edit keyboard: Keyboard, row: Row, text: Str) {
  check_letters(row, text)

  // These would pass for two short vowels, so that a long vowel could be left out.
  if ["aa", "ii", "uu"].any(doubled => text.contains(doubled)) {
    fail row.mistake("write a long vowel as one letter, such as ā")
  }

  check_keys(keyboard, row, text)
  for letter in text.chars { keyboard.alphabet.add(letter) }
}

// A join's sound needn't occur in any word, so its letters aren't added to the alphabet. It may
// have a doubled vowel, since a word can have one where two of its parts meet.
pub fn check_sound(keyboard: Keyboard, row: Row, sound: Str) {
  check_letters(row, sound)
  check_keys(keyboard, row, sound)
}

// A name's capital would become a letter of its own, which a student would then have to type.
// `known` has the letters that may be capitals, each with its marks.
pub fn check_capitals(keyboard: Keyboard, row: Row, form: Str, known: Set<Text>) {
  for letter in unicode.graphemes(form) {
    capital = letter.chars.first_where(each => unicode.lower_char(each) != each) else continue
    if known.has(letter) { continue }
    as_key = key_advice(keyboard, capital).map(advice => ". But if you meant the key: {advice}")
    fail row.mistake("{letter} is a capital, so write names in small letters{as_key else ""}")
  }
}

fn check_keys(keyboard: Keyboard, row: Row, text: Str) {
  for letter in text.chars {
    if key_advice(keyboard, letter) is some(advice) { fail row.mistake(advice) }
  }
}

// It's none unless the letter is a key for some other one.
fn key_advice(keyboard: Keyboard, letter: Char) -> Text? {
  meant = try keyboard.keys.get(letter)
  if meant == "{letter}" { none } else { "{letter} is the key for {meant}, so write {meant} here" }
}

// Refuses what no typed word could match, in the tables' words or in a key's letter.
fn check_letters(row: Row, text: Str) {
  for letter in text.chars {
    if unicode.is_default_ignorable(letter) {
      fail row.mistake("take out the invisible character U+{Int(letter).hex(4).upper_ascii()}")
    }

    if is_ignored(letter) { fail row.mistake("write {text} with no hyphens or spaces") }
  }

  if text.char_list().first() is some(first) and is_mark(first) {
    fail row.mistake("the mark ◌{first} needs a letter in front of it")
  }
}
