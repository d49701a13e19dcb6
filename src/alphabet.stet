// Reads the teacher's keys, and checks that a student can type all that's in the other tables.
import unicode
import ./keyboard { Keyboard, is_ignored, is_mark }
import ./rows { Row, Rows }

// The keyboard has to know the keys before it's given any text to `include`.
pub fn read_keys(all: Rows) -> Keyboard {
  var keyboard = Keyboard.new()
  for row in all.of(:keys) {
    [key_text, letter] = row.cells else panic("a key has two columns")
    [key] = key_text.char_list() else fail row.mistake("a key has to be one character")
    if key is 'a' | 'i' | 'u' | '-' { fail row.mistake("{key} can't stand for another letter") }
    if keyboard.keys.has(key) { fail row.mistake("the key {key} is listed twice") }
    check_letters(row, letter)
    keyboard.add_key(key, letter)
  }

  keyboard
}

// Adds the letters of a radical, an affix, a shape or an irregular form to the alphabet.
pub fn include(edit keyboard: Keyboard, row: Row, text: Str) {
  check_letters(row, text)

  // These would pass for two short vowels, so that a long vowel could be left out.
  if ["aa", "ii", "uu"].any(doubled => text.contains(doubled)) {
    fail row.mistake("write a long vowel as one letter, such as ā")
  }

  check_keys(keyboard, row, text)
  for letter in text.chars { keyboard.alphabet.add(letter) }
}

// A join's sound needn't occur in any word, so its letters aren't added to the alphabet. It may
// have a doubled vowel, since a word can have one where two of its parts meet.
pub fn check_sound(keyboard: Keyboard, row: Row, sound: Str) {
  check_letters(row, sound)
  check_keys(keyboard, row, sound)
}

// `before d, t` would quietly lose the d. Any table may use the comma as a letter, so this has to
// wait until they've all been read.
pub fn check_commas_in_sounds(keyboard: Keyboard, all: Rows) {
  if keyboard.alphabet.has(',') { return }
  for row in all.of(:joins) {
    [_, _, _, sounds] = row.cells else panic("a join has four columns")
    if sounds.contains(",") {
      fail row.mistake("put spaces between the sounds, and no commas")
    }
  }
}

fn check_keys(keyboard: Keyboard, row: Row, text: Str) {
  for letter in text.chars {
    if keyboard.keys.get(letter) is some(meant) and meant != "{letter}" {
      fail row.mistake("{letter} is the key for {meant}, so write {meant} here")
    }
  }
}

// Refuses what no typed word could match, in the tables' words or in a key's letter.
fn check_letters(row: Row, text: Str) {
  for letter in text.chars {
    if unicode.is_default_ignorable(letter) {
      fail row.mistake("take out the invisible character U+{Int(letter).hex(4).upper_ascii()}")
    }

    if is_ignored(letter) { fail row.mistake("write {text} with no hyphens or spaces") }
  }

  if text.char_list().first() is some(first) and is_mark(first) {
    fail row.mistake("the mark ◌{first} needs a letter in front of it")
  }
}
