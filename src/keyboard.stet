// Turns the keys that a student presses into the letters of her teacher's transliteration.
import unicode

pub data Keyboard {
  // The letter that each of the teacher's keys stands for, such as ā for A.
  keys: Map<Char, Text> = Map(),
  // Every character of the words in the tables.
  alphabet: Set<Char> = Set(),
}

// Books print words such as al-kitāb, but these marks aren't part of the word.
pub fn is_separator(key: Char) -> Bool { key == '-' or key.is_space() }

// Each key is read by itself. If "aa" meant ā, then adding a short vowel could bring up readings.
// The same goes for an a and a combining macron, so those are joined earlier, by `App.look_up`.
pub fn Keyboard.letters(self, typed: Str) -> Text {
  var word = ""
  for key in typed.chars {
    if @keys.get(key) is some(letter) {
      word.add(letter)
    } else if @alphabet.has(key) {
      word.push_char(key)
    } else if not is_separator(key) {
      word.push_char(unicode.lower_char(key))
    }
  }

  word
}

// Returns the first letter of a word that's nowhere in the tables.
pub fn Keyboard.unknown_letter(self, word: Str) -> Char? {
  word.char_list().first_where(letter => not @alphabet.has(letter))
}
