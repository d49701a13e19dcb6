// Looks up the keys that were pressed: as they stand, and perhaps again without printed capitals.
import ./capitals
import ./dictionary { Dictionary, Reading }
import ./readings
import ./search

pub data Found {
  // What the keys spell as they stand.
  word: Text,
  // What they spell without their printed capitals, if that added a reading.
  second_word: Text?,
  readings: List<Reading>,
}

pub fn of(dictionary: Dictionary, pressed: [Char]) -> Found {
  word = dictionary.keyboard.letters_for(pressed)
  first = readings.of(dictionary, word)
  second_word = second_spelling(dictionary, pressed, word)
    else return Found { word, second_word: none, readings: first }
  added = readings.of(dictionary, second_word).filter(reading => not first.has(reading))
  if added.is_empty() { return Found { word, second_word: none, readings: first } }

  // The sort is stable, so on a tie a reading that was found as typed comes first.
  all = (first + added).sorted_by(reading => search.rank(dictionary, reading))
  Found { word, second_word, readings: all }
}

// It's none if there's to be no second lookup.
fn second_spelling(dictionary: Dictionary, pressed: [Char], word: Str) -> Text? {
  keyboard = dictionary.keyboard
  if not capitals.has_printed(keyboard, pressed) { return none }
  second_word = keyboard.letters_for(try capitals.made_small(keyboard, pressed))
  if second_word == word { return none }

  // The typed vowels mustn't decide this. ʿAml finds a dictionary word and ʿAmal doesn't, so adding
  // the a would start a second lookup, and bring up readings.
  bare = keyboard.letters_for(pressed.filter(key => not keyboard.is_vowel(key)))
  has_word = readings.of(dictionary, bare).any(reading => dictionary.is_listed(reading.stem))
  if has_word { none } else { second_word }
}
