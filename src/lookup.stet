// Looks up the keys that were pressed: as they stand, and again without any printed capitals.
part proofs/lookup

import ./capitals { allows_second_lookup, has_printed_capital, small_letters }
import ./dictionary { Dictionary, Reading }
import ./keyboard { Keyboard }
import ./readings { are_readings_of, reads_as }

pub data Found {
  // What the keys spell as they stand.
  word: Text,
  // What they spell without their printed capitals, if that added a reading.
  second_word: Text?,
  readings: List<Reading>,
}

pub fn of(dictionary: Dictionary, pressed: [Char]) -> Found {
  claim result.word.bytes == dictionary.keyboard.letters_of(pressed)

  // **The list has the readings of both lookups, and no others.**
  claim every reading: Reading {
    result.readings.has(reading) == is_found(dictionary, pressed, reading)
  }

  // **No reading is listed twice,** even if both lookups find it.
  claim every reading in result.readings { result.readings.count_of(reading) == 1 }

  // **The second lookup takes nothing away,** and adds nothing without a printed capital.
  claim every reading: Reading {
    if reads_as(dictionary, result.word, reading) { result.readings.has(reading) }
  }

  claim if not has_printed_capital(dictionary.keyboard, pressed) {
    are_readings_of(dictionary, result.word, result.readings)
  }

  // **A printed capital loses no reading,** whatever else the dictionary has.
  claim every reading: Reading {
    if allows_second_lookup(dictionary.keyboard, pressed)
        and reads_as(dictionary, small_letters(dictionary.keyboard, pressed), reading) {
      result.readings.has(reading)
    }
  }

  // The second spelling is given just if some reading needs it.
  claim (result.second_word is none) == are_readings_of(dictionary, result.word, result.readings)
  claim if result.second_word is some(second) {
    second.bytes == small_letters(dictionary.keyboard, pressed)
  }

  word = dictionary.keyboard.letters_for(pressed)
  first = readings.of(dictionary, word)
  second_word = second_spelling(dictionary.keyboard, pressed, word)
    else return Found { word, second_word: none, readings: first }
  added = readings.of(dictionary, second_word).filter(reading => not first.has(reading))
  if added.is_empty() { return Found { word, second_word: none, readings: first } }

  spec new = added[0]

  // The sort is stable, so on a tie a reading that was found as typed comes first.
  all = (first + added).sorted_by(reading => readings.rank(dictionary, reading))
  prove all.has(new) and not reads_as(dictionary, word, new)
  Found { word, second_word, readings: all }
}

// It's none if there's to be no second lookup.
fn second_spelling(keyboard: Keyboard, pressed: [Char], word: Str) -> Text? {
  proved require word.bytes == keyboard.letters_of(pressed)
  claim if result is some(second) {
    has_printed_capital(keyboard, pressed)
      and allows_second_lookup(keyboard, pressed)
      and second.bytes == small_letters(keyboard, pressed)
  } else {
    not allows_second_lookup(keyboard, pressed) or word.bytes == small_letters(keyboard, pressed)
  }

  proof capitals.only_printed_capitals_change(keyboard, pressed)
  if not capitals.has_printed(keyboard, pressed) { return none }
  if not capitals.may_look_up_again(keyboard, pressed) { return none }
  second_word = keyboard.letters_for(capitals.made_small(keyboard, pressed))
  if second_word == word { none } else { second_word }
}

// The reading spells what was typed, as it stands or with its printed capitals made small.
pub spec fn is_found(dictionary: Dictionary, pressed: [Char], reading: Reading) -> Bool {
  reads_as(dictionary, dictionary.keyboard.letters_of(pressed), reading)
    or (allows_second_lookup(dictionary.keyboard, pressed)
      and reads_as(dictionary, small_letters(dictionary.keyboard, pressed), reading))
}

// **A short vowel only narrows,** with both lookups taken together.
pub proof fn vowel_only_narrows(dictionary: Dictionary, shorter: [Char], longer: [Char], at: Int) {
  require dictionary.keyboard.adds_vowel(shorter, longer, at)

  claim every reading: Reading {
    if is_found(dictionary, longer, reading) { is_found(dictionary, shorter, reading) }
  }

  first_lookup_narrows(dictionary, shorter, longer, at)
  second_lookup_narrows(dictionary, shorter, longer, at)
}
