// The readings of a typed word, and the order that they're listed in.
import ./dictionary { Dictionary, Reading }
import ./forms { is_form, letters_of }
import ./parts
import ./search
import ./spelling { is_spelling_of }

pub fn of(dictionary: Dictionary, typed: [u8]) -> List<Reading> {
  // **The readings are exactly the words that the tables build with this spelling.** So each one
  // rebuilds what was typed, and none is missed.
  claim are_readings_of(dictionary, typed, result)

  // **No reading is listed twice.**
  claim every reading in result { result.count_of(reading) == 1 }

  prove every full: [u8] {
    if is_spelling_of(typed, full) { spelling.skeleton_of(typed) == spelling.skeleton_of(full) }
  } by {
    spelling.spellings_share_skeleton(typed, full)
  }

  candidates = search.candidates(dictionary, spelling.skeleton(typed))
  spelled = candidates.filter(reading => spelling.spells(typed, parts.spelled(dictionary, reading)))
  spelled.sorted_by(reading => rank(dictionary, reading))
}

// Dictionary words come before possible forms, and within each, the plainest come first.
pub fn rank(dictionary: Dictionary, reading: Reading) -> (Bool, Bool, Int) {
  is_unlisted = not dictionary.is_listed(reading.stem)
  is_inflected = reading != dictionary.headword(reading.stem)
  (is_unlisted, is_inflected, reading.prefixes.size + reading.suffixes.size)
}

// The tables can build this word, and `typed` spells it, perhaps with short vowels left out.
pub spec fn reads_as(dictionary: Dictionary, typed: [u8], reading: Reading) -> Bool {
  is_form(dictionary, reading) and is_spelling_of(typed, letters_of(dictionary, reading))
}

pub spec fn are_readings_of(dictionary: Dictionary, typed: [u8], readings: [Reading]) -> Bool {
  every reading: Reading {
    readings.has(reading) == reads_as(dictionary, typed, reading)
  }
}
