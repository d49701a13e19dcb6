// The readings of a typed word, and the order that they're listed in.
import ./dictionary { Dictionary, Reading }
import ./forms { is_form, letters_of }
import ./parts
import ./search
import ./spelling { is_spelling_of }

pub fn of(dictionary: Dictionary, typed: [u8]) -> List<Reading> {
  // **Every reading rebuilds the word.** The parts that are shown spell what was typed.
  claim every reading in result { is_spelling_of(typed, letters_of(dictionary, reading)) }

  // **Every reading is a word that the tables can build,** and none is listed twice.
  claim every reading in result { is_form(dictionary, reading) }
  claim every reading in result { result.count_of(reading) == 1 }

  // **No reading is missed.** If the tables can build a word that's spelled so, it's there.
  claim every reading: Reading {
    if is_form(dictionary, reading) and is_spelling_of(typed, letters_of(dictionary, reading)) {
      result.has(reading)
    }
  }

  claim are_readings_of(dictionary, typed, result)

  prove every full: [u8] {
    if is_spelling_of(typed, full) { spelling.skeleton_of(typed) == spelling.skeleton_of(full) }
  } by {
    spelling.spellings_share_skeleton(typed, full)
  }

  candidates = search.candidates(dictionary, spelling.skeleton(typed))
  spelled = candidates.filter(reading => spelling.spells(typed, parts.spelled(dictionary, reading)))
  spelled.sorted_by(reading => rank(dictionary, reading))
}

// Dictionary words come before possible forms, and within each, the plainest come first.
pub fn rank(dictionary: Dictionary, reading: Reading) -> (Bool, Bool, Int) {
  is_unlisted = not dictionary.is_listed(reading.stem)
  is_inflected = reading != dictionary.headword(reading.stem)
  (is_unlisted, is_inflected, reading.prefixes.size + reading.suffixes.size)
}

// The claims above, as one term for the callers that keep the readings.
pub spec fn are_readings_of(dictionary: Dictionary, typed: [u8], readings: [Reading]) -> Bool {
  every reading: Reading {
    readings.has(reading)
      == (is_form(dictionary, reading) and is_spelling_of(typed, letters_of(dictionary, reading)))
  }
}

// **A short vowel only narrows.** `longer` is `shorter` with one added at `at`, which is anywhere.
pub proof fn vowel_only_narrows(dictionary: Dictionary, shorter: [u8], longer: [u8], at: Size) {
  require at < longer.size, longer[at] is 'a' | 'i' | 'u'
  require shorter == longer[..at] + longer[at + 1..]

  claim if of(dictionary, shorter) returns before and of(dictionary, longer) returns after {
    every reading in after { before.has(reading) }
  }

  spelling.vowel_narrows(shorter, longer, at)
}
