// How a word may be spelled: in full, or with any of its short vowels left out.
//
// The short vowels are ASCII, so working on UTF-8 bytes never splits another letter.

pub fn is_short_vowel(letter: u8) -> Bool { letter is 'a' | 'i' | 'u' }

// `typed` is `full` with none, some or all of its short vowels left out, and no other change.
pub spec fn is_spelling_of(typed: [u8], full: [u8]) -> Bool {
  if full.size == 0 { return typed.size == 0 }
  is_kept = typed.size > 0 and typed[0] == full[0] and is_spelling_of(typed[1..], full[1..])
  is_left_out = full[0] is 'a' | 'i' | 'u' and is_spelling_of(typed, full[1..])
  is_kept or is_left_out
}

pub fn spells(typed: [u8], full: [u8]) -> Bool {
  claim result == is_spelling_of(typed, full)

  var matched: Size = 0
  for at, letter in full {
    invariant is_spelling_of(typed, full) == is_spelling_of(typed[matched..], full[at..])

    if typed.get(matched) == letter {
      // Taking the first vowel that fits never loses a match that a later one would give.
      proof vowel_may_be_left_out(typed[matched..], 0, full[at + 1..])
      matched += 1
    } else if not is_short_vowel(letter) {
      return false
    }
  }

  matched == typed.size
}

// A word's skeleton is what's left without its short vowels. All of its spellings share it.
pub fn skeleton(word: [u8]) -> List<u8> {
  claim result == skeleton_of(word)

  word.filter(letter => not is_short_vowel(letter))
}

pub spec fn skeleton_of(word: [u8]) -> [u8] { word.filter(letter => letter is not 'a' | 'i' | 'u') }

pub spec fn is_skeleton(word: [u8]) -> Bool {
  every letter in word { letter is not 'a' | 'i' | 'u' }
}

proof fn vowel_may_be_left_out(typed: [u8], at: Int, full: [u8]) {
  require 0 <= at < typed.size

  claim if typed[at] is 'a' | 'i' | 'u' and is_spelling_of(typed, full) {
    is_spelling_of(typed[..at] + typed[at + 1..], full)
  }

  if full.size > 0 {
    vowel_may_be_left_out(typed, at, full[1..])
    if at > 0 { vowel_may_be_left_out(typed[1..], at - 1, full[1..]) }
  }
}

pub proof fn spellings_share_skeleton(typed: [u8], full: [u8]) {
  claim if is_spelling_of(typed, full) { skeleton_of(typed) == skeleton_of(full) }

  if full.size > 0 {
    spellings_share_skeleton(typed, full[1..])
    if typed.size > 0 { spellings_share_skeleton(typed[1..], full[1..]) }
  }
}

// `longer` differs from `shorter` only in short vowels, and spells no word that `shorter` doesn't.
pub spec fn narrows(shorter: [u8], longer: [u8]) -> Bool {
  skeleton_of(shorter) == skeleton_of(longer) and every full: Full {
    if is_spelling_of(longer, full.letters) { is_spelling_of(shorter, full.letters) }
  }
}

// A word with all of its vowels. In a proof, there's no limit on how long it is.
spec data Full { letters: List<u8> }

pub proof fn vowel_narrows(shorter: [u8], longer: [u8], at: Int) {
  require 0 <= at < longer.size, longer[at] is 'a' | 'i' | 'u'
  require shorter == longer[..at] + longer[at + 1..]

  claim narrows(shorter, longer)

  prove every full: Full {
    if is_spelling_of(longer, full.letters) { is_spelling_of(shorter, full.letters) }
  } by {
    vowel_may_be_left_out(longer, at, full.letters)
  }
}
