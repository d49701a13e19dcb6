// The lemmas behind the claims about the two lookups.
part of lookup

proof fn first_lookup_narrows(dictionary: Dictionary, shorter: [Char], longer: [Char], at: Int) {
  require dictionary.keyboard.adds_vowel(shorter, longer, at)

  claim every reading: Reading {
    if reads_as(dictionary, dictionary.keyboard.letters_of(longer), reading) {
      reads_as(dictionary, dictionary.keyboard.letters_of(shorter), reading)
    }
  }

  spec keyboard = dictionary.keyboard
  keyboard.vowel_narrows(shorter, longer, at)
}

proof fn second_lookup_narrows(dictionary: Dictionary, shorter: [Char], longer: [Char], at: Int) {
  require dictionary.keyboard.adds_vowel(shorter, longer, at)

  spec keyboard = dictionary.keyboard
  claim if allows_second_lookup(keyboard, longer) {
    allows_second_lookup(keyboard, shorter) and every reading: Reading {
      if reads_as(dictionary, small_letters(keyboard, longer), reading) {
        reads_as(dictionary, small_letters(keyboard, shorter), reading)
      }
    }
  }

  if allows_second_lookup(keyboard, longer) {
    capitals.vowel_narrows(keyboard, shorter, longer, at)
  }
}
