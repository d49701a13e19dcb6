// The lemmas behind the claims about the two lookups.
part of lookup

proof fn word_as_typed_is_enough(dictionary: Dictionary, pressed: [Char]) {
  claim if finds_word(dictionary, dictionary.keyboard.letters_of(pressed)) {
    not is_read_again(dictionary, pressed)
  }

  bare_word_finds_more(dictionary, [], pressed)
}

// Every word is still found when the short vowels of `back` are left out.
proof fn bare_word_finds_more(dictionary: Dictionary, front: [Char], back: [Char]) {
  spec keyboard = dictionary.keyboard
  claim spelling.narrows(
    keyboard.letters_of(front + keyboard.without_vowels(back)),
    keyboard.letters_of(front + back),
  )

  if back.size > 0 {
    if keyboard.types_vowel(back[0]) {
      keyboard.vowel_narrows(front + back[1..], front + back, front.size)
      bare_word_finds_more(dictionary, front, back[1..])
    } else {
      bare_word_finds_more(dictionary, front + [back[0]], back[1..])
    }
  }
}

proof fn first_lookup_narrows(dictionary: Dictionary, shorter: [Char], longer: [Char], at: Int) {
  require dictionary.keyboard.adds_vowel(shorter, longer, at)

  claim every reading: Reading {
    if reads_as(dictionary, dictionary.keyboard.letters_of(longer), reading) {
      reads_as(dictionary, dictionary.keyboard.letters_of(shorter), reading)
    }
  }

  spec keyboard = dictionary.keyboard
  keyboard.vowel_narrows(shorter, longer, at)
}

proof fn second_lookup_narrows(dictionary: Dictionary, shorter: [Char], longer: [Char], at: Int) {
  require dictionary.keyboard.adds_vowel(shorter, longer, at)

  spec keyboard = dictionary.keyboard
  claim if is_read_again(dictionary, longer) {
    is_read_again(dictionary, shorter) and every reading: Reading {
      if reads_as(dictionary, small_letters(keyboard, longer), reading) {
        reads_as(dictionary, small_letters(keyboard, shorter), reading)
      }
    }
  }

  prove keyboard.types_vowel(longer[at])
  prove keyboard.without_vowels(shorter) == keyboard.without_vowels(longer)
  if is_steady(keyboard, longer) { capitals.vowel_narrows(keyboard, shorter, longer, at) }
}
