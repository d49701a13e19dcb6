// Why the loops in capitals.stet are right, and why a short vowel narrows the second spelling too.
part of capitals

// This is where a key stands if these keys come before it.
spec fn Place.follows(self, keyboard: Keyboard, before: [Char]) -> Bool {
  if is_start(keyboard, before) { return self is :start }
  if is_start(keyboard, before[..before.size - 1]) {
    self == :after_first(before[before.size - 1])
  } else {
    self is :inside
  }
}

pub proof fn only_printed_capitals_change(keyboard: Keyboard, pressed: [Char]) {
  claim has_printed_capital(keyboard, pressed) or small_keys(keyboard, pressed) == pressed

  if pressed.size > 0 {
    only_printed_capitals_change(keyboard, pressed[..pressed.size - 1])
  }
}

// Leaving out short vowels can make a capital printed, but never the other way around.
proof fn start_stays_without_vowels(keyboard: Keyboard, before: [Char]) {
  claim if is_start(keyboard, before) { is_start(keyboard, keyboard.without_vowels(before)) }

  if before.size > 0 {
    start_stays_without_vowels(keyboard, before[..before.size - 1])
  }
}

proof fn join_stays_without_vowels(keyboard: Keyboard, before: [Char], mark: Char) {
  claim if joined_letter(keyboard, before, mark) is some(letter) {
    joined_letter(keyboard, keyboard.without_vowels(before), mark) == letter
  }

  if before.size > 0 {
    start_stays_without_vowels(keyboard, before[..before.size - 1])
  }
}

proof fn start_stays_without_one(keyboard: Keyboard, front: [Char], vowel: Char, back: [Char]) {
  require keyboard.types_vowel(vowel)

  claim if is_start(keyboard, front + [vowel] + back) { is_start(keyboard, front + back) }

  if back.size > 0 {
    start_stays_without_one(keyboard, front, vowel, back[..back.size - 1])
  }
}

// A key that allows the second lookup is read the same way when one short vowel in front of it is
// left out.
proof fn key_is_read_alike(
  keyboard: Keyboard,
  front: [Char],
  vowel: Char,
  back: [Char],
  key: Char,
) {
  require keyboard.types_vowel(vowel),
    key_allows_second_lookup(keyboard, front + [vowel] + back, key)

  spec longer = front + [vowel] + back
  spec shorter = front + back
  claim key_allows_second_lookup(keyboard, shorter, key)
  claim joined_letter(keyboard, shorter, key) == joined_letter(keyboard, longer, key)
  claim if back.size == 0 { joined_letter(keyboard, longer, key) is none }
  claim is_start(keyboard, shorter) == is_start(keyboard, longer)
    or keyboard.letter_of(unicode.lower_char(key)) == keyboard.letter_of(key)

  prove keyboard.without_vowels(shorter) == keyboard.without_vowels(longer)
  start_stays_without_one(keyboard, front, vowel, back)
  start_stays_without_vowels(keyboard, shorter)
  join_stays_without_vowels(keyboard, shorter, key)
  if back.size > 0 {
    start_stays_without_one(keyboard, front, vowel, back[..back.size - 1])
  }
}

proof fn allowed_key_by_key(keyboard: Keyboard, before: [Char], key: Char) {
  claim allows_second_lookup(keyboard, before + [key])
    == (allows_second_lookup(keyboard, before) and key_allows_second_lookup(keyboard, before, key))
}

// The vowel adds just one short vowel to the second spelling, and changes none of its other
// letters.
proof fn vowel_adds_only_itself(keyboard: Keyboard, front: [Char], vowel: Char, back: [Char]) {
  require keyboard.types_vowel(vowel), allows_second_lookup(keyboard, front + [vowel] + back)

  spec word = small_letters(keyboard, front + [vowel] + back)
  spec place = small_letters(keyboard, front).size
  claim allows_second_lookup(keyboard, front + back)
  claim place < word.size and word[place] is 'a' | 'i' | 'u'
  claim small_letters(keyboard, front + back) == word[..place] + word[place + 1..]

  if back.last() is some(key) {
    spec middle = back[..back.size - 1]
    prove front + [vowel] + back == front + [vowel] + middle + [key]
    prove front + back == front + middle + [key]
    allowed_key_by_key(keyboard, front + [vowel] + middle, key)
    allowed_key_by_key(keyboard, front + middle, key)
    key_is_read_alike(keyboard, front, vowel, middle, key)
    vowel_adds_only_itself(keyboard, front, vowel, middle)
    if middle.size > 0 {
      allowed_key_by_key(
        keyboard,
        front + [vowel] + middle[..middle.size - 1],
        middle[middle.size - 1],
      )
      vowel_adds_only_itself(keyboard, front, vowel, middle[..middle.size - 1])
    }
  } else {
    allowed_key_by_key(keyboard, front, vowel)
  }
}

pub proof fn vowel_narrows(keyboard: Keyboard, shorter: [Char], longer: [Char], at: Int) {
  require keyboard.adds_vowel(shorter, longer, at), allows_second_lookup(keyboard, longer)

  claim allows_second_lookup(keyboard, shorter)
  claim spelling.narrows(small_letters(keyboard, shorter), small_letters(keyboard, longer))

  vowel_adds_only_itself(keyboard, longer[..at], longer[at], longer[at + 1..])
  spelling.vowel_narrows(
    small_letters(keyboard, shorter),
    small_letters(keyboard, longer),
    small_letters(keyboard, longer[..at]).size,
  )
}
