// Reads a word without its printed capitals, which are those of a title or the start of a sentence.
part proofs/capitals

import unicode
import ./keyboard { Keyboard }
import ./spelling

// Where a key stands. A capital is a printed one if it's at a start.
type Place = start | after_first(Char) | inside

fn Place.after(self, keyboard: Keyboard, key: Char) -> Place {
  if keyboard.is_break(key) { return :start }
  if self is not :start { return :inside }
  if is_sign(key) { :start } else { :after_first(key) }
}

// If a mark follows a printed capital, returns the small letter that the two stand for. The input
// can't join them when the tables have the capital too, as in H̱ālid beside ẖabar.
fn Place.joined(self, keyboard: Keyboard, mark: Char) -> Char? {
  claim result
    == if self is :after_first(capital) { small_with_mark(keyboard, capital, mark) } else { none }

  :after_first(capital) = self else return none
  small = unicode.lower_char(capital)
  if small == capital or keyboard.is_vowel(capital) or keyboard.is_vowel(mark) { return none }

  // If the input could have joined them, then it's a stray mark that was kept apart on purpose.
  if unicode.compose_chars(capital, mark) is none {
    unicode.compose_chars(small, mark)
  } else {
    none
  }
}

// The full mapping is needed, since the capital of a letter such as ẖ is two characters.
fn is_sign(key: Char) -> Bool {
  claim result == has_no_case(key)

  unicode.lower_char(key) == key and unicode.upper("{key}") == "{key}"
}

pub fn has_printed(keyboard: Keyboard, pressed: [Char]) -> Bool {
  claim result == has_printed_capital(keyboard, pressed)

  var place = Place.start
  for at, key in pressed {
    invariant (place is :start) == is_start(keyboard, pressed[..at])
    invariant not has_printed_capital(keyboard, pressed[..at])

    if place is :start and unicode.lower_char(key) != key { return true }
    place = place.after(keyboard, key)
  }

  false
}

// It's false if one of the word's short vowels would bring up new readings in the second lookup.
pub fn may_look_up_again(keyboard: Keyboard, pressed: [Char]) -> Bool {
  claim result == allows_second_lookup(keyboard, pressed)

  // `bare_place` is where the next key would stand if the short vowels had been left out.
  var place = Place.start, bare_place = Place.start
  for at, key in pressed {
    invariant place.follows(keyboard, pressed[..at])
    invariant bare_place.follows(keyboard, keyboard.without_vowels(pressed[..at]))
    invariant allows_second_lookup(keyboard, pressed[..at])

    // The S of Al-iSlAH would become small without the i.
    if place is not :start and bare_place is :start and changes_if_small(keyboard, key) {
      return false
    }

    // A key for a short vowel would turn into another letter.
    is_vowel = keyboard.is_vowel(key)
    if place is :start and is_vowel and not keyboard.is_vowel(unicode.lower_char(key)) {
      return false
    }

    // Without the short vowels in front of it, a mark would be part of the capital.
    if place != bare_place and place.joined(keyboard, key) != bare_place.joined(keyboard, key) {
      return false
    }

    place = place.after(keyboard, key)
    if not is_vowel { bare_place = bare_place.after(keyboard, key) }
  }

  true
}

fn changes_if_small(keyboard: Keyboard, key: Char) -> Bool {
  small = unicode.lower_char(key)
  small != key and keyboard.letters_for([small]) != keyboard.letters_for([key])
}

// Returns the keys with every printed capital made small.
pub fn made_small(keyboard: Keyboard, pressed: [Char]) -> List<Char> {
  claim result == small_keys(keyboard, pressed)

  var keys = List<Char>(), place = Place.start
  for at, key in pressed {
    invariant place.follows(keyboard, pressed[..at])
    invariant keys == small_keys(keyboard, pressed[..at])

    if place.joined(keyboard, key) is some(letter) {
      keys[keys.size - 1] = letter
    } else {
      keys.push(if place is :start { unicode.lower_char(key) } else { key })
    }

    place = place.after(keyboard, key)
  }

  keys
}

// The rest says what the code above has to do, in terms of the keys that come before each key.

// A printed capital begins the word or follows a hyphen or a space, perhaps with signs between.
spec fn is_start(keyboard: Keyboard, before: [Char]) -> Bool {
  last = before.last() else return true
  is_hyphen_or_space(keyboard, last)
    or (has_no_case(last) and is_start(keyboard, before[..before.size - 1]))
}

spec fn is_hyphen_or_space(keyboard: Keyboard, key: Char) -> Bool {
  (key.is_space() or unicode.category(key) is :dash_punctuation)
    and not (keyboard.keys.has(key) or keyboard.alphabet.has(key))
}

spec fn has_no_case(key: Char) -> Bool {
  unicode.lower_char(key) == key and unicode.upper("{key}") == "{key}"
}

pub spec fn has_printed_capital(keyboard: Keyboard, pressed: [Char]) -> Bool {
  any at in 0..pressed.size {
    is_start(keyboard, pressed[..at]) and unicode.lower_char(pressed[at]) != pressed[at]
  }
}

// What the second lookup looks up.
pub spec fn small_letters(keyboard: Keyboard, pressed: [Char]) -> [u8] {
  keyboard.letters_of(small_keys(keyboard, pressed))
}

// The keys with every printed capital made small, and all others as they were.
pub spec fn small_keys(keyboard: Keyboard, pressed: [Char]) -> [Char] {
  key = pressed.last() else return []
  before = pressed[..pressed.size - 1]
  if joined_letter(keyboard, before, key) is some(letter) {
    return small_keys(keyboard, before[..before.size - 1]) + [letter]
  }

  small_keys(keyboard, before)
    + [if is_start(keyboard, before) { unicode.lower_char(key) } else { key }]
}

spec fn joined_letter(keyboard: Keyboard, before: [Char], mark: Char) -> Char? {
  capital = try before.last()
  if is_start(keyboard, before[..before.size - 1]) and not is_hyphen_or_space(keyboard, capital) {
    small_with_mark(keyboard, capital, mark)
  } else {
    none
  }
}

// The small letter for a capital and a mark that Unicode has no one character for.
spec fn small_with_mark(keyboard: Keyboard, capital: Char, mark: Char) -> Char? {
  small = unicode.lower_char(capital)
  is_apart = small == capital
    or keyboard.types_vowel(capital)
    or keyboard.types_vowel(mark)
    or unicode.compose_chars(capital, mark) is not none
  if is_apart { none } else { unicode.compose_chars(small, mark) }
}

// The one limit on the second lookup: in it, each short vowel has to be a short vowel still, and
// change no other key. Otherwise adding that vowel could bring up new readings.
pub spec fn allows_second_lookup(keyboard: Keyboard, pressed: [Char]) -> Bool {
  every at in 0..pressed.size {
    key_allows_second_lookup(keyboard, pressed[..at], pressed[at])
  }
}

spec fn key_allows_second_lookup(keyboard: Keyboard, before: [Char], key: Char) -> Bool {
  small = unicode.lower_char(key)
  bare = keyboard.without_vowels(before)
  is_read_alike = keyboard.letter_of(small) == keyboard.letter_of(key)
    or if is_start(keyboard, before) {
      keyboard.types_vowel(small) or not keyboard.types_vowel(key)
    } else {
      not is_start(keyboard, bare)
    }

  is_read_alike and joined_letter(keyboard, before, key) == joined_letter(keyboard, bare, key)
}
