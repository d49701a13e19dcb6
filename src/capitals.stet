// Reads a word without its printed capitals, which are those of a title or the start of a sentence.
import unicode
import ./keyboard { Keyboard }

// Where a key stands. A capital is a printed one if it's at a start.
type Place = start | after_first(Char) | inside

fn Place.after(self, keyboard: Keyboard, key: Char) -> Place {
  if keyboard.is_break(key) { return :start }
  if self is not :start { return :inside }
  if is_sign(key) { :start } else { :after_first(key) }
}

// If a mark follows a printed capital, returns the small letter that the two stand for. The input
// can't join them when the tables have the capital too, as in H̱ālid beside ẖabar.
fn Place.joined(self, keyboard: Keyboard, mark: Char) -> Char? {
  :after_first(capital) = self else return none
  small = unicode.lower_char(capital)
  if small == capital or keyboard.is_vowel(capital) or keyboard.is_vowel(mark) { return none }

  // If the input could have joined them, then it's a stray mark that was kept apart on purpose.
  if unicode.compose_chars(capital, mark) is none {
    unicode.compose_chars(small, mark)
  } else {
    none
  }
}

// The full mapping is needed, since the capital of a letter such as ẖ is two characters.
fn is_sign(key: Char) -> Bool {
  unicode.lower_char(key) == key and unicode.upper("{key}") == "{key}"
}

pub fn has_printed(keyboard: Keyboard, pressed: [Char]) -> Bool {
  var place = Place.start
  for key in pressed {
    if place is :start and unicode.lower_char(key) != key { return true }
    place = place.after(keyboard, key)
  }

  false
}

// Returns the keys with every printed capital made small. It's none if the word mustn't be read
// that way, because adding one of its short vowels would then have brought up new readings.
pub fn made_small(keyboard: Keyboard, pressed: [Char]) -> List<Char>? {
  // `bare_place` is where the next key would stand if the short vowels had been left out.
  var keys = List<Char>(), place = Place.start, bare_place = Place.start
  for key in pressed {
    small = unicode.lower_char(key)
    if small != key and keyboard.letters_for([small]) != keyboard.letters_for([key]) {
      // The S of Al-iSlAH would become small without the i.
      if place is not :start and bare_place is :start { return none }

      // A key for a short vowel would turn into another letter.
      if place is :start and keyboard.is_vowel(key) and not keyboard.is_vowel(small) { return none }
    }

    // Without the short vowels in front of it, a mark would be part of the capital.
    joined = place.joined(keyboard, key)
    if joined != bare_place.joined(keyboard, key) { return none }

    if joined is some(letter) {
      keys[keys.size - 1] = letter
    } else {
      keys.push(if place is :start { small } else { key })
    }

    place = place.after(keyboard, key)
    if not keyboard.is_vowel(key) { bare_place = bare_place.after(keyboard, key) }
  }

  keys
}
