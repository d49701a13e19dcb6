// Turns the keys that a student presses into the letters of her teacher's transliteration.
import unicode
import ./spelling

pub type Keyboard {
  // The letter that each of the teacher's keys stands for, such as ā for A.
  pub readonly keys: Map<Char, Text> = Map(),
  // Every character of the words in the tables.
  pub alphabet: Set<Char> = Set(),
}
  // The short vowels stand for themselves.
  claim not (@keys.has('a') or @keys.has('i') or @keys.has('u'))

pub fn Keyboard.new() -> Keyboard { Keyboard {} }

pub fn Keyboard.add_key(edit self, key: Char, letter: Str) {
  proved require key is not 'a' | 'i' | 'u'

  @keys[key] = letter
}

// Books print words such as al-kitāb, with any kind of hyphen, and a word that's pasted may bring
// invisible characters with it. None of those is part of the word.
pub fn is_ignored(key: Char) -> Bool {
  is_hyphen_or_space(key) or unicode.is_default_ignorable(key)
}

fn is_hyphen_or_space(key: Char) -> Bool {
  key.is_space() or unicode.category(key) is :dash_punctuation
}

// A combining mark, such as a macron, is drawn on the letter before it.
pub fn is_mark(key: Char) -> Bool {
  unicode.category(key) is :nonspacing_mark | :spacing_mark | :enclosing_mark
}

pub fn starts_with_mark(letters: [u8]) -> Bool {
  letters.decode_char(0) is some((first, _)) and is_mark(first)
}

fn Keyboard.knows(self, key: Char) -> Bool { @keys.has(key) or @alphabet.has(key) }

// A hyphen or a space of any kind, unless the teacher has made it a key.
pub fn Keyboard.is_break(self, key: Char) -> Bool { is_hyphen_or_space(key) and not @knows(key) }

pub fn Keyboard.is_vowel(self, key: Char) -> Bool {
  claim result == @types_vowel(key)

  @letters_for([key]).bytes is ['a' | 'i' | 'u']
}

pub spec fn Keyboard.types_vowel(self, key: Char) -> Bool { @letter_of(key) is ['a' | 'i' | 'u'] }

pub spec fn Keyboard.without_vowels(self, pressed: [Char]) -> [Char] {
  pressed.filter(key => not @types_vowel(key))
}

// Makes one character of each letter and its marks, as they are in the tables.
pub fn Keyboard.join_marks(self, typed: Str) -> Text {
  claim only_joins_marks(typed, result)

  composed = unicode.nfc(typed)
  var joined = "", rest: Str = composed
  spec var done: [u8] = []
  while not rest.is_empty() {
    invariant composed.bytes == done + rest.bytes and has_same_letters(done, joined)

    letter = unicode.first_graphemes(rest, 1)
    shown = @small_letter_for(letter) else letter
    proof letter_may_follow(done, joined, letter, shown)
    joined.add(shown)
    rest = rest[letter.size..]
    spec done = done + letter.bytes
  }

  joined
}

// A few letters, such as ẖ and ǰ, have no capital that's one character.
fn Keyboard.small_letter_for(self, letter: Str) -> Text? {
  claim if result is some(small) { is_small_letter_for(letter, small) }

  if letter.char_count() == 1 or letter.chars.all(key => @alphabet.has(key)) { return none }
  small = unicode.nfc(unicode.lower_simple(letter))
  [key] = small.char_list() else return none
  if @knows(key) { small } else { none }
}

// `shown` is Unicode's composed form of `typed`, except where a capital has become its small
// letter.
pub spec fn only_joins_marks(typed: [u8], shown: [u8]) -> Bool {
  has_same_letters(unicode.nfc_spec(typed), shown)
}

// The two can be cut into pieces that are the same, or are a capital and its small letter.
spec fn has_same_letters(composed: [u8], shown: [u8]) -> Bool {
  composed == shown or any at in 0..composed.size {
    any shown_at in 0..shown.size {
      has_same_letters(composed[..at], shown[..shown_at])
        and (composed[at..] == shown[shown_at..]
          or is_small_letter_for(composed[at..], shown[shown_at..]))
    }
  }
}

// A capital only becomes small if that joins its marks to it, so the key A can't turn into an a.
spec fn is_small_letter_for(capital: [u8], small: [u8]) -> Bool {
  utf8_chars(capital).size > 1
    and utf8_chars(small).size == 1
    and small == unicode.nfc_spec(unicode.lower_simple_spec(utf8_chars(capital)))
}

proof fn letter_may_follow(composed: [u8], joined: [u8], letter: [u8], shown: [u8]) {
  require has_same_letters(composed, joined), letter == shown or is_small_letter_for(letter, shown)

  claim has_same_letters(composed + letter, joined + shown)

  prove (composed + letter)[..composed.size] == composed
    and (composed + letter)[composed.size..] == letter
}

// Each key is read by itself. If "aa" meant ā, then adding a short vowel could bring up readings.
// The same goes for an a and a combining macron, so those are joined earlier, by `App.look_up`.
pub fn Keyboard.letters(self, typed: Str) -> Text {
  claim result.bytes == @letters_of(typed.char_list())

  @letters_for(typed.char_list())
}

pub fn Keyboard.letters_for(self, pressed: [Char]) -> Text {
  claim result.bytes == @letters_of(pressed)

  var word = ""
  for at, key in pressed {
    invariant word.bytes == @letters_of(pressed[..at])

    if is_ignored(key) and not @knows(key) { continue }
    meant = if @knows(key) { key } else { unicode.lower_char(key) }
    if @keys.get(meant) is some(letter) { word.add(letter) } else { word.push_char(meant) }
  }

  word
}

pub spec fn Keyboard.letters_of(self, pressed: [Char]) -> [u8] {
  pressed.flat_map(key => @letter_of(key))
}

pub spec fn Keyboard.letter_of(self, key: Char) -> [u8] {
  if @keys.get(key) is some(letter) { return letter.bytes }
  if @alphabet.has(key) { return "{key}".bytes }
  if key.is_space() or unicode.is_default_ignorable(key) { return [] }
  if unicode.category(key) is :dash_punctuation { return [] }
  small = unicode.lower_char(key)
  if @keys.get(small) is some(letter) { letter.bytes } else { "{small}".bytes }
}

// `longer` is `shorter` with one more key at `at`, which is a, i, u or another key for one of them.
pub spec fn Keyboard.adds_vowel(self, shorter: [Char], longer: [Char], at: Int) -> Bool {
  0 <= at < longer.size
    and shorter == longer[..at] + longer[at + 1..]
    and (longer[at] is 'a' | 'i' | 'u' or @letter_of(longer[at]) is ['a' | 'i' | 'u'])
}

// Pressing a short vowel adds just that vowel to the word, and changes none of its other letters.
pub proof fn Keyboard.vowel_adds_only_itself(self, shorter: [Char], longer: [Char], at: Int) {
  require @adds_vowel(shorter, longer, at)

  spec word = @letters_of(longer)
  spec place = @letters_of(longer[..at]).size
  claim place < word.size and word[place] is 'a' | 'i' | 'u'
  claim @letters_of(shorter) == word[..place] + word[place + 1..]
}

pub proof fn Keyboard.vowel_narrows(self, shorter: [Char], longer: [Char], at: Int) {
  require @adds_vowel(shorter, longer, at)

  claim spelling.narrows(@letters_of(shorter), @letters_of(longer))

  // The key adds one vowel to the letters, and a vowel that's added to the letters narrows them.
  @vowel_adds_only_itself(shorter, longer, at)
  spelling.vowel_narrows(@letters_of(shorter), @letters_of(longer), @letters_of(longer[..at]).size)
}

// Returns the first letter of a word that's nowhere in the tables.
pub fn Keyboard.unknown_letter(self, word: Str) -> Char? {
  word.char_list().first_where(letter => not @alphabet.has(letter))
}
