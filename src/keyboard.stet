// Turns the keys that a student presses into the letters of her teacher's transliteration.
import unicode

pub type Keyboard {
  // The letter that each of the teacher's keys stands for, such as ā for A.
  pub readonly keys: Map<Char, Text> = Map(),
  // Every character of the words in the tables.
  pub alphabet: Set<Char> = Set(),
}
  // The short vowels stand for themselves.
  claim not (@keys.has('a') or @keys.has('i') or @keys.has('u'))

pub fn Keyboard.new() -> Keyboard { Keyboard {} }

pub fn Keyboard.add_key(edit self, key: Char, letter: Str) {
  proved require key is not 'a' | 'i' | 'u'

  @keys[key] = letter
}

// Books print words such as al-kitāb, with any kind of hyphen, and a word that's pasted may bring
// invisible characters with it. None of those is part of the word.
pub fn is_ignored(key: Char) -> Bool {
  key.is_space() or unicode.category(key) is :dash_punctuation or unicode.is_default_ignorable(key)
}

// A combining mark, such as a macron, is drawn on the letter before it.
pub fn is_mark(key: Char) -> Bool {
  unicode.category(key) is :nonspacing_mark | :spacing_mark | :enclosing_mark
}

fn Keyboard.knows(self, key: Char) -> Bool { @keys.has(key) or @alphabet.has(key) }

// Makes one character of each letter and its marks, as they are in the tables.
pub fn Keyboard.join_marks(self, typed: Str) -> Text {
  var joined = ""
  composed = unicode.nfc(typed)
  for letter in unicode.graphemes(composed) {
    if @small_letter_for(letter) is some(small) {
      joined.push_char(small)
    } else {
      joined.add(letter)
    }
  }

  joined
}

// A few letters, such as ẖ and ǰ, have no capital that's one character.
fn Keyboard.small_letter_for(self, letter: Str) -> Char? {
  if letter.char_count() == 1 or letter.chars.all(key => @alphabet.has(key)) { return none }
  [small] = unicode.nfc(unicode.lower_simple(letter)).char_list() else return none
  if @knows(small) { small } else { none }
}

// Each key is read by itself. If "aa" meant ā, then adding a short vowel could bring up readings.
// The same goes for an a and a combining macron, so those are joined earlier, by `App.look_up`.
pub fn Keyboard.letters(self, typed: Str) -> Text {
  claim result.bytes == @letters_of(typed.char_list())

  var word = ""
  pressed = typed.char_list()
  for at, key in pressed {
    invariant word.bytes == @letters_of(pressed[..at])

    if is_ignored(key) and not @knows(key) { continue }
    meant = if @knows(key) { key } else { unicode.lower_char(key) }
    if @keys.get(meant) is some(letter) { word.add(letter) } else { word.push_char(meant) }
  }

  word
}

pub spec fn Keyboard.letters_of(self, pressed: [Char]) -> [u8] {
  pressed.flat_map(key => @letter_of(key))
}

spec fn Keyboard.letter_of(self, key: Char) -> [u8] {
  if @keys.get(key) is some(letter) { return letter.bytes }
  if @alphabet.has(key) { return "{key}".bytes }
  if key.is_space() or unicode.is_default_ignorable(key) { return [] }
  if unicode.category(key) is :dash_punctuation { return [] }
  small = unicode.lower_char(key)
  if @keys.get(small) is some(letter) { letter.bytes } else { "{small}".bytes }
}

// `longer` is `shorter` with one more key at `at`, which is a, i, u or another key for one of them.
pub spec fn Keyboard.adds_vowel(self, shorter: [Char], longer: [Char], at: Int) -> Bool {
  0 <= at < longer.size
    and shorter == longer[..at] + longer[at + 1..]
    and (longer[at] is 'a' | 'i' | 'u' or @letter_of(longer[at]) is ['a' | 'i' | 'u'])
}

// Pressing a short vowel adds just that vowel to the word, and changes none of its other letters.
pub proof fn Keyboard.vowel_adds_only_itself(self, shorter: [Char], longer: [Char], at: Int) {
  require @adds_vowel(shorter, longer, at)

  spec word = @letters_of(longer)
  spec place = @letters_of(longer[..at]).size
  claim place < word.size and word[place] is 'a' | 'i' | 'u'
  claim @letters_of(shorter) == word[..place] + word[place + 1..]
}

// Returns the first letter of a word that's nowhere in the tables.
pub fn Keyboard.unknown_letter(self, word: Str) -> Char? {
  word.char_list().first_where(letter => not @alphabet.has(letter))
}
