// Compares the readings with a plain model, which writes out every word of some small tables, in
// every spelling. The tables are awkward on purpose: "sh" is one consonant or two, affixes share
// their letters or have only a vowel, layouts overlap, and radicals repeat.
import random
import ./parts
import ./random_tables { Word, combinations }
import ./readings
import ./tables

const awkward = """
  [roots]
  sh-b    | r1
  s-h-b   | r2
  sh-b-b  | r3
  b-s-sh  | r4
  [prefixes]
  bi | near    | p1
  s  | near    | p2
  a  | subject | p3
  bi | subject | p1
  [suffixes]
  u  | case  | s1
  hu | owner | s2
  hu | owner | s3
  [kinds]
  noun | near? STEM case? owner?
  noun | subject STEM
  verb | near? subject STEM case
  [patterns]
  short   | 1a2    | noun | d1
  plain   | 1a23   | noun | d2
  long    | 1ā2i3  | noun | d3
  doubled | 1u22i3 | verb | d4
  [words]
  s-h-b | plain | m1
  sh-b  | short | m2
  [irregular]
  shub | s-h-b | plain | verb | m3
  """

const unlisted = "possible form, not in the dictionary"

fn affix(letters: Str, meaning: Str) -> Word { Word { letters, about: "({meaning})" } }

fn every_word() -> List<Word> {
  var nouns: List<Word> = [Word { letters: "shab", about: "shab sh-b m2" }]
  var verbs: List<Word> = [Word { letters: "shub", about: "shub s-h-b m3" }]
  for (a, b, c) in [("s", "h", "b"), ("sh", "b", "b"), ("b", "s", "sh")] {
    root = "{a}-{b}-{c}"
    plain = "{a}a{b}{c}"
    long = "{a}ā{b}i{c}"
    doubled = "{a}u{b}{b}i{c}"
    nouns.push(Word {
      letters: plain,
      about: "{plain} {root} {if a == "s" { "m1" } else { unlisted }}",
    })

    nouns.push(Word { letters: long, about: "{long} {root} {unlisted}" })
    verbs.push(Word { letters: doubled, about: "{doubled} {root} {unlisted}" })
  }

  near: List<Word> = [Word {}, affix("bi", "p1"), affix("s", "p2")]
  subject: List<Word> = [affix("a", "p3"), affix("bi", "p1")]
  case = affix("u", "s1")
  owner: List<Word> = [Word {}, affix("hu", "s2"), affix("hu", "s3")]
  all = combinations([near, nouns, [Word {}, case], owner])
    + combinations([subject, nouns])
    + combinations([near, subject, verbs, [case]])
  Set.of(all).keys()
}

fn spellings(word: Str) -> Set<Text> {
  var all: List<Text> = [""]
  for letter in word.chars {
    kept = all.map(start => "{start}{letter}")
    all = if "aiu".contains("{letter}") { kept + all } else { kept }
  }

  Set.of(all)
}

fn model() -> Map<Text, List<Text>> {
  var by_spelling = Map<Text, List<Text>>()
  for word in every_word() {
    for typed in spellings(word.letters) { by_spelling.get_or_insert(typed, []).push(word.about) }
  }

  by_spelling
}

const expected = model()

fn found(dictionary: Dictionary, typed: Str) -> List<Text> {
  readings.of(dictionary, typed).map(reading => {
    prefixes = reading.prefixes.map(id => "({dictionary.affixes[id].meaning})").join("")
    suffixes = reading.suffixes.map(id => "({dictionary.affixes[id].meaning})").join("")
    bare = Reading { prefixes: [], stem: reading.stem, suffixes: [] }
    stem = parts.spelled(dictionary, bare).utf8_lossy()
    root = dictionary.roots[dictionary.root_of(reading.stem)].name()
    "{prefixes}{stem} {root} {dictionary.gloss(reading.stem)}{suffixes}"
  })
}

fn expect_as_modeled(dictionary: Dictionary, typed: Str) {
  expect found(dictionary, typed).sorted() == (expected.get(typed) else []).sorted()
}

test "every spelling of every word has exactly the model's readings" {
  dictionary = tables.read(awkward)
  expect expected.size > 500
  for typed, _ in expected { expect_as_modeled(dictionary, typed) }
}

test "every text of up to five letters has exactly the model's readings" {
  dictionary = tables.read(awkward)
  var texts: List<Text> = [""]
  for _ in 0..5 {
    texts = texts.flat_map(start => "shbaiuā".char_list().map(letter => "{start}{letter}"))
    for typed in texts { expect_as_modeled(dictionary, typed) }
  }
}

test "a word with any one letter added has exactly the model's readings" (
  choice: u16,
  place: u8,
  letter: u8,
) {
  var letters = expected.keys()[choice % expected.size].char_list()
  letters.insert(place % (letters.size + 1), "shbaiuā".char_list()[letter % 7])
  expect_as_modeled(tables.read(awkward), letters.map(each => "{each}").join(""))
}

test "a shape may show its radicals in any order, and leave some out" {
  dictionary = tables.read(awkward)
  shape: List<Segment> = [:radical(2), :letter("ā"), :radical(0), :radical(2)]
  matches = match_shape(dictionary, shape, 3, "bāshbs")
  expect matches.map(each => (each.found.join("-"), each.rest.utf8_lossy())) == [("sh--b", "s")]
}

test "every word of the sample is found, with its vowels and without" {
  dictionary = tables.read(tables.sample)
  for stem, _ in dictionary.words {
    word = dictionary.headword(stem)
    full = parts.spelled(dictionary, word)
    expect readings.of(dictionary, full).has(word)
    expect readings.of(dictionary, spelling.skeleton(full)).has(word)
  }
}

// Describes a reading as random_tables does.
fn as_word(dictionary: Dictionary, reading: Reading) -> Word {
  prefixes = reading.prefixes.map(id => "({dictionary.affixes[id].meaning})").join("")
  suffixes = reading.suffixes.map(id => "({dictionary.affixes[id].meaning})").join("")
  root = dictionary.roots[dictionary.root_of(reading.stem)].name()
  pattern = dictionary.pattern_of(reading.stem).map(id => dictionary.patterns[id].name) else "-"
  weak = if reading.stem is :weak(_, _, _) { ", weak" } else { "" }
  Word {
    letters: parts.spelled(dictionary, reading).utf8_lossy(),
    about: "{prefixes}{root} {pattern}{weak} {dictionary.gloss(reading.stem)}{suffixes}",
  }
}

// One of the word's spellings, and the same with a letter added and with a letter taken out.
fn near_spellings(word: Str, edit rng: random.Rng) -> List<Text> {
  all = spellings(word).keys()
  typed = all[rng.below(all.size)].char_list().map(letter => "{letter}")
  at = rng.below(typed.size)
  added = "{"shbaiuā".char_list()[rng.below(7)]}"
  [typed, typed[..at] + [added] + typed[at..], typed[..at] + typed[at + 1..]].map(
    letters => letters.join("")
  )
}

test "on made-up tables, the readings are exactly the words with that spelling" (seed: u32) {
  made = random_tables.make(seed)
  dictionary = tables.read(made.text)
  var by_spelling = Map<Text, List<Word>>(), rng = random.new(seed)
  for word in made.words {
    for typed in spellings(word.letters) { by_spelling.get_or_insert(typed, []).push(word) }
  }

  for _ in 0..20 {
    for typed in near_spellings(made.words[rng.below(made.words.size)].letters, edit rng) {
      words = readings.of(dictionary, typed).map(reading => as_word(dictionary, reading))
      expect words.sorted_by(word => "{word}")
        == (by_spelling.get(typed) else []).sorted_by(word => "{word}")
    }
  }
}

test "on made-up tables, dictionary words and then the plainest come first" (seed: u32) {
  made = random_tables.make(seed)
  dictionary = tables.read(made.text)
  for word in made.words.first_items(20) {
    order = readings.of(dictionary, spelling.skeleton(word.letters)).map(
      reading => (
        as_word(dictionary, reading).about.contains(unlisted),
        reading != dictionary.headword(reading.stem),
        reading.prefixes.size + reading.suffixes.size,
      )
    )
    expect order.is_sorted()
  }
}

test "on made-up tables, a page lists each word in a spelling that the tables build" (seed: u32) {
  made = random_tables.make(seed)
  dictionary = tables.read(made.text)
  for stem, _ in dictionary.words {
    expect made.words.has(as_word(dictionary, dictionary.headword(stem)))
  }
}
