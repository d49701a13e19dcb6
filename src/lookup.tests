import random
import unicode
import ./descriptions
import ./parts
import ./random_tables
import ./tables

const sample = tables.read(tables.sample)

const two_roots = """
  [keys]
  D | ḍ
  [roots]
  d-r-s | studying
  ḍ-r-s | biting
  [kinds]
  noun | STEM
  [patterns]
  faʿl | 1a23 | noun | basic noun
  fiʿl | 1i23 | noun | basic noun
  [words]
  d-r-s | faʿl | lesson
  """

const label = "possible form, not in the dictionary"

fn found(typed: Str) -> Found { of(sample, typed.char_list()) }

fn described_in(dictionary: Dictionary, typed: Str) -> List<Text> {
  descriptions.of(dictionary, of(dictionary, typed.char_list()).readings)
}

// Describes the readings once `rows` are added to the tables with two roots.
fn described(typed: Str, rows: Str = "") -> List<Text> {
  described_in(tables.read("{two_roots}\n{rows}"), typed)
}

test "a word with printed capitals has the readings of the word without them" {
  (typed, word, count) = each(
    ("Dars", "dars", 14),
    ("Al-Kitāb", "alkitāb", 5),
    ("Al-kitAb", "alkitāb", 5),
    ("al-Salām", "alsalām", 4),
    ("As-Salām", "assalām", 4),
    ("ʿIlm", "ʿilm", 4),
    ("3Ilm", "ʿilm", 4),
    ("Al-Ṭālib", "alṭālib", 6),
  )
  expect found(typed).readings == readings.of(sample, word) and found(typed).second_word == word
  expect found(typed).readings.size == count
}

test "a word that finds nothing more without its capitals has just its readings as typed" {
  (typed, word, count) = each(("Darb", "ḍarb", 14), ("aT-TAlib", "aṭṭālib", 6))
  expect found(typed) == Found { word, second_word: none, readings: readings.of(sample, word) }
  expect found(typed).readings.size == count
}

test "a word that passes for another one as it's typed is still found without its capital" {
  (typed, word, count) = each(("ʿAmal", "ʿamal", 5), ("Taṭlubu", "taṭlubu", 2))
  expect found(typed).readings == readings.of(sample, word) and found(typed).readings.size == count
}

test "a word that finds a dictionary word as it's typed is looked up both ways too" {
  (typed, count, first) = each(
    ("ʿAmal", 5, "ʿamal: work"),
    ("ʿAlima", 5, "ʿalim-a: to know"),
    ("ʿAmil", 11, "ʿāmil: worker"),
  )
  lines = described_in(sample, typed)
  expect lines.size == count and lines[0] == first
}

test "listing one word doesn't lose another" {
  expect described("Dars", "ḍ-r-s | faʿl | a bite") == ["ḍars: a bite", "dars: lesson"]
  dictionary = tables.read("{tables.sample}[roots]\nḍ-r-s | biting\n[words]\nḍ-r-s | fiʿl | molar")
  with_vowel = described_in(dictionary, "Dars")
  expect with_vowel.size == 28 and with_vowel[0] == "dars: lesson"
  bare = described_in(dictionary, "Drs")
  expect bare.size == 54 and bare[..2] == ["ḍirs: molar", "dars: lesson"]
}

test "a name that's listed in small letters is found as it's printed" {
  rows = "[roots]\nq-h-r | conquering\n[irregular]\nqāhira | q-h-r | - | noun | Cairo"
  dictionary = tables.read(tables.sample + rows)
  all = of(dictionary, each("Al-Qāhira", "al-Qāhira", "al-qāhira").char_list()).readings
  expect all.size == 7
  expect descriptions.cell_text(dictionary, all[0], :meaning) == "Cairo · the"
}

test "other capitals stay, and the printed ones become small together" {
  result = found(each("kAtaba", "darS", "Al-TAlib"))
  expect result.readings.is_empty() and result.second_word is none
}

test "both lookups make one list, and on a tie a reading as typed comes first" {
  expect described("Dars") == ["dars: lesson", "ḍars: {label}"]
  expect described("Dirs") == ["ḍirs: {label}", "dirs: {label}"]
  expect described("dars") == ["dars: lesson"]
}

test "a reading that both lookups find is there once, and isn't an added one" {
  // Each spelling leaves out one of the two vowels.
  dictionary = tables.read("{two_roots}\n[keys]\nA | u\n[patterns]\nx | au12a3 | noun | x")
  result = of(dictionary, "Adrs".char_list())
  expect result.word == "udrs" and result.readings.size == 1 and result.second_word is none
}

test "a short vowel narrows both lookups" {
  molar = "ḍ-r-s | fiʿl | molar"
  expect described("Drs", molar)
    == ["ḍirs: molar", "dars: lesson", "ḍars: {label}", "dirs: {label}"]
  expect described("Dars", molar) == ["dars: lesson", "ḍars: {label}"]
}

test "a short vowel doesn't bring up a reading by keeping one capital from becoming small" {
  rows = """
    [keys]
    A | ā
    [prefixes]
    al | article | the
    [kinds]
    noun | article STEM
    [patterns]
    x | i12a3 | noun | x
    """
  expect described("Al-Dras", rows) == ["al-idras: {label}"]
  expect described("Al-iDras", rows).is_empty()
}

test "with a capital, every word of the sample is found" {
  for stem, _ in sample.words {
    word = sample.headword(stem)
    var keys = parts.spelled(sample, word).utf8_lossy().char_list()
    first = if keys[0] is 'ʿ' | 'ʾ' { 1 } else { 0 }
    keys[first] = unicode.upper_char(keys[first])
    expect of(sample, keys).readings.has(word)
  }
}

// The rest compares lookups with a plain model, in which A, H and S are keys and 7 is a sign.
const model_keys = "[keys]\nA | ā\nH | ḥ\nS | b\n7 | ḥ"

fn without_printed_capitals(typed: Str) -> Text {
  typed.replace(" ", "-")
    .split('-')
    .map(piece => {
      (signs, rest) = unicode.split_prefix_where(piece, key => key == '7')
      first = unicode.first_graphemes(rest, 1)
      "{signs}{unicode.lower(first)}{rest[first.size..]}"
    })
    .join("")
}

// What the second lookup would give if a short vowel were allowed to bring up readings.
fn either_lookup(dictionary: Dictionary, typed: Str) -> List<Reading> {
  first = readings.of(dictionary, dictionary.keyboard.letters(typed))
  second = readings.of(dictionary, dictionary.keyboard.letters(without_printed_capitals(typed)))
  Set.of(first + second).keys()
}

// Keeps just the readings that are also there with any of the short vowels left out.
fn modeled(dictionary: Dictionary, typed: Str) -> List<Reading> {
  var shorter: List<Text> = [""]
  for key in typed.chars {
    kept = shorter.map(start => "{start}{key}")
    shorter = if key is 'a' | 'i' | 'u' { kept + shorter } else { kept }
  }

  lists = shorter.map(keys => either_lookup(dictionary, keys))
  lists[0].filter(reading => lists.all(list => list.has(reading)))
}

// Types a word with some of its vowels, and with hyphens, spaces, keys and capitals here and there.
fn printed(word: Str, edit rng: random.Rng) -> Text {
  var typed = "", is_start = true, vowels = 0
  for letter in word.chars {
    if letter is 'a' | 'i' | 'u' {
      if vowels == 4 or rng.below(3) == 0 { continue }
      vowels += 1
    }

    is_capital = rng.below(10) < if is_start { 7 } else { 1 }
    typed.push_char(match letter {
      'ḥ' => if is_capital { 'H' } else { '7' }
      'ā' => if rng.below(2) == 0 { 'A' } else { 'ā' }
      'b' => if is_capital { 'S' } else { 'b' }
      else => if is_capital and letter is not 'i' | 'u' {
        unicode.upper_char(letter)
      } else {
        letter
      }
    })

    is_start = is_start and typed.ends_with("7")
    if rng.below(4) == 0 {
      typed.add(if rng.below(2) == 0 { "-" } else { " " })
      is_start = true
    }
  }

  typed
}

test "on made-up tables, the second lookup gives all that it can with vowels only narrowing" (
  seed: u32,
) {
  made = random_tables.make(seed)
  dictionary = tables.read("{made.text}\n{model_keys}")
  var rng = random.new(seed)
  for _ in 0..10 {
    typed = printed(made.words[rng.below(made.words.size)].letters, edit rng)
    result = of(dictionary, typed.char_list())
    expected = modeled(dictionary, typed)
    expect Set.of(result.readings) == Set.of(expected) and result.readings.size == expected.size

    first = readings.of(dictionary, dictionary.keyboard.letters(typed))
    expect result.readings.filter(reading => first.has(reading)) == first
    expect (result.second_word is none) == (expected.size == first.size)
    order =
      result.readings.map(reading => (readings.rank(dictionary, reading), not first.has(reading)))
    expect order.is_sorted()
  }
}
