import unicode
import ./characters
import ./tables

const sample = tables.read(tables.sample)

fn app_after(edits: [Str]) -> App {
  var app = App.new(sample)
  for typed in edits { app.look_up(sample, typed) }
  app
}

test "a letter and its mark are joined" {
  expect app_after(["mifta\u{304}h\u{323}"]).word == "miftāḥ"
}

test "a short vowel isn't joined to a mark that was there before it" {
  expect app_after(["kit\u{304}b"]).readings.is_empty()
  expect app_after(["kit\u{304}b", "kita\u{304}b"]).readings.is_empty()
  expect app_after(["kitab", "kita\u{304}b"]).readings.size == 5
}

test "a capital that counts as a short vowel isn't joined to a mark that was there before it" {
  dictionary = tables.read("""
    [roots]
    k-t-b | writing
    [kinds]
    noun | STEM
    [patterns]
    fiʿāl | 1i2ā3 | noun | basic noun
    """)
  var app = App.new(dictionary)
  for typed in ["KIT\u{304}B", "KITA\u{304}B"] { app.look_up(dictionary, typed) }
  expect app.readings.is_empty()
}

test "pressing a short vowel anywhere, even beside a mark, never brings up a reading" {
  keys = each("kit\u{304}b", "kt\u{304}b\u{304}", "fth\u{323}", "ft-\u{323}", "kitA\u{304}b", "ktb")
  before = app_after([keys])
  for at in 0..=before.typed.size {
    if not before.typed.is_boundary(at) { continue }
    for vowel in ["a", "i", "u"] {
      after = app_after([keys, "{before.typed[..at]}{vowel}{before.typed[at..]}"]).readings
      expect after.value == before.readings.filter(reading => after.has(reading))
    }
  }
}

test "every Latin letter can be typed as its capital, whether it's in the tables or is a key" {
  is_key = each(false, true)
  for letter in characters.with_property("Latin") {
    capital = unicode.upper("{letter}")

    // The capital of ß is two letters, and that of a dotless ı belongs to i.
    if unicode.nfc(unicode.lower(capital)) != "{letter}" or letter is 'a' | 'i' | 'u' { continue }
    (table, meant) = if is_key { ("[keys]\n{letter} | ʿ", "ʿ") } else { ("", "{letter}") }
    dictionary = tables.read("{table}\n[roots]\n{meant}-ʾ | a root")
    for typed in [unicode.nfc(capital), unicode.nfd(capital)] {
      var app = App.new(dictionary)
      app.look_up(dictionary, typed)
      expect app.word == meant
    }
  }
}

test "a capital with a mark stays as it is if the tables have it" {
  dictionary = tables.read("[roots]\nH\u{331}-ẖ | a root")
  var app = App.new(dictionary)
  app.look_up(dictionary, "H\u{331}h\u{331}")
  expect app.word == "H\u{331}ẖ"
}

test "the second lookup makes a capital with a mark small, even if the tables have it" {
  dictionary = tables.read("""
    [roots]
    ẖ-l-d | lasting
    H\u{331}-l-d | a name
    [kinds]
    noun | STEM
    [irregular]
    H\u{331}ālid | ẖ-l-d | - | noun | a name
    ẖuld | ẖ-l-d | - | noun | eternity
    """)
  var app = App.new(dictionary)
  app.look_up(dictionary, "H\u{331}uld")
  expect app.typed == "H\u{331}uld" and app.second_word == "ẖuld"
  expect app.readings.map(reading => Text(dictionary.gloss(reading.stem))) == ["eternity"]
}
