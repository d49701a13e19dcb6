import ./descriptions { cell_text }
import ./tables

fn described_in(dictionary: Dictionary, typed: Str) -> List<Text> {
  descriptions.of(dictionary, of(dictionary, typed))
}

fn described(typed: Str, more_rows: Str = "") -> List<Text> {
  described_in(tables.read(tables.sample + more_rows), typed)
}

test "a word with all of its vowels has just its own reading" {
  expect described("wabikitābihi") == ["wa-bi-kitāb-i-hi: book"]
  expect described("sayaktubūna") == ["sa-ya-ktub-ūna: to write"]
  expect described("mutarjimūna") == ["mutarjim-ūna: translator"]
}

test "each added vowel narrows the readings" {
  expect described("ktb")[..3] == ["kutub: books", "katab-a: to write", "kutib-a: to be written"]
  expect not described("kutb").has("katab-a: to write")
  expect described("kutib") == ["kutib-a: to be written"]
}

test "dictionary words come before possible forms" {
  expect described("ʿlīm")[0] == "ʿalīm: possible form, not in the dictionary"
  is_unlisted = described("drs").map(line => line.ends_with("not in the dictionary"))
  expect is_unlisted.is_sorted() and is_unlisted.has(true) and is_unlisted.has(false)
}

test "two letters may be one consonant or two" {
  expect described("shrb").has("sharib-a: to drink")
  expect described("shl").has("sahl: easy; a plain")
}

test "an irregular form takes the affixes of its own kind" {
  expect described("waqāʾilūna") == ["wa-qāʾil-ūna: speaker"]
  expect described("maqālūna").is_empty()
}

test "an irregular form doesn't hide the regular one" {
  dictionary = tables.read(tables.sample)
  (irregular, regular) = (of(dictionary, "maqāl"), of(dictionary, "maqwal"))
  expect irregular.size == 4 and described("maqāl")[0] == "maqāl: article, essay"
  expect cell_text(dictionary, irregular[0], :pattern) == "mafʿal, irregular"

  expect regular.size == 5 and regular.all(reading => not dictionary.is_listed(reading.stem))
  expect cell_text(dictionary, regular[0], :root) == "q-w-l"
  expect cell_text(dictionary, regular[0], :pattern) == "mafʿal"
}

test "two weak shapes that spell the same word each give a reading" {
  rows = "[weak]\n1-2-2 | faʿl | 1a22 | noun\n1-2-2 | faʿl | 1a23 | noun"
  dictionary = tables.read(tables.sample + rows)
  all = of(dictionary, "marr")
  bare = all.filter(reading => cell_text(dictionary, reading, :word) == "marr")
  expect all.size == 18
  expect bare.map(reading => cell_text(dictionary, reading, :pattern))
    == ["faʿl, weak", "faʿl, weak"]
}

test "of a long vowel that's written with two signs, just the a, i or u may be left out" {
  dictionary = tables.read("""
    [roots]
    k-b-r | greatness
    k-t-b | writing
    [kinds]
    noun | STEM
    [patterns]
    faʿīl | 1a2iy3 | noun | adjective
    fiʿāl | 1i2a:3 | noun | basic noun
    """)
  expect described_in(dictionary, "kbyr") == ["kabiyr: possible form, not in the dictionary"]
  expect described_in(dictionary, "kt:b") == ["kita:b: possible form, not in the dictionary"]
  expect described_in(dictionary, each("kbr", "ktab")).is_empty()
}

test "each stem of a weak root takes the affixes of its own kind" {
  expect described("waqālat") == ["wa-qāl-at: to say"]
  expect described("qultum") == ["qul-tum: to say"]
  expect described("qāltum").is_empty()
}

test "affixes that no layout puts together give no reading" {
  expect described(each("alkitābuhu", "alkatabtum", "naktubūna", "alwakitāb")).is_empty()
}

test "nothing is made of unknown roots, or of vowels alone" {
  expect described(each("raqaṣa", "", "a", "aiu")).is_empty()
}

test "the article is found both ways before each sun letter, and as al before the others" {
  suns = "t th d dh r z s sh ṣ ḍ ṭ ẓ l n".words().list()
  letter = each(suns + "ʾ b j ḥ kh ʿ gh f q k m h w y".words().list())
  rows = "[roots]\n{letter}-q-f | x\n[words]\n{letter}-q-f | faʿīl | word"
  for sun in suns {
    is_found = described("a{sun}{letter}aqīf", rows).has("a{sun}-{letter}aqīf: word")
    expect is_found == (sun == letter or sun == "l")
  }
}

test "the sample's affixes change beside a sound" {
  expect described("aṭṭālib")[0] == "aṭ-ṭālib: student"
  expect described("alṭālib")[0] == "al-ṭālib: student"
  expect described("ashsharāb")[0] == "ash-sharāb: a drink"
  expect described("kutubihim") == ["kutub-i-him: books"]
  expect described("yarmīhi") == ["ya-rm-ī-hi: to throw"]
  expect described(each("kutubuhi", "kutubihum", "yarmīhu")).is_empty()
}

test "the sample has past and present verbs of hollow, doubled, first-w and last-y roots" {
  (words, meaning) = each(
    ("qāl-a qul-tu ya-qūl-u", "to say"),
    ("sār-a sir-tu ya-sīr-u", "to travel"),
    ("marr-a marar-tu ya-murr-u", "to pass"),
    ("waṣal-a waṣal-tu ya-ṣil-u", "to arrive"),
    ("ram-ā ram-at ram-aw ramay-tu ya-rm-ī ya-rm-iya ya-rm-ūna", "to throw"),
  )
  for word in words.words() {
    expect described(word.replace("-", "")).has("{word}: {meaning}")
  }
}

expect described(each("qawaltu", "yaqwulu", "yamruru", "yawṣilu", "yarmiyu")).is_empty()

test "the sample spells roots that are weak in two places" {
  (word, meaning) = each(
    ("raw-ā", "to tell"),
    ("raway-tu", "to tell"),
    ("ya-rw-ī", "to tell"),
    ("waf-ā", "to keep faith"),
    ("wafay-tu", "to keep faith"),
    ("ya-f-ī", "to keep faith"),
  )
  expect described(word.replace("-", "")) == ["{word}: {meaning}"]
  expect described(each("rāya", "yafiyu")).is_empty()
}

test "the sample's weak rows spell a teacher's new root that's weak in two places" {
  rows = "[roots]\nn-w-y | intending\n[words]\nn-w-y | faʿala | to intend"
  expect described("nawā", rows) == ["naw-ā: to intend"]
}

// These are from a grammar, with C for the root's one strong consonant.
test "any root that's weak in two places has just the verbs that a grammar gives" {
  (root, past, present, wrong) = each(
    (
      "C-w-y",
      "Caw-ā Caw-at Caw-aw Caway-tu Caway-nā",
      "ya-Cw-ī ya-Cw-iya ya-Cw-ūna ta-Cw-ī-hi",
      "Cāya Cuytu Cawaya yaCwiyu",
    ),
    (
      "w-C-y",
      "waC-ā waC-at waC-aw waCay-tu waCay-nā",
      "ya-C-ī ya-C-iya ya-C-ūna ta-C-ī-hi",
      "waCaya yaCiyu yawCī yawCiyu",
    ),
  )
  strong = each("b t th j ḥ kh d dh r z s sh ṣ ḍ ṭ ẓ ʿ gh f q k l m n h".words().list())
  name = root.replace("C", strong)
  rows = "[roots]\n{name} | x\n[words]\n{name} | faʿala | past\n{name} | yafʿilu | present"
  others = tables.sample.lines().filter(line => not line.starts_with("{name} ")).join("\n")
  dictionary = tables.read("{others}\n{rows}")
  for (words, meaning) in [(past, "past"), (present, "present")] {
    for word in words.replace("C", strong).words() {
      expect described_in(dictionary, word.replace("-", "")).has("{word}: {meaning}")
    }
  }

  for word in wrong.replace("C", strong).words() {
    lines = described_in(dictionary, word)
    expect not lines.any(line => line.ends_with(": past") or line.ends_with(": present"))
  }
}
