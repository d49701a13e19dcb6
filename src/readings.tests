import ./tables

// Describes each reading by its letters, with hyphens at its affixes, and its meaning.
fn described(typed: Str) -> List<Text> {
  dictionary = tables.read(tables.sample)
  of(dictionary, typed).map(reading => {
    word = parts.of(dictionary, reading).map(part => match part.role {
      :prefix => "{part.text}-"
      :suffix => "-{part.text}"
      else => part.text
    })

    "{word.join("")}: {dictionary.gloss(reading.stem)}"
  })
}

test "a word with all of its vowels" {
  expect described("wabikitābihi") == ["wa-bi-kitāb-i-hi: book"]
  expect described("sayaktubūna") == ["sa-ya-ktub-ūna: to write"]
  expect described("mutarjimūna") == ["mutarjim-ūna: translator"]
}

test "each added vowel narrows the readings" {
  expect described("ktb")[..3] == ["kutub: books", "katab-a: to write", "kutib-a: to be written"]
  expect not described("kutb").has("katab-a: to write")
  expect described("kutib") == ["kutib-a: to be written"]
}

test "dictionary words come before possible forms" {
  expect described("ʿlīm")[0] == "ʿalīm: possible form, not in the dictionary"
  is_unlisted = described("drs").map(line => line.ends_with("not in the dictionary"))
  expect is_unlisted.is_sorted() and is_unlisted.has(true) and is_unlisted.has(false)
}

test "two letters may be one consonant or two" {
  expect described("shrb").has("sharib-a: to drink")
  expect described("shl").has("sahl: easy; a plain")
}

test "an irregular form takes the affixes of its own kind" {
  expect described("waqālat") == ["wa-qāl-at: to say"]
  expect described("qultum") == ["qul-tum: to say"]
  expect described("qāltum").is_empty()
}

test "affixes that no layout puts together give no reading" {
  expect described(each("alkitābuhu", "alkatabtum", "naktubūna", "alwakitāb")).is_empty()
}

test "nothing is made of unknown roots, or of vowels alone" {
  expect described(each("raqaṣa", "", "a", "aiu")).is_empty()
}
