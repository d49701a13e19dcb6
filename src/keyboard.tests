import ./characters
import ./readings
import ./tables

const sample = tables.read(tables.sample).keyboard

test "the teacher's keys type the letters with marks, which can be typed directly too" {
  expect sample.letters(each("miftAH", "miftāḥ")) == "miftāḥ"
  expect sample.letters(each("3ilm", "`ilm", "‘ilm", "ʻilm")) == "ʿilm"
}

test "hyphens and spaces are dropped" { expect sample.letters(" wa al-kitAb ") == "waalkitāb" }

test "a capital that means nothing else is a small letter" {
  expect sample.letters("Kitāb") == "kitāb"
  expect Keyboard { alphabet: Set.of(['K']) }.letters("KT") == "Kt"
}

expect sample.unknown_letter("kitob") == 'o'
expect sample.unknown_letter("kitāb") is none

test "pressing a short vowel anywhere never brings up a reading" {
  dictionary = tables.read(tables.sample)
  typed = each("ktb", "katb", "ktAb", "kitab", "shl", "shrb", "wl-ktb", "3lm", "qlt", "Ktbh", "")
  before = readings.of(dictionary, sample.letters(typed))
  for at in 0..=typed.size {
    for vowel in ["a", "i", "u"] {
      after = readings.of(dictionary, sample.letters("{typed[..at]}{vowel}{typed[at..]}"))
      expect after == before.filter(reading => after.has(reading))
    }
  }
}

test "no hyphen, space or invisible character is part of a typed word" {
  for key in characters.non_letters() {
    expect sample.letters("{key}al{key}kitAb{key}") == "alkitāb"
  }
}
