import ./characters
import ./tables

// Returns the second spelling of a word, or none if it isn't looked up again.
fn second_on(keyboard: Keyboard, typed: Str) -> Text? {
  pressed = typed.char_list()
  if not may_look_up_again(keyboard, pressed) { return none }
  keyboard.letters_for(made_small(keyboard, pressed))
}

// The same, once `rows` are added to the sample.
fn second(typed: Str, rows: Str = "") -> Text? {
  second_on(tables.read(tables.sample + rows).keyboard, typed)
}

const sample = tables.read(tables.sample).keyboard

fn is_printed_after(before: Str) -> Bool {
  pressed = "{before}D".char_list()
  expect may_look_up_again(sample, pressed)
  made_small(sample, pressed).last() == 'd'
}

test "every printed capital becomes small, and other capitals mean what they did" {
  expect second(each("Al-kitAb", "Al-Kitāb", "Al KitAb")) == "alkitāb"
  expect second("Al-TAlib") == "altālib"
  expect second("darS") == "darṣ"
  expect second("DD") == "dḍ"
  expect second("") == ""
}

test "a capital is printed after every kind of hyphen and space" {
  for key in ["Dash_Punctuation", "White_Space"].flat_map(characters.with_property) {
    expect is_printed_after("b{key}")
  }
}

test "a capital isn't printed after an invisible character, or a dash that's a key" {
  expect not is_printed_after(each("b\u{ad}", "b\u{200b}"))
  expect second("b–D", "[keys]\n– | ʿ") == "bʿḍ"
}

test "signs that have no capital may stand in front of a printed one" {
  expect is_printed_after(each("", "al-") + each("ʿ", "3", "'", "ʾʿ", "ᶜ", "ˁ", "\u{200e}"))
  expect not is_printed_after(each("b3", "3b", "ḥ", "ẖ", "ß", "Ḥ"))
}

test "a printed capital is read as its small letter would be, even if that's a key" {
  expect second("Xabar", "[keys]\nx | kh\nX | gh") == "khabar"
  expect second("Maktab", "[roots]\nM-k-k | Mecca") == "maktab"
}

test "a word isn't read again if a short vowel keeps a capital from being printed" {
  expect second(each("Al-iSlAH", "Al-3uDr", "Al-u3Dr", "aD-Dars")) is none
  expect second("Al-iKrAm") == "alikrām"
  expect second("Al-biSr") == "albiṣr"
}

test "a word isn't read again if a key for a short vowel would become another letter" {
  expect second("Ebn", "[keys]\nE | i") is none
  expect second("Ebn", "[keys]\nE | i\ne | a") == "abn"
  expect second("DErs", "[keys]\nE | i") == "dirs"
}

const with_both = "[roots]\nẖ-l-d | lasting\nH\u{331}-l-d | a name"

test "a printed capital takes its mark with it, as its small letter would" {
  keyboard = tables.read(with_both).keyboard
  (typed, word) =
    each(("H\u{331}uld", "ẖuld"), ("al-ʿH\u{331}d", "alʿẖd"), ("lH\u{331}d", "lH\u{331}d"))
  expect second_on(keyboard, typed) == word
  expect second_on(keyboard, each("Hu\u{331}ld", "aH\u{331}ld")) is none
}

test "a stray mark that the input kept apart from a printed capital stays apart" {
  expect second("D\u{323}rb") == "d\u{323}rb"
}
