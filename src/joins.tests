import ./changed_sounds
import ./descriptions
import ./readings
import ./tables

// Describes the readings once `rows` are added to the shared tables.
fn described(typed: Str, rows: Str = "") -> List<Text> {
  dictionary = tables.read("{changed_sounds.text}\n{rows}")
  descriptions.of(dictionary, readings.of(dictionary, typed), with_affixes: true)
}

fn words(typed: Str, rows: Str) -> List<Text> {
  described(typed, rows).map(line => Text(line.cut(':').0))
}

test "each row for a sound gives a spelling, and an affix is unchanged if no sound fits" {
  expect described("addarsu") == ["ad-dars-u: lesson · the · nominative"]
  expect described("aldarsu") == ["al-dars-u: lesson · the · nominative"]
  expect described("alqawlu") == ["al-qawl-u: a saying · the · nominative"]
  expect described("adqawlu").is_empty()
}

test "the longest sound that fits decides" {
  expect described("adhdhahabu") == ["adh-dhahab-u: gold · the · nominative"]
  expect described(each("addhahabu", "aldhahabu")).is_empty()
}

test "a suffix meets the vowels that weren't typed" {
  expect words("drsh", "") == ["dars-hu", "dars-u-hu", "dars-i-hi"]
  expect described("drshi") == ["dars-i-hi: lesson · genitive · his"]
  expect described(each("darsuhi", "darsihu")).is_empty()
}

test "an affix meets a weak stem, and not the regular one" {
  rows = "[joins]\ntu | first | ti | after ul\ntu | first | ta | after al"
  expect words("qlt", rows) == ["qul-ti"]
}

test "an affix meets the ones between it and the stem as they've been changed" {
  rows = """
    [prefixes]
    wa | and | and
    [kinds]
    noun | and article STEM case owner
    [joins]
    wa | and | w | before add
    wa | and | wā | before al
    i | case | ī | after rs
    hu | owner | h | after sī
    """
  expect words("wddrsīh", rows) == ["w-ad-dars-ī-h"]
  expect words("wāldrsīh", rows) == ["wā-al-dars-ī-h"]
  expect words(each("waaddarsīh", "wāddrsīh", "wldrsīh", "wddrsīhi"), rows).is_empty()
}

test "an affix never meets one on the other side of the stem" {
  rows = "[joins]\nal | article | a | before qawlu\nu | case | ū | after lqawl"
  expect words("alqawlu", rows) == ["al-qawl-u"]
}

test "a row covers every meaning of its affix, in its own group alone" {
  rows = """
    [suffixes]
    hu | owner | its
    hu | object | his
    [kinds]
    past | STEM case object
    """
  expect described("darsihi", rows)
    == ["dars-i-hi: lesson · genitive · his", "dars-i-hi: lesson · genitive · its"]
  expect words("katabih", rows) == ["katab-i-hu"]
}

test "a spelling that two groups or layouts give is one reading" {
  rows = """
    [suffixes]
    hu | object | his
    [kinds]
    noun | STEM case? owner? object?
    [joins]
    hu | object | hi | after i
    """
  expect words("darsih", rows) == ["dars-i-hi"]
}

test "before and after tell a prefix from a suffix with the same letters and group" {
  rows = """
    [prefixes]
    hu | owner | his
    [kinds]
    noun | owner STEM owner
    [joins]
    hu | owner | hū | before d
    """
  expect words("hūdarsh", rows) == ["hū-dars-hu"]
}

test "sounds are plain letters, but a letter with a mark is another letter" {
  rows = "[roots]\nq-b-sh | x\nd\u{324}-r-b | y\n[joins]\nhu | owner | ha | after h"
  expect words("qabshh", rows)[0] == "qabsh-ha"
  expect words("add\u{324}arb", rows).is_empty()
  expect words("ald\u{324}arb", rows)[0] == "al-d\u{324}arb"
}

test "a word is listed by the first row that applies to each affix" {
  dictionary = tables.read("""
    {changed_sounds.text}
    [prefixes]
    wa | and | and
    [kinds]
    name | and article STEM case owner
    [irregular]
    dāli | d-r-s | - | name | a
    dhū | d-r-s | - | name | b
    bū | d-r-s | - | name | c
    [joins]
    wa | and | w | before ad
    u | case | i | after i
    """)
  expect dictionary.words.keys()
      .last_items(3)
      .map(stem => descriptions.cell_text(dictionary, dictionary.headword(stem), :word))
    == ["w-ad-dāli-i-hi", "w-adh-dhū-u-hu", "wa-al-bū-u-hu"]
}
