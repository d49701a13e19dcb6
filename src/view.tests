import ./lookup
import ./screens {
  backspace, down, end, enter, escape, frame_after, frame_with, home, label, left, lines_after,
  lines_in, page_down, page_up, render, selection_after, selection_in, tab, up, without_padding,
}
import ./tables

const to_last_root = page_down.repeat(3)  // End would go to the input.

test "the first screen lists the roots" {
  expect selection_after("") == "ʾ-k-l eating"
  expect selection_after(down) == "b-y-t dwelling"
}

test "mktb gives the screen that README.md shows" {
  expect frame_after("mktb").text() == """
    ╭ Arabic Root Finder ──────────────────────────────────────────────────────────╮
    │ mktb                                                                         │
    │ Keys: A=ā  I=ī  U=ū  H=ḥ  S=ṣ  D=ḍ  T=ṭ  Z=ẓ  '=ʾ  3=ʿ                       │
    ╰──────────────────────────────────────────────────────────────────────────────╯
    ╭ 14 readings ─────────────────────────────────────────────────────────────────╮
    │ Word     Root  Pattern Meaning                                               │
    │ maktab   k-t-b mafʿal  office, desk                                        ┃ │
    │ maktab-a k-t-b mafʿala library, bookshop                                   ┃ │
    │ maktab-u k-t-b mafʿal  office, desk · nominative                           ┃ │
    │ maktab-a k-t-b mafʿal  office, desk · accusative                           ┃ │
    │ maktab-i k-t-b mafʿal  office, desk · genitive                             ┃ │
    │ maktib   k-t-b mafʿil  possible form, not in the dictionary                ┃ │
    │ muktib   k-t-b mufʿil  possible form, not in the dictionary                ┃ │
    │ maktib-u k-t-b mafʿil  possible form, not in the dictionary · nominative   ┃ │
    │ maktib-a k-t-b mafʿil  possible form, not in the dictionary · accusative     │
    │ maktib-i k-t-b mafʿil  possible form, not in the dictionary · genitive       │
    │ muktib-u k-t-b mufʿil  possible form, not in the dictionary · nominative     │
    ╰──────────────────────────────────────────────────────────────────────────────╯
    ╭ Parts ───────────────────────────────────────────────────────────────────────╮
    │ word       maktab  office, desk                                              │
    │ root       k-t-b   writing                                                   │
    │ pattern    mafʿal  where it is done                                          │
    ╰──────────────────────────────────────────────────────────────────────────────╯
    ↑↓ select   Enter root's family   Tab same pattern   Esc clear   Ctrl-Q quit
    """
}

test "Enter opens a root's family, and explains the selected word" {
  lines = lines_after(down + enter + down)
  expect lines[0].contains("Family of b-y-t: dwelling")
  expect lines[2..5] == ["bayt b-y-t faʿl house", "buyūt b-y-t fuʿūl houses", ""]
  expect lines.has("word buyūt houses") and lines.has("root b-y-t dwelling")
  expect lines.has("pattern fuʿūl broken plural, or verbal noun")
}

test "Tab crosses to the same pattern, and Enter on to another family" {
  to_pattern = down + enter + down + tab
  expect lines_after(to_pattern)[0].contains("Pattern fuʿūl")
  expect selection_after(to_pattern) == "buyūt b-y-t fuʿūl houses"

  expect lines_after(to_pattern + down + enter)[0].contains("Family of kh-r-j")
  expect selection_after(to_pattern + down + enter) == "khurūj kh-r-j fuʿūl departure"
}

test "Esc goes back one page at a time, to where she was" {
  away = down + enter + down + tab + down + down
  expect selection_after(away + escape) == "buyūt b-y-t fuʿūl houses"
  expect selection_after(away + escape + escape) == "b-y-t dwelling"
}

test "an irregular form is in its family, and on its pattern's page" {
  last_word = to_last_root + enter + end
  expect selection_after(last_word) == "mīlād w-l-d mifʿāl, irregular time of birth"
  expect lines_after(last_word).has("irregular mīlād listed by your teacher")
  expect lines_after(last_word + tab)[2..5]
    == ["miftāḥ f-t-ḥ mifʿāl key", "mīlād w-l-d mifʿāl, irregular time of birth", ""]
}

test "a form with no pattern has no page to cross to" {
  women = to_last_root + up.repeat(3) + enter
  expect selection_after(women) == "nisāʾ n-s-w irregular women"
  expect lines_after(women + tab) == lines_after(women)
}

test "a vowel that's added in the middle narrows the list, and deleting it widens it again" {
  expect lines_after("ktb").has("katab-a k-t-b faʿala to write")
  with_vowel = "ktb" + left + left + "u"
  expect not lines_after(with_vowel).has("katab-a k-t-b faʿala to write")
  expect lines_after(with_vowel).has("kutib-a k-t-b fuʿila to be written")
  expect lines_after(with_vowel + backspace) == lines_after("ktb")
}

test "Enter and Tab open the dictionary at the selected reading" {
  expect lines_after("ktb" + down + enter)[0].contains("Family of k-t-b")
  expect lines_after("ktb" + down + tab)[0].contains("Pattern faʿala")
  expect selection_after("ktb" + down + each(enter, tab)) == "katab-a k-t-b faʿala to write"
}

test "Esc returns to the readings, and then clears the word" {
  expect lines_after("ktb" + down + enter + escape) == lines_after("ktb" + down)
  expect lines_after("ktb" + down + escape) == lines_after("")
}

test "Page Down and Page Up move through the readings, and stop at the ends" {
  expect frame_after("drs").text().contains(" 27 readings ")
  expect selection_after("drs" + page_down).starts_with("daris-a ")
  to_last = "drs" + page_down.repeat(10)
  expect selection_after(to_last).starts_with("durus-i d-r-s fuʿul ")
  expect selection_after(to_last) == selection_after("drs" + down.repeat(26))
  expect selection_after(to_last + page_up.repeat(9)) == "dars d-r-s faʿl lesson"
}

test "the family of a root with no words says so, and has no pattern to cross to" {
  dictionary = tables.read("{tables.sample}[roots]\nr-q-ṣ | dancing")
  found = lines_in(frame_with(dictionary, "raqaṣa"))
  expect found.any(line => line.contains(" 2 readings "))
  expect found.count(line => line.starts_with("raqaṣ-a ") and line.contains(label)) == 2

  family = lines_in(frame_with(dictionary, "raqaṣa" + enter))
  expect family[0].contains("Family of r-q-ṣ: dancing")
  expect family[1] == "raqaṣ-a: {label}" and family[3] == "The dictionary has no words here yet."
  expect family.last() == "↑↓ select Esc back Ctrl-Q quit"
  expect lines_in(frame_with(dictionary, "raqaṣa" + enter + tab)) == family
}

test "a word with no reading says so, and opens nothing" {
  expect lines_after("xyz").any(line => line.contains("No readings"))
  expect lines_after("xyz" + each(enter, tab)) == lines_after("xyz")
}

test "the keys that work are listed" {
  expect lines_after("ktb").last()
    == "↑↓ select Enter root's family Tab same pattern Esc clear Ctrl-Q quit"
  expect lines_after("ktb" + enter).last() == "↑↓ select Tab same pattern Esc back Ctrl-Q quit"
}

test "the teacher's keys are listed, and what they spell is shown" {
  lines = lines_after("al-miftAH")
  expect lines[1] == "al-miftAH = almiftāḥ"
  expect lines[2] == "Keys: A=ā I=ī U=ū H=ḥ S=ṣ D=ḍ T=ṭ Z=ẓ '=ʾ 3=ʿ"
  expect selection_after("al-miftAH") == "al-miftāḥ f-t-ḥ mifʿāl key · the"
}

test "a word with no reading gets a hint" {
  expect lines_after("kitob").has("No word in the tables has the letter o.")
  expect lines_after("kitaab").any(line => line.contains("Check the long vowels"))
}

type Step =
  | k
  | t
  | b
  | m
  | a
  | long_a
  | capital_word
  | hyphen
  | macron
  | up
  | down
  | left
  | home
  | backspace
  | enter
  | tab
  | escape
  | word

table keys_of(step: Step) -> Str {
  :capital_word => "Drs"
  :hyphen       => "-"
  :long_a       => "A"
  :macron       => "\u{304}"
  :home         => home
  :up           => up
  :down         => down
  :left         => left
  :backspace    => backspace
  :enter        => enter
  :tab          => tab
  :escape       => escape
  :word         => "ktb"
  else          => step.name
}

test "whatever is pressed, on any screen, the readings are those of the typed word" (
  steps: List<Step>,
  columns: u8,
  rows: u8,
  is_empty: Bool,
) {
  dictionary = tables.read(if is_empty { "" } else { tables.sample })
  var app = App.new(dictionary), session = ui.Session.new((columns % 100, rows % 30))
  for step in steps {
    before = app.readings
    session.send_keys(keys_of(step), uses_alt: false)
    _ = render(edit session, dictionary, edit app)

    expect app.readings.value == lookup.of(dictionary, app.typed.char_list()).readings
    expect step is not :a or app.readings.all(reading => before.has(reading))
    expect app.readings.is_empty() or app.selected < app.readings.size
    expect app.pages.all(page => page.words.all(word => dictionary.is_listed(word.stem)))
  }
}

test "a vowel that's put in front of a stray mark doesn't bring up readings" {
  with_stray_mark = "\u{304}b" + home + "kit"
  expect lines_after(with_stray_mark)[1] == "kit\u{304}b"
  lines = lines_after(with_stray_mark + "a")
  expect lines.any(line => line.contains("No readings"))
  expect lines.has("The mark ◌\u{304} isn't part of a letter in the tables.")
}

test "a letter and its mark may be typed or pasted as two characters" {
  word = "mifta\u{304}h\u{323}"
  expect lines_after(each(word, "\x1b[200~{word}\x1b[201~")) == lines_after("miftāḥ")
}

test "a word that's pasted from a book or a web page is found" {
  // These have a typeset hyphen, a soft hyphen and a left-to-right mark.
  word = each("al\u{2010}kitāb", "al-ki\u{ad}tāb", "al-kitāb\u{200e}")
  expect selection_after("\x1b[200~{word}\x1b[201~") == "al-kitāb k-t-b fiʿāl book · the"
}

test "a capital counts as a small letter, when that's a key or has a mark" {
  // Unicode has one character for a small h with a line below, but none for the capital.
  dictionary = tables.read("{tables.sample}\n[keys]\nx | kh\n[roots]\nẖ-b-r | news")
  (typed, row) = each(("Xaraja", "kharaj-a kh-r-j"), ("H\u{331}abar", "ẖabar ẖ-b-r"))
  expect selection_in(frame_with(dictionary, typed)).starts_with(row)
}

test "a key and a meaning may have punctuation" {
  meaning = "script (rare); see #2, and/or #3"
  dictionary = tables.read("{tables.sample}[keys]\n; | ʿ\n[words]\nk-t-b | faʿl | {meaning}")
  expect frame_with(dictionary, ";ilm").runs()[3..] == frame_after("ʿilm").runs()[3..]
  expect frame_with(dictionary, ";ilm").text().contains(" 4 readings ")
  expect selection_in(frame_with(dictionary, "katb")) == "katb k-t-b faʿl {meaning}"
}

test "a reading without its printed capital has its colors, label, parts and pages" {
  keys = each("", down.repeat(13))
  expect frame_after("Dars" + keys).runs()[2..] == frame_after("dars" + keys).runs()[2..]
  page = keys + each(enter, tab)
  expect frame_after("Dars" + page).runs() == frame_after("dars" + page).runs()
}

test "Enter opens the family of a word with a printed capital, with the word selected" {
  expect selection_after("Dars" + each("", enter)) == "dars d-r-s faʿl lesson"
  expect lines_after("Dars" + enter)[0].contains("Family of d-r-s")
  expect selection_after(each("ʿIlm", "3Ilm")) == "ʿilm ʿ-l-m fiʿl knowledge, science"
}

test "the input keeps its capitals, and both spellings are given if the second adds a reading" {
  expect lines_after("Dars")[1] == "Dars = ḍars or dars"
  expect lines_after("ʿIlm")[1] == "ʿIlm = ʿīlm or ʿilm"
  expect lines_after("3Ilm")[1] == "3Ilm = ʿīlm or ʿilm"
  expect lines_after("ʿAmal")[1] == "ʿAmal = ʿāmal or ʿamal"
}

test "only the spelling as typed is given if the second lookup adds no reading" {
  expect lines_after("Darb")[1] == "Darb = ḍarb"
  expect lines_after("Al-TAlib")[1] == "Al-TAlib = ālṭālib"
  expect lines_after("Kitāb")[1] == "Kitāb = kitāb"
  expect lines_after("Darsx")[1] == "Darsx = ḍarsx"
  expect lines_after("Dars" + escape) == lines_after("")
}

test "both spellings are given when the capital is one of the tables' letters" {
  dictionary = tables.read("{tables.sample}\n[roots]\nM-k-k | Mecca")
  top = lines_in(frame_with(dictionary, "Maktab"))[1]
  expect top == "Maktab = Maktab or maktab"
}

test "typing goes on at the cursor when the second spelling comes and goes" {
  expect lines_after("Drs" + left + left + "a" + end + "u")[1] == "Darsu = ḍarsu or darsu"
}
