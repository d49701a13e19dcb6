// What stays in sight when the window is narrow or short.
import random
import unicode
import extra/term_ui as ui
import ./app { Action, App }
import ./descriptions
import ./dictionary { Dictionary, PatternId, RootId }
import ./lookup
import ./parts
import ./screens {
  down, enter, frame_after, frame_with, label, lines_in, render, sample, selection_in, tab, up,
  without_padding,
}
import ./spelling
import ./tables

test "on a narrow screen, a reading's label goes under its word" {
  lines = lines_in(frame_after("wastktbthm", size: (60, 12)))
  expect lines[5..10] == [
    "wa-istaktab-at-hum k-t-b istafʿala",
    "{label} · and · she · t…",
    "wa-istaktab-tu-hum k-t-b istafʿala",
    "{label} · and · I · them",
    "",
  ]
}

test "on a narrow screen, a dictionary word's meaning goes under its word" {
  frame = frame_after("wabimaktabatihi", size: (50, 12))
  expect selection_in(frame).contains("mafʿala library, bookshop")
}

test "every possible form in sight has its whole label, on any screen from 45 by 12" {
  size = (each(45..=80), each(12, 13, 24))
  text = frame_after("wastktbthm" + down.repeat(each(0, 2, 3)), size).text()
  (list, _) = text.cut_text("Parts")
  expect list.count("wa-istaktab") > 0
  expect list.count("wa-istaktab") == list.count(label)
}

test "the selected possible form has its whole label, on any screen from 30 by 12" {
  set_time_limit(120s)

  // The last of these has had a wider word in the table before it.
  keys = each("wastktbthm", "wastktbthm" + down + down, "miktAb", "wastktbthm" + "\x15miktAb")
  size = (each(30..=80), each(12, 13, 15, 24))
  selection = selection_in(frame_after(keys, size))
  expect selection.contains(label)
}

test "on a small screen, a page that's opened from a possible form has its whole label" {
  frame = frame_after("wastktbthm" + each(enter, tab), size: (each(30, 45, 60), each(12, 13, 24)))
  expect without_padding(frame.text()).contains("istaktab-a: {label}")
}

test "on a short screen, the readings stay in sight" {
  frame = frame_after("wsyktbh", size: (80, 14))
  expect ui.highlighted_text(frame).contains("wa-sa-ya-ktub-u-hu")
}

test "on a narrow screen, a family still has its meanings" {
  frame = frame_after("istakhraja" + enter, size: (30, 12))
  expect selection_in(frame).contains("to extract")
}

test "every word of the sample is whole on its pages, with its meaning, from 30 by 12" {
  set_time_limit(120s)

  action = each(Action.open_family, Action.open_pattern)
  columns = each(30, 36, 44, 45, 52, 60, 80)
  for stem, meaning in sample.words {
    word = sample.headword(stem)
    letters = parts.spelled(sample, word).utf8_lossy()
    var app = App.new(sample), session = ui.Session.new((columns, 12))
    app.look_up(sample, letters)
    app.selected = app.readings.find(word) else panic("{letters} has no reading")
    app.act(sample, action)
    frame = render(edit session, sample, edit app)
    selection = selection_in(frame)
    expect selection.replace("-", "").starts_with("{letters} ") and selection.ends_with(meaning)
  }
}

test "a narrow screen still gives both spellings of a word with a printed capital" {
  expect lines_in(frame_after("Dars", (30, 12)))[1] == "Dars = ḍars or dars"
}

test "a small window shows the selected reading, with its whole label" {
  size = each((60, 8), (80, 8), (30, 10))
  expect selection_in(frame_after("miktAb", size)) == "miktāb k-t-b mifʿāl {label}"
  expect selection_in(frame_after("Dars", size)) == "dars d-r-s faʿl lesson"
}

test "16 letters on keys don't hide the selected reading, and are all listed where there's room" {
  dictionary = tables.read("{tables.sample}[keys]\nV | ṯ\nJ | ǧ\nX | ḫ\nC | š\nE | ḏ\nG | ġ")
  expect selection_in(frame_with(dictionary, "miktAb", each((30, 12), (80, 24))))
    == "miktāb k-t-b mifʿāl {label}"
  expect without_padding(frame_with(dictionary, "miktAb").text())
    .contains("Keys: A=ā I=ī U=ū H=ḥ S=ṣ D=ḍ T=ṭ Z=ẓ '=ʾ 3=ʿ V=ṯ J=ǧ X=ḫ C=š E=ḏ G=ġ ╰")
}

test "the keys give way only when the label needs a second line" {
  (columns, has_all_keys) = each((42, false), (43, true))
  frame = frame_after(each("istaktaba", "miktAb"), (columns, 10))
  expect selection_in(frame).ends_with(label)
  expect frame.text().contains("3=ʿ") == has_all_keys
}

// The sample, with this many more letters on keys.
fn with_more_keys(count: Size) -> Dictionary {
  keys = List.filled_by(count, at => {
    key = Char.of(u32(0x100 + 2 * at)) else panic("these are all characters")
    "{Char.of(u32(0x400 + at)) else panic("so are these")} | {key}"
  })

  tables.read("{tables.sample}[keys]\n{keys.join("\n")}")
}

// Any screen from 30 by 10 or from 60 by 8, and most often one that's barely large enough.
fn small_screen(edit rng: random.Rng) -> (Int, Int) {
  columns = 30 + rng.below(if rng.below(2) == 0 { 16 } else { 70 })
  (columns, (if columns < 60 { 10 } else { 8 }) + rng.below(1 + rng.below(20)))
}

// Any root of the sample on any pattern, with its vowels or without, and perhaps with affixes.
fn any_word(edit rng: random.Rng) -> Text {
  loop {
    root = RootId.at(sample.roots, rng.below(sample.roots.size))
    pattern = PatternId.at(sample.patterns, rng.below(sample.patterns.size))
    if sample.patterns[pattern].radical_count != sample.roots[root].radicals.size { continue }
    full = parts.spelled(sample, sample.headword(:regular(root, pattern)))
    stem = if rng.below(3) == 0 { full } else { spelling.skeleton(full) }
    (before, after) = [("", ""), ("w", "h"), ("wb", "hm"), ("wb", "āthm")][rng.below(4)]
    word = "{before}{stem.utf8_lossy()}{after}"
    if not lookup.of(sample, word.char_list()).readings.is_empty() { return word }
  }
}

test "whatever the keys, the word and the screen, the selected reading is in sight with its label" (
  seed: u32,
  key_count: u8,
) {
  dictionary = with_more_keys(key_count)
  var rng = random.new(seed), app = App.new(dictionary)
  var session = ui.Session.new(small_screen(edit rng))
  session.send_keys(any_word(edit rng), uses_alt: false)
  for _ in 0..8 {
    frame = render(edit session, dictionary, edit app)

    // The narrowest screen has 23 columns for a word that goes on past them.
    reading = app.readings[app.selected]
    word = descriptions.cell_text(dictionary, reading, :word)
    expect selection_in(frame).starts_with(unicode.first_graphemes(word, 23))
    expect selection_in(frame).contains(dictionary.gloss(reading.stem))

    match rng.below(4) {
      0 => session.resize(small_screen(edit rng))
      1 => session.send_keys(up, uses_alt: false)
      else => session.send_keys(down.repeat(1 + rng.below(6)), uses_alt: false)
    }
  }
}

test "the keys give up no row that the reading doesn't need for its meaning" (
  seed: u32,
  key_count: u8,
) {
  dictionary = with_more_keys(key_count % 40)
  var rng = random.new(seed)
  (word, size) = (any_word(edit rng), small_screen(edit rng))
  lines = frame_with(dictionary, word, size).text().lines()
  tall = frame_with(dictionary, word, (size.0, 40)).text().lines()
  if lines.find_where(line => line.starts_with("╰"))
      == tall.find_where(line => line.starts_with("╰")) {
    return
  }

  // The last three lines are the list's last row, its border and the shortcuts.
  gloss = dictionary.gloss(lookup.of(dictionary, word.char_list()).readings[0].stem)
  list = lines[lines.find_last_where(line => line.starts_with("╭")) else panic("no list")..]
  expect without_padding(list[1..list.size - 2].join("\n")).contains(gloss)
  expect list.size == 5 or not without_padding(list[1..list.size - 3].join("\n")).contains(gloss)
}
