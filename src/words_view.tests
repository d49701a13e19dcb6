import unicode
import ./app { App }
import ./changed_sounds
import ./random_tables
import ./rows
import ./screens {
  down, enter, frame_after, frame_with, label, lines_after, lines_in, render, selection_after,
  selection_in, tab, without_padding,
}
import ./tables

test "a typed word is split into its parts, and each is explained" {
  lines = lines_after("wakitābuhu")
  expect lines.any(line => line.contains("1 reading "))
  expect selection_after("wakitābuhu") == "wa-kitāb-u-hu k-t-b fiʿāl book · and · nominative · his"
  expect lines[16..22] == [
    "word kitāb book",
    "prefix wa and",
    "root k-t-b writing",
    "pattern fiʿāl basic noun",
    "suffix u nominative",
    "suffix hu his",
  ]
}

test "the meanings of the parts line up" {
  lines = frame_after("wakitAbuhu").text().lines()
  expect lines[16].starts_with("│ word       kitāb  book")
  expect lines[17].starts_with("│ prefix     wa     and")
}

test "each kind of part has its own color" {
  runs = frame_after(enter).runs()[3].filter(run => run.style.color != :usual)
  expect runs.map(run => (run.text, run.style.color))
    == [("ya", :cyan), ("ʾk", :yellow), ("u", :green), ("l", :yellow), ("u", :magenta)]
}

test "a verb is listed with the affixes that it can't do without" {
  lines = lines_after(enter + down)
  expect lines[2..4] == ["ʾakal-a ʾ-k-l faʿala to eat", "ya-ʾkul-u ʾ-k-l yafʿulu to eat"]
  expect lines.has("prefix ya he") and lines.has("suffix u indicative")
}

test "a possible form is labeled in the list, in its parts and on the pages that it opens" {
  expect selection_after("miktāb") == "miktāb k-t-b mifʿāl {label}"
  expect lines_after("miktāb").has("word miktāb {label}")

  page = lines_after("miktāb" + each(enter, tab))
  expect page.filter(line => line.contains("miktāb")) == ["miktāb: {label}"]
}

test "on made-up tables, a typed word has a row with its own root, pattern and meaning" (
  seed: u32,
  choice: u16,
  is_narrow: Bool,
) {
  made = random_tables.make(seed)
  word = made.words[choice % made.words.size]
  dictionary = tables.read(made.text)
  var app = App.new(dictionary), session = ui.Session.new((if is_narrow { 50 } else { 120 }, 200))
  session.send_keys(word.letters, uses_alt: false)
  frame = render(edit session, dictionary, edit app)

  // The affixes' meanings are in parentheses, and the rest is about the stem.
  about =
    word.about.split(')').map(piece => piece.cut('(').0).join("").replace(" - ", " irregular ")
  (list, _) = frame.text().cut_text("Parts")
  expect without_padding(list)
    .replace("-", "")
    .contains(" {word.letters} {about.replace("-", "")} ")
}

test "a pattern's letter keeps a mark that Unicode can't join to it" {
  dictionary = tables.read("{tables.sample}\n[patterns]\nstressed | 1i2ā\u{301}3 | noun | noun")
  row = selection_in(frame_with(dictionary, "ktā\u{301}b"))
  expect row == "kitā\u{301}b k-t-b stressed {label}"
}

test "wherever a mark follows a letter in the tables, the word is found and drawn with it" {
  // These are a prefix, a radical, a shape, a suffix and an irregular form.
  var pieces: List<Text> = ["wa", "sh", "m1ā2i", "un", "qāl"]
  piece = each(0..pieces.size)
  letters = pieces[piece].char_list().map(letter => "{letter}")
  at = each(0..=letters.size)
  pieces[piece] = (letters[..at] + [each("\u{301}", "\u{324}", "\u{331}")] + letters[at..]).join("")
  [prefix, radical, shape, suffix, form] = pieces else panic("there are five")
  text = """
    [prefixes]
    {prefix} | before | and
    [suffixes]
    {suffix} | after | a
    [kinds]
    noun | before STEM after
    [roots]
    {radical}-b | a root
    [patterns]
    p | {shape} | noun | a pattern
    [irregular]
    {form} | {radical}-b | - | noun | odd
    """

  // A mark with no letter of its own can't be drawn, or typed as the tables have it.
  if at == 0 or letters[at - 1] is "1" | "2" {
    expect tables.read(text) fails rows.Mistake { .. }
    return
  }

  for stem in [shape.replace("1", radical).replace("2", "b"), form] {
    row = ui.highlighted_text(frame_with(tables.read(text), prefix + stem + suffix))
    expect row.trim().starts_with(unicode.nfc("{prefix}-{stem}-{suffix} "))
  }
}

test "the family of a root that's weak in two places has its real verbs" {
  expect lines_after("rawA" + enter)[2..5]
    == ["raw-ā r-w-y faʿala, weak to tell", "ya-rw-ī r-w-y yafʿilu, weak to tell", ""]
}

const changed = tables.read(changed_sounds.text)

fn changed_lines(keys: Str) -> List<Text> { lines_in(frame_with(changed, keys, (100, 24))) }

// Returns the rows of the list of readings, or of a page.
fn changed_rows(keys: Str) -> List<Text> {
  lines = changed_lines(keys)
  titles = lines.find("Word Root Pattern Meaning") else return []
  lines[titles + 1..].split_where(line => line.is_empty())[0]
}

fn changed_selection(keys: Str) -> Text { selection_in(frame_with(changed, keys, (100, 24))) }

test "a weak root has its rows' stems, with their kinds, and not the regular one" {
  expect changed_rows("qāla") == ["qāl-a q-w-l faʿala, weak to say"]
  expect changed_rows("qultu") == ["qul-tu q-w-l faʿala, weak to say · I"]
  expect changed_rows("marartu") == ["marar-tu m-r-r faʿala, weak to pass · I"]
  expect changed_rows(each("qawala", "qawaltu", "qāltu", "marara")).is_empty()
}

test "a weak stem that isn't in the dictionary is labeled, and the earliest roots win" {
  expect changed_rows("zurtu") == ["zur-tu z-w-r faʿala, weak {label} · I"]
  expect changed_rows("ʿawira") == ["ʿawir-a ʿ-w-r faʿala, weak {label}"]
  expect changed_rows("ʿāra").is_empty()
  expect changed_lines("zurtu" + each(enter, tab)).has("zār-a: {label}")
}

test "a weak shape's digits have the root's color" {
  runs = frame_with(changed, "qāla").runs()[5].filter(run => run.style.color != :usual)
  expect runs.map(run => (run.text, run.style.color))
    == [("q", :yellow), ("ā", :green), ("l", :yellow), ("a", :magenta)]
}

test "pages list a weak word once, by its first row, and open there from any of its stems" {
  say = "qāl-a q-w-l faʿala, weak to say"
  pass = "marr-a m-r-r faʿala, weak to pass"
  word = each("qultu", "qāla")
  expect changed_rows(word + enter) == [say, "qawl q-w-l faʿl a saying"]
  expect changed_rows(word + tab) == [say, "katab-a k-t-b faʿala to write", pass]
  expect changed_selection(word + each(enter, tab)) == say
  expect changed_selection("marartu" + tab) == pass
}

test "the parts of a weak word include its regular stem" {
  expect changed_lines("qultu")[17..22] == [
    "word qāl-a to say",
    "root q-w-l saying",
    "pattern faʿala, weak past verb",
    "regular qawal the stem before its sounds change",
    "suffix tu I",
  ]
  expect changed_lines("qāla").any(line => line.starts_with("regular qawal "))
  expect not changed_lines("kataba").any(line => line.starts_with("regular"))
}

test "a changed affix keeps its color and meaning, and its parts give its listed spelling" {
  expect changed_rows("ad-darsu") == ["ad-dars-u d-r-s faʿl lesson · the · nominative"]
  expect changed_lines("ad-darsu").has("prefix ad the (listed as al)")
  expect changed_lines("al-darsu").has("prefix al the")
  expect changed_lines("drshi").has("suffix hi his (listed as hu)")

  (keys, text, color) = each(("ad-darsu", "ad", tui.Color.cyan), ("drshi", "hi", tui.Color.magenta))
  expect frame_with(changed, keys)
    .runs()[5]
    .any(run => run.text == text and run.style.color == color)
}
