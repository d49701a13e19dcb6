// Draws words in their colored parts: many in a list, or one with each part explained.
import unicode
import extra/term_ui as ui
import extra/tui { Run, Style }
import ./dictionary { Dictionary, Reading, Stem, unlisted_label }
import ./parts { Role }

// The root is underlined too, so that it stands out on a terminal with no colors.
table style_of(role: Role) -> Style {
  :prefix    => Style { color: :cyan }
  :root      => Style { color: :yellow, bold: true, underline: true }
  :pattern   => Style { color: :green }
  :irregular => Style { color: :red, bold: true }
  :suffix    => Style { color: :magenta }
}

table Column | title: Str {
  word       | "Word"
  root       | "Root"
  pattern    | "Pattern"
  meaning    | "Meaning"
}

// The label may be followed by an ellipsis, and then a gap and a scrollbar.
const room_for_label = unicode.display_width(unlisted_label) + 3

const indent = Run { text: "  " }

// A panel's borders, and one line between them.
const min_panel_rows = 3

const label_width = "irregular".size

// Hyphens set the affixes apart, as in "wa-kitāb-ī".
fn colored(dictionary: Dictionary, word: Reading) -> List<Run> {
  hyphen = Run { text: "-", style: ui.theme().muted }
  parts.of(dictionary, word).flat_map(part => {
    run = Run { text: part.text, style: style_of(part.role) }
    match part.role {
      :prefix => [run, hyphen]
      :root | :pattern | :irregular => [run]
      :suffix => [hyphen, run]
    }
  })
}

fn pattern_name(dictionary: Dictionary, stem: Stem) -> Text {
  pattern = dictionary.pattern_of(stem) else return "irregular"
  name = dictionary.patterns[pattern].name
  if stem is :irregular(_) { "{name}, irregular" } else { name }
}

fn gloss(dictionary: Dictionary, stem: Stem) -> Run {
  is_unlisted = not dictionary.words.has(stem)
  Run { text: dictionary.gloss(stem), style: Style { italic: is_unlisted, dim: is_unlisted } }
}

// An inflected word has its affixes' meanings too, since nothing else may tell two rows apart.
fn affix_notes(dictionary: Dictionary, word: Reading) -> List<Run> {
  if word == dictionary.headword(word.stem) { return [] }
  muted = ui.theme().muted
  (word.prefixes + word.suffixes).map(id => Run {
    text: " · {dictionary.affixes[id].meaning}",
    style: muted,
  })
}

fn cell(dictionary: Dictionary, word: Reading, column: Column) -> List<Run> {
  match column {
    :word => colored(dictionary, word)
    :root => [Run { text: dictionary.roots[dictionary.root_of(word.stem)].name() }]
    :pattern => [Run { text: pattern_name(dictionary, word.stem) }]
    :meaning => [gloss(dictionary, word.stem)] + affix_notes(dictionary, word)
  }
}

fn width_of(runs: [Run]) -> Int { runs.sum(run => unicode.display_width(run.text)) }

pub fn show_unlisted(dictionary: Dictionary, word: Reading) {
  ui.styled_text(colored(dictionary, word) + [Run { text: ": " }, gloss(dictionary, word.stem)])
}

// Lists dictionary words, and returns the position that's selected now.
pub fn list_page(dictionary: Dictionary, words: [Reading], selected: Size) -> Size {
  show_table(dictionary, words, [:fit, :fit, :fit], selected)
}

// Lists readings, and returns the position that's selected now. A table would cut the label of a
// possible form short on a narrow screen, so there the meaning goes under the word.
pub fn list_readings(dictionary: Dictionary, words: [Reading], selected: Size) -> Size {
  // These are measured here, since a `:fit` column would stay as wide as an earlier word made it.
  widths = [Column.word, :root, :pattern].map(column => column_width(dictionary, words, column))
  needed = widths.sum() + widths.size + room_for_label
  has_label = words.any(word => not dictionary.words.has(word.stem))
  var now_selected = selected
  ui.with_size((columns, rows) => {
    now_selected = if has_label and columns < needed {
      show_stacked(dictionary, words, selected, columns, rows)
    } else {
      show_table(dictionary, words, widths.map(width => ui.Length.fixed(width)), selected)
    }
  })

  now_selected
}

fn column_width(dictionary: Dictionary, words: [Reading], column: Column) -> Size {
  var width = column.title.size
  for word in words { width = max(width, width_of(cell(dictionary, word, column))) }
  width
}

// The meaning gets whatever room the other columns' `widths` leave.
fn show_table(
  dictionary: Dictionary,
  words: [Reading],
  widths: [ui.Length],
  selected: Size,
) -> Size {
  columns = Column.all.map(column => ui.TableColumn {
    title: column.title,
    width: widths.get(Int(column)) else :fill,
  })

  ui.table_list("words", columns, words.size, selected, takes_focus: false, (row, column) => {
    ui.styled_text(cell(dictionary, words[row], Column.all[column]), wraps: false)
  })
}

// Gives each word two lines, or more if even a whole line is too short for the label.
fn show_stacked(
  dictionary: Dictionary,
  words: [Reading],
  selected: Size,
  columns: Size,
  rows: Size,
) -> Size {
  wraps = columns < indent.text.size + room_for_label

  // An odd row at the bottom would show a word without its meaning.
  height = if wraps { rows } else { rows - rows % 2 }
  ui.list("stacked", words.size, selected, takes_focus: false, height: :fixed(height), row => {
    show_stacked_word(dictionary, words[row], wraps)
  })
}

fn show_stacked_word(dictionary: Dictionary, word: Reading, wraps: Bool) {
  origin =
    [Column.root, :pattern].flat_map(column => [Run { text: " " }] + cell(dictionary, word, column))
  ui.styled_text(cell(dictionary, word, :word) + origin, wraps: false)
  ui.styled_text([indent] + cell(dictionary, word, :meaning), wraps)
}

// A line of the panel that explains a word.
type Explanation { label: Text, subject: List<Run>, meaning: Run }

fn Explanation.new(role: Role, text: Str, meaning: Str) -> Explanation {
  subject: List<Run> = [Run { text, style: style_of(role) }]
  Explanation { label: role.name, subject, meaning: Run { text: meaning } }
}

// The meaning stands beside the headword, and the affixes' meanings are never merged into it.
fn explanations(dictionary: Dictionary, word: Reading) -> List<Explanation> {
  stem = word.stem
  subject = colored(dictionary, dictionary.headword(stem))
  var lines: List<Explanation> = [
    Explanation { label: "word", subject, meaning: gloss(dictionary, stem) },
  ]
  lines += word.prefixes.map(id => Explanation(:prefix, id.text, id.meaning))
  if stem is :irregular(id) {
    lines.push(Explanation(:irregular, id.text, "listed by your teacher"))
  }

  root = dictionary.root_of(stem)
  lines.push(Explanation(:root, dictionary.roots[root].name(), root.meaning))
  if dictionary.pattern_of(stem) is some(pattern) {
    lines.push(Explanation(:pattern, dictionary.patterns[pattern].name, pattern.description))
  }

  lines + word.suffixes.map(id => Explanation(:suffix, id.text, id.meaning))
}

pub fn explain(dictionary: Dictionary, word: Reading, max_rows: Size) {
  if max_rows < min_panel_rows { return }
  lines = explanations(dictionary, word)
  width = lines.map(line => width_of(line.subject)).max() else panic("the word itself has a line")
  ui.panel("Parts", height: :at_most(max_rows), padding: (1, 0), () => {
    for line in lines {
      ui.row(gap: 2, () => {
        ui.label(line.label, style: ui.theme().muted, width: :fixed(label_width))
        ui.styled_text(line.subject, wraps: false, width: :fixed(width))
        ui.styled_text([line.meaning], width: :fill)
      })
    }
  })
}
