// Draws words in their colored parts: many in a list, or one with each part explained.
import unicode
import extra/term_ui as ui
import extra/tui { Run, Style }
import ./dictionary { Dictionary, Reading, Stem }
import ./parts { Role }

// The root is underlined too, so that it stands out on a terminal with no colors.
table style_of(role: Role) -> Style {
  :prefix    => Style { color: :cyan }
  :root      => Style { color: :yellow, bold: true, underline: true }
  :pattern   => Style { color: :green }
  :irregular => Style { color: :red, bold: true }
  :suffix    => Style { color: :magenta }
}

const columns = [
  ui.TableColumn { title: "Word", width: :fit },
  ui.TableColumn { title: "Root", width: :fit },
  ui.TableColumn { title: "Pattern", width: :fit },
  ui.TableColumn { title: "Meaning" },
]

const label_width = "irregular".size

// Hyphens set the affixes apart, as in "wa-kitāb-ī".
fn colored(dictionary: Dictionary, word: Reading) -> List<Run> {
  hyphen = Run { text: "-", style: ui.theme().muted }
  parts.of(dictionary, word).flat_map(part => {
    run = Run { text: part.text, style: style_of(part.role) }
    match part.role {
      :prefix => [run, hyphen]
      :root | :pattern | :irregular => [run]
      :suffix => [hyphen, run]
    }
  })
}

fn pattern_name(dictionary: Dictionary, stem: Stem) -> Text {
  pattern = dictionary.pattern_of(stem) else return "irregular"
  name = dictionary.patterns[pattern].name
  if stem is :irregular(_) { "{name}, irregular" } else { name }
}

fn gloss(dictionary: Dictionary, stem: Stem) -> Run {
  is_unlisted = not dictionary.words.has(stem)
  Run { text: dictionary.gloss(stem), style: Style { italic: is_unlisted, dim: is_unlisted } }
}

// An inflected word has its affixes' meanings too, since nothing else may tell two rows apart.
fn summary(dictionary: Dictionary, word: Reading) -> List<Run> {
  var runs: List<Run> = [gloss(dictionary, word.stem)]
  if word == dictionary.headword(word.stem) { return runs }
  for id in word.prefixes + word.suffixes {
    runs.push(Run { text: " · {dictionary.affixes[id].meaning}", style: ui.theme().muted })
  }

  runs
}

pub fn show_unlisted(dictionary: Dictionary, word: Reading) {
  ui.styled_text(colored(dictionary, word) + [Run { text: ": " }, gloss(dictionary, word.stem)])
}

// Returns the position that's selected now.
pub fn list(dictionary: Dictionary, words: [Reading], selected: Size) -> Size {
  ui.table_list("words", columns, words.size, selected, takes_focus: false, (row, column) => {
    stem = words[row].stem
    match column {
      0 => ui.styled_text(colored(dictionary, words[row]), wraps: false)
      1 => ui.label(dictionary.roots[dictionary.root_of(stem)].name())
      2 => ui.label(pattern_name(dictionary, stem))
      else => ui.styled_text(summary(dictionary, words[row]), wraps: false)
    }
  })
}

// A line of the panel that explains a word.
type Explanation { label: Text, subject: List<Run>, meaning: Run }

fn Explanation.new(role: Role, text: Str, meaning: Str) -> Explanation {
  subject: List<Run> = [Run { text, style: style_of(role) }]
  Explanation { label: role.name, subject, meaning: Run { text: meaning } }
}

// The meaning stands beside the headword, and the affixes' meanings are never merged into it.
fn explanations(dictionary: Dictionary, word: Reading) -> List<Explanation> {
  stem = word.stem
  subject = colored(dictionary, dictionary.headword(stem))
  var lines: List<Explanation> = [
    Explanation { label: "word", subject, meaning: gloss(dictionary, stem) },
  ]
  lines += word.prefixes.map(id => Explanation(:prefix, id.text, id.meaning))
  if stem is :irregular(id) {
    lines.push(Explanation(:irregular, id.text, "listed by your teacher"))
  }

  root = dictionary.root_of(stem)
  lines.push(Explanation(:root, dictionary.roots[root].name(), root.meaning))
  if dictionary.pattern_of(stem) is some(pattern) {
    lines.push(Explanation(:pattern, dictionary.patterns[pattern].name, pattern.description))
  }

  lines + word.suffixes.map(id => Explanation(:suffix, id.text, id.meaning))
}

fn Explanation.subject_width(self) -> Int { @subject.sum(run => unicode.display_width(run.text)) }

pub fn explain(dictionary: Dictionary, word: Reading, max_rows: Size) {
  lines = explanations(dictionary, word)
  width = lines.map(line => line.subject_width()).max() else panic("the word itself has a line")
  ui.panel("Parts", height: :at_most(max_rows), padding: (1, 0), () => {
    for line in lines {
      ui.row(gap: 2, () => {
        ui.label(line.label, style: ui.theme().muted, width: :fixed(label_width))
        ui.styled_text(line.subject, wraps: false, width: :fixed(width))
        ui.styled_text([line.meaning], width: :fill)
      })
    }
  })
}
