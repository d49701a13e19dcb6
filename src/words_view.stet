// Draws words in their colored parts: many in a list, or one with each part explained.
import extra/term_ui as ui
import extra/tui { Run, Style }
import ./dictionary { Dictionary, Stem }
import ./parts { Role }

// The root is underlined too, so that it stands out on a terminal with no colors.
table style_of(role: Role) -> Style {
  :root    => Style { color: :yellow, bold: true, underline: true }
  :pattern => Style { color: :green }
}

const columns = [
  ui.TableColumn { title: "Word", width: :fit },
  ui.TableColumn { title: "Root", width: :fit },
  ui.TableColumn { title: "Pattern", width: :fit },
  ui.TableColumn { title: "Meaning" },
]

const label_width = 10

fn colored(dictionary: Dictionary, stem: Stem) -> List<Run> {
  parts.of_stem(dictionary, stem).map(part => Run { text: part.text, style: style_of(part.role) })
}

// Returns the position that's selected now.
pub fn list(dictionary: Dictionary, words: [Stem], selected: Size) -> Size {
  ui.table_list("words", columns, words.size, selected, takes_focus: false, (row, column) => {
    stem = words[row]
    match column {
      0 => ui.styled_text(colored(dictionary, stem), wraps: false)
      1 => ui.label(dictionary.roots[dictionary.root_of(stem)].name())
      2 => ui.label(dictionary.patterns[dictionary.pattern_of(stem)].name)
      else => ui.label(dictionary.gloss(stem))
    }
  })
}

pub fn explain(dictionary: Dictionary, stem: Stem) {
  root = dictionary.roots[dictionary.root_of(stem)]
  pattern = dictionary.patterns[dictionary.pattern_of(stem)]
  ui.panel("Parts", padding: (1, 0), () => {
    explain_line("word", colored(dictionary, stem), dictionary.gloss(stem))
    explain_part(:root, root.name(), root.meaning)
    explain_part(:pattern, pattern.name, pattern.description)
  })
}

fn explain_part(role: Role, text: Str, meaning: Str) {
  explain_line(role.name, [Run { text, style: style_of(role) }], meaning)
}

fn explain_line(label: Str, take subject: List<Run>, meaning: Str) {
  ui.row(() => {
    ui.label(label, style: ui.theme().muted, width: :fixed(label_width))
    ui.styled_text(subject + [Run { text: "  {meaning}" }], width: :fill)
  })
}
