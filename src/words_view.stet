// Draws words in their colored parts: many in a list, or one with each part explained.
import extra/term_ui as ui
import extra/tui { Run }
import ./cells {
  Column, Widths, colored, colored_letters, gloss, is_cell, is_gloss, style_of, width_of,
}
import ./dictionary { Affix, Dictionary, Reading, Stem }
import ./forms { letters_of }
import ./parts { Role }
import ./spacing { indent, padding, panel_rows, unwrapped_rows }

const label_width = "irregular".size

pub fn show_unlisted(dictionary: Dictionary, word: Reading) {
  claim ui.styled_text.calls.size == 1
  claim before ui.styled_text(runs, _, _, _, _) {
    colored_letters(runs) == letters_of(dictionary, word)
      and runs.last() is some(last)
      and is_gloss(dictionary, word.stem, last)
  }

  ui.styled_text(colored(dictionary, word) + [Run { text: ": " }, gloss(dictionary, word.stem)])
}

// Lists words, and returns the position that's selected now.
pub fn list(dictionary: Dictionary, words: [Reading], widths: Widths, selected: Size) -> Size {
  var now_selected = selected
  ui.with_size((columns, rows) => {
    now_selected = match spacing.arrangement(widths, columns) {
      :table => show_table(dictionary, words, widths, selected)
      :two_lines => show_stacked(dictionary, words, selected, rows, wraps: false)
      :wrapped => show_stacked(dictionary, words, selected, rows, wraps: true)
    }
  })

  now_selected
}

fn show_table(dictionary: Dictionary, words: [Reading], widths: Widths, selected: Size) -> Size {
  // These are fixed, since a `:fit` column would stay as wide as an earlier word made it.
  fixed = spacing.fixed_columns(widths).map(width => ui.Length.fixed(width))
  columns = Column.all.map(column => ui.TableColumn {
    title: column.title,
    width: fixed.get(Int(column)) else :fill,
  })

  ui.table_list("words", columns, words.size, selected, takes_focus: false, (row, column) => {
    // **Each row has its own word and meaning.** Every cell is drawn, once.
    claim before ui.styled_text(runs, _, _, _, _) {
      is_cell(dictionary, words[row], Column.all[column], runs)
    }

    claim ui.styled_text.calls.size == 1

    ui.styled_text(cells.of(dictionary, words[row], Column.all[column]), wraps: false)
  })
}

// Gives each word two lines, or more if its meaning `wraps` because a whole line is too short.
fn show_stacked(
  dictionary: Dictionary,
  words: [Reading],
  selected: Size,
  rows: Size,
  wraps: Bool,
) -> Size {
  // An odd row at the bottom would show a word without its meaning.
  height = if wraps { rows } else { rows - rows % unwrapped_rows }
  ui.list("stacked", words.size, selected, takes_focus: false, height: :fixed(height), row => {
    show_stacked_word(dictionary, words[row], wraps)
  })
}

fn show_stacked_word(dictionary: Dictionary, word: Reading, wraps: Bool) {
  // **The line under a word has its own meaning.**
  claim ui.styled_text.calls.size == 2
  claim before ui.styled_text(runs, _, _, _, _) {
    if ui.styled_text.calls.size == 0 {
      is_cell(dictionary, word, :word, runs)
    } else {
      runs.size > 0 and runs[0].text == "  " and is_cell(dictionary, word, :meaning, runs[1..])
    }
  }

  root = cells.of(dictionary, word, :root)
  pattern = cells.of(dictionary, word, :pattern)
  gap: List<Run> = [Run { text: " " }]
  ui.styled_text(cells.of(dictionary, word, :word) + gap + root + gap + pattern, wraps: false)
  ui.styled_text([indent] + cells.of(dictionary, word, :meaning), wraps)
}

// A line of the panel that explains a word.
type Explanation { label: Text, subject: List<Run>, meaning: Run }

fn Explanation.new(role: Role, text: Str, meaning: Str) -> Explanation {
  subject: List<Run> = [Run { text, style: style_of(role) }]
  Explanation { label: role.name, subject, meaning: Run { text: meaning } }
}

fn affix_line(role: Role, affix: Affix) -> Explanation {
  listed = affix.changed_from else return Explanation(role, affix.text, affix.meaning)
  Explanation(role, affix.text, "{affix.meaning} (listed as {listed})")
}

// This has no colors, since it isn't a part of the word.
fn regular_stem(dictionary: Dictionary, stem: Stem) -> Explanation {
  letters = parts.spelled_stem(dictionary, stem.entry())
  Explanation {
    label: "regular",
    subject: [Run { text: letters.utf8_lossy() }],
    meaning: Run { text: "the stem before its sounds change" },
  }
}

fn stem_lines(dictionary: Dictionary, stem: Stem) -> List<Explanation> {
  root = dictionary.roots[dictionary.root_of(stem)]
  root_line = Explanation(:root, root.name(), root.meaning)
  match stem {
    :regular(_, pattern) => [root_line, Explanation(:pattern, pattern.name, pattern.description)]
    :weak(_, pattern, _) => [
      root_line,
      Explanation(:pattern, cells.pattern_name(dictionary, stem), pattern.description),
      regular_stem(dictionary, stem),
    ]
    :irregular(form) => {
      form_line = Explanation(:irregular, form.text, "listed by your teacher")
      pattern = form.pattern else return [form_line, root_line]
      [form_line, root_line, Explanation(:pattern, pattern.name, pattern.description)]
    }
  }
}

// The meaning stands beside the headword, and the affixes' meanings are never merged into it.
fn explanations(dictionary: Dictionary, word: Reading) -> List<Explanation> {
  claim result.size > 0 and is_gloss(dictionary, word.stem, result[0].meaning)
  claim colored_letters(result[0].subject) == letters_of(dictionary, dictionary.headword(word.stem))

  stem = word.stem
  subject = colored(dictionary, dictionary.headword(stem))
  var lines: List<Explanation> = [
    Explanation { label: "word", subject, meaning: gloss(dictionary, stem) },
  ]
  lines += word.prefixes.map(id => affix_line(:prefix, dictionary.affixes[id]))
  lines += stem_lines(dictionary, stem)
  lines + word.suffixes.map(id => affix_line(:suffix, dictionary.affixes[id]))
}

pub fn explain(dictionary: Dictionary, word: Reading, max_rows: Size) {
  if max_rows <= panel_rows { return }
  lines = explanations(dictionary, word)
  width = lines.map(line => width_of(line.subject)).max() else panic("the word itself has a line")
  ui.panel("Parts", height: :at_most(max_rows), padding: padding, () => {
    for line in lines {
      ui.row(gap: 2, () => {
        ui.label(line.label, style: ui.theme().muted, width: :fixed(label_width))
        ui.styled_text(line.subject, wraps: false, width: :fixed(width))
        ui.styled_text([line.meaning], width: :fill)
      })
    }
  })
}
