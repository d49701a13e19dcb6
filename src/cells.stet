// What a word's row says, as styled text. This module draws nothing, so claims can use all of it.
import unicode
import extra/tui { Run, Style }
import ./dictionary { Dictionary, Reading, Stem }
import ./forms { entry_of, letters_of }
import ./parts { Role }

// The root is underlined too, so that it stands out on a terminal with no colors.
pub table style_of(role: Role) -> Style {
  :prefix    => Style { color: :cyan }
  :root      => Style { color: :yellow, bold: true, underline: true }
  :pattern   => Style { color: :green }
  :irregular => Style { color: :red, bold: true }
  :suffix    => Style { color: :magenta }
}

pub table Column | title: Str {
  word           | "Word"
  root           | "Root"
  pattern        | "Pattern"
  meaning        | "Meaning"
}

const muted = Style { dim: true }

pub fn of(dictionary: Dictionary, word: Reading, column: Column) -> List<Run> {
  claim is_cell(dictionary, word, column, result)

  match column {
    :word => colored(dictionary, word)
    :root => [Run { text: dictionary.roots[dictionary.root_of(word.stem)].name() }]
    :pattern => [Run { text: pattern_name(dictionary, word.stem) }]
    :meaning => [gloss(dictionary, word.stem)] + affix_notes(dictionary, word)
  }
}

// What the cells for a word and for its meaning have to say. The other two have no colored letters.
pub spec fn is_cell(dictionary: Dictionary, word: Reading, column: Column, runs: [Run]) -> Bool {
  match column {
    :word => colored_letters(runs) == letters_of(dictionary, word)
    :root | :pattern => colored_letters(runs).size == 0
    :meaning => runs.size > 0
      and is_gloss(dictionary, word.stem, runs[0])
      and every note in runs[1..] { is_affix_note(dictionary, word, note) }
  }
}

pub spec fn colored_letters(runs: [Run]) -> [u8] {
  runs.flat_map(run => if run.style.color is :usual { [] } else { run.text.bytes })
}

// The label is written out here, so that a slip in the constant can't change the claim too.
pub spec fn is_gloss(dictionary: Dictionary, stem: Stem, run: Run) -> Bool {
  if dictionary.words.get(entry_of(stem)) is some(meaning) {
    run.text == meaning
  } else {
    run.text == "possible form, not in the dictionary"
  }
}

spec fn is_affix_note(dictionary: Dictionary, word: Reading, note: Run) -> Bool {
  any id in word.prefixes + word.suffixes {
    dictionary.affixes.get(Int(id)) is some(affix)
      and note.text.bytes == " · ".bytes + affix.meaning.bytes
  }
}

// Hyphens set the affixes apart, as in "wa-kitāb-ī".
pub fn colored(dictionary: Dictionary, word: Reading) -> List<Run> {
  claim colored_letters(result) == letters_of(dictionary, word)

  hyphen = Run { text: "-", style: muted }
  all = parts.of(dictionary, word)
  var runs = List<Run>()
  for at, part in all {
    invariant colored_letters(runs) == parts.letters(all[..at])

    if part.role is :suffix { runs.push(hyphen) }
    runs.push(Run { text: part.text, style: style_of(part.role) })
    if part.role is :prefix { runs.push(hyphen) }
  }

  runs
}

pub fn pattern_name(dictionary: Dictionary, stem: Stem) -> Text {
  pattern = dictionary.pattern_of(stem) else return "irregular"
  name = dictionary.patterns[pattern].name
  match stem {
    :regular(_, _) => name
    :weak(_, _, _) => "{name}, weak"
    :irregular(_) => "{name}, irregular"
  }
}

pub fn gloss(dictionary: Dictionary, stem: Stem) -> Run {
  claim is_gloss(dictionary, stem, result)

  is_unlisted = not dictionary.is_listed(stem)
  Run { text: dictionary.gloss(stem), style: Style { italic: is_unlisted, dim: is_unlisted } }
}

// An inflected word has its affixes' meanings too, since nothing else may tell two rows apart.
fn affix_notes(dictionary: Dictionary, word: Reading) -> List<Run> {
  claim every note in result { is_affix_note(dictionary, word, note) }

  if word == dictionary.headword(word.stem) { return [] }
  affixes = word.prefixes + word.suffixes
  affixes.map(id => Run { text: " · {dictionary.affixes[id].meaning}", style: muted })
}

pub fn width_of(runs: [Run]) -> Int { runs.sum(run => unicode.display_width(run.text)) }

// The room that each column needs for its title, and for every cell of a list of words.
pub data Widths { word: Size, root: Size, pattern: Size, meaning: Size }

pub fn Widths.new(dictionary: Dictionary, words: [Reading]) -> Widths {
  Widths {
    word: column_width(dictionary, words, :word),
    root: column_width(dictionary, words, :root),
    pattern: column_width(dictionary, words, :pattern),
    meaning: column_width(dictionary, words, :meaning),
  }
}

fn column_width(dictionary: Dictionary, words: [Reading], column: Column) -> Size {
  var width = column.title.size
  for word in words { width = max(width, width_of(of(dictionary, word, column))) }
  width
}
