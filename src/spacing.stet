// Works out how a list of words is laid out, and how much room it and its panel need. This module
// draws nothing.
import unicode
import extra/tui { Run }
import ./cells { Widths }
import ./dictionary { unlisted_label }

// Every panel has a border, and then this many blank columns and rows on each side.
pub const padding: (Size, Size) = (1, 0)
const border = 1

// What a panel takes up around its contents.
pub const panel_columns = 2 * (border + padding.0)
pub const panel_rows = 2 * (border + padding.1)

// A list keeps this for its scrollbar, even when it has none.
const scrollbar_columns = 1

// A meaning may be followed by an ellipsis, and then a gap and the scrollbar.
const margin = "… ".char_count() + scrollbar_columns

// A list never asks for more room than this for its meanings. A longer one may be cut short.
const room_for_label = unicode.display_width(unlisted_label) + margin

// This stands in front of a meaning that's under its word.
pub const indent = Run { text: "  " }

// Unless its meaning wraps, a word is in sight with two rows. The other one has the table's titles,
// or else the meaning.
pub const unwrapped_rows = 2

pub type Arrangement =
  | table      // a row for each word
  | two_lines  // a line for each word, and one under it for its meaning
  | wrapped    // the same, but a meaning takes as many lines as it needs

// The first arrangement in which `columns` wouldn't cut a meaning or a label short.
pub fn arrangement(widths: Widths, columns: Int) -> Arrangement {
  // `rows_needed` relies on this, since it doesn't know the list's other words.
  claim if result is :wrapped { tallest(columns) is :wrapped }

  room = min(widths.meaning + margin, room_for_label)
  fixed = fixed_columns(widths)
  gaps = fixed.size
  if columns >= fixed.sum() + gaps + room { :table } else { stacked(room, columns) }
}

// The widths of a table's columns, apart from the meaning, which gets whatever room they leave.
pub fn fixed_columns(widths: Widths) -> [Size; 3] { [widths.word, widths.root, widths.pattern] }

// How meanings that need this much `room` go under their words.
fn stacked(room: Int, columns: Int) -> Arrangement {
  if columns >= indent.text.size + room { :two_lines } else { :wrapped }
}

// The tallest arrangement that any list can get in this many columns.
fn tallest(columns: Int) -> Arrangement { stacked(room_for_label, columns) }

// The rows that a list this wide needs, to show a word with its meaning or its label.
pub fn rows_needed(gloss: Run, columns: Int) -> Size {
  match tallest(columns) {
    :table | :two_lines => unwrapped_rows
    :wrapped => 1 + tui.wrap([indent, gloss], max(columns - scrollbar_columns, 1)).size
  }
}
