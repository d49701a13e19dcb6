// Splits the teacher's file into the rows of its tables. It knows each table's columns, but not
// what they mean.
import unicode

// The case's name is the column's title, as the teacher knows it.
pub type Column =
  | key
  | letter
  | root
  | meaning
  | prefix
  | suffix
  | group
  | kind
  | layout
  | name
  | shape
  | description
  | pattern
  | form
  | roots
  | affix
  | becomes
  | sounds

pub table Table | columns: List<Column> {
  keys          | [:key, :letter]
  roots         | [:root, :meaning]
  prefixes      | [:prefix, :group, :meaning]
  suffixes      | [:suffix, :group, :meaning]
  kinds         | [:kind, :layout]
  patterns      | [:name, :shape, :kind, :description]
  words         | [:root, :pattern, :meaning]
  irregular     | [:form, :root, :pattern, :kind, :meaning]
  weak          | [:roots, :pattern, :shape, :kind]
  joins         | [:affix, :group, :becomes, :sounds]
}

// It has a cell for each of its table's columns, and none of them is empty.
pub data Row { line: Int, cells: List<Text> }

pub data Mistake { line: Int, message: Text }

pub fn Row.mistake(self, message: Str) -> Mistake { Mistake { line: @line, message } }

pub type Rows { by_table: Map<Table, List<Row>> }

pub fn Rows.of(self, table: Table) -> [Row] { @by_table.get(table) else [] }

const odd_line_break_help =
  "this line has an unusual line break in it. Save the file with LF or CR LF"

// An editor may show these as the end of a line, and then a comment would swallow the next rows.
fn is_odd_line_break(letter: Char) -> Bool {
  letter is '\u{b}' | '\u{c}' | '\r' | '\u{85}' | '\u{2028}' | '\u{2029}'
}

pub fn split(text: Str) -> Rows {
  var by_table = Map<Table, List<Row>>(), current: Table? = none

  // Editors differ in whether they save ā as one character, or as a letter and a mark.
  composed = unicode.nfc(text)
  for index, untrimmed in composed.lines() {
    line = unicode.trim(untrimmed)
    if line.chars.any(is_odd_line_break) {
      fail Mistake { line: index + 1, message: odd_line_break_help }
    }

    if line.is_empty() or line.starts_with("#") { continue }
    row = Row { line: index + 1, cells: line.split('|').map(cell => Text(unicode.trim(cell))) }
    if line.strip_prefix("[")?.strip_suffix("]") is some(name) and row.cells.size == 1 {
      current = Table.from_name(name)
        else fail row.mistake("there's no table [{name}]. The tables are {headings()}")
    } else {
      table = current else fail row.mistake("a row has to follow one of {headings()}")
      check_cells(table, row)
      by_table.get_or_insert(table, []).push(row)
    }
  }

  Rows { by_table }
}

fn headings() -> Text { Table.all.map(table => "[{table.name}]").join(", ") }

fn check_cells(table: Table, row: Row) {
  if row.cells.size != table.columns.size or row.cells.any(cell => cell.is_empty()) {
    titles = table.columns.map(column => column.name).join(" | ")
    fail row.mistake("a row of [{table.name}] needs exactly these columns: {titles}")
  }
}
