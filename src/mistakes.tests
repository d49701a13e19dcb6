// Finds what's wrong with some tables, for the tests of the modules that read them.
import ./rows { Mistake }
import ./tables

pub const valid = """
  [keys]
  A | ā
  3 | ʿ
  [roots]
  k-t-b | writing
  sh-r-b | drinking
  t-r-j-m | translating
  [kinds]
  noun | STEM
  [patterns]
  faʿʿāl | 1a22ā3 | noun | one who does it often
  [words]
  sh-r-b | faʿʿāl | heavy drinker
  [irregular]
  turjumān | t-r-j-m | - | noun | interpreter
  """

pub fn mistake_of(text: Str) -> Mistake? {
  _ = tables.read(text) catch mistake { return mistake }
  none
}

// Returns what's wrong once `rows` are added to the tables in `start`, or else "nothing". The
// mistake has to name the last line.
pub fn mistake_in(table: Str, rows: Str, start: Str = valid) -> Text {
  text = "{start}\n[{table}]\n{rows}"
  mistake = mistake_of(text) else return "nothing"
  expect mistake.line == text.lines().size
  mistake.message
}
