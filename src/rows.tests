import ./characters

test "comments, blank lines, a byte-order mark and CR LF are passed over" {
  rows = split("\u{feff}# Term 1\r\n\r\n[roots]\r\n  k-t-b |writing  \r\n")
  expect rows.of(:roots) == [Row { line: 4, cells: ["k-t-b", "writing"] }]
}

test "a table may be continued further down" {
  rows = split("[roots]\nk-t-b | writing\n[roots]\nd-r-s | studying")
  expect rows.of(:roots).map(row => row.line) == [2, 4]
}

test "a letter and its mark become one character" {
  expect split("[roots]\nf-t-h\u{323} | opening").of(:roots)[0].cells[0] == "f-t-\u{1e25}"
}

test "a row with too few, too many or empty cells is refused" {
  row = each("k-t-b", "k-t-b | writing | books", "k-t-b |", "| writing")
  expect split("[roots]\n{row}") fails Mistake {
    line: 2,
    message: "a row of [roots] needs exactly these columns: root | meaning",
  }
}

expect split("k-t-b | writing") fails Mistake { line: 1, .. }
expect split("\n[rots]") fails Mistake { line: 2, .. }

test "a line break that isn't LF or CR LF can't hide rows in a comment" {
  // All white space breaks a line, apart from the spaces and the tab.
  harmless = characters.with_property("Space_Separator") + ['\t', '\n']
  line_break = each(characters.with_property("White_Space").filter(c => not harmless.has(c)))
  expect split("[roots]\n# root | meaning{line_break}k-t-b | writing") fails Mistake {
    line: 2,
    message: "this line has an unusual line break in it. Save the file with LF or CR LF",
  }
}

test "a word processor's manual line break can't hide rows in a comment" {
  expect split("[roots]\n# root | meaning\u{b}k-t-b | writing") fails Mistake { line: 2, .. }
}
