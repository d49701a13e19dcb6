// Writes readings as plain text, for tests to compare.
import ./cells { Column }
import ./dictionary { Dictionary, Reading }

pub fn cell_text(dictionary: Dictionary, reading: Reading, column: Column) -> Text {
  cells.of(dictionary, reading, column).map(run => run.text).join("")
}

// Describes each reading as "wa-kitāb: book", or `with_affixes` as "wa-kitāb: book · and".
pub fn of(dictionary: Dictionary, readings: [Reading], with_affixes: Bool = false) -> List<Text> {
  readings.map(reading => {
    meaning = if with_affixes {
      cell_text(dictionary, reading, :meaning)
    } else {
      Text(dictionary.gloss(reading.stem))
    }

    "{cell_text(dictionary, reading, :word)}: {meaning}"
  })
}
