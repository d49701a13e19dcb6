// Reads a shape such as ma12ū3, in which the digits stand for a root's radicals.
import unicode
import ./alphabet
import ./dictionary { Segment, radicals_in, stays_within }
import ./keyboard { Keyboard }
import ./rows { Row }
import ./spelling

// Which digits a shape may have. A pattern's brings in its radicals in order. A weak row's may have
// any of its root's places, in any order.
type Digits = in_order | up_to(Size)

// Returns a pattern's shape, and how many radicals it has.
pub fn of_pattern(row: Row, text: Str) -> (List<Segment>, Size) {
  claim if succeeds { radicals_in(result.0) == result.1 }

  (shape, radical_count) = read(row, text, :in_order)
  if radical_count < 2 {
    fail row.mistake("a shape needs digits for the radicals, as in ma12ū3")
  }

  (shape, radical_count)
}

pub fn of_weak_row(row: Row, text: Str, radical_count: Size) -> List<Segment> {
  claim if succeeds { stays_within(result, radical_count) }

  if spelling.skeleton(text).is_empty() { fail row.mistake("a shape needs more than short vowels") }
  read(row, text, :up_to(radical_count)).0
}

// Returns the segments, and the highest digit.
fn read(row: Row, text: Str, digits: Digits) -> (List<Segment>, Size) {
  claim if succeeds {
    match digits {
      :in_order => radicals_in(result.0) == result.1
      :up_to(count) => stays_within(result.0, count)
    }
  }

  // A letter stays with its marks, since a mark that's a part by itself wouldn't be drawn.
  var shape = List<Segment>(), highest: Size = 0
  for letter in unicode.graphemes(text) {
    if letter.parse_digits(10) is some(number) {
      match digits {
        :in_order => if not 1 <= number <= highest + 1 {
          fail row.mistake("a shape has to bring in its radicals in order: 1, 2, 3")
        }
        :up_to(count) => if not 1 <= number <= count {
          fail row.mistake("the root has no place {number}")
        }
      }

      highest = max(highest, number)
      shape.push(:radical(number - 1))
    } else {
      shape.push(:letter(letter))
    }
  }

  (shape, highest)
}

// Checks the letters between the digits, and adds them to the alphabet. This has to come before the
// shape is read. It can't use the segments, where a digit with a mark would pass for a letter.
pub fn include_letters(edit keyboard: Keyboard, row: Row, text: Str) {
  for letters in unicode.split_where(text, letter => letter.is_digit()) {
    alphabet.include(edit keyboard, row, :shape, letters)
  }
}
