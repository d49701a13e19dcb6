// Reads the rows of [weak], which give some roots other shapes on a pattern.
import ./dictionary { KindId, Pattern, Root, Segment, Weak, is_weak_row, stays_within }
import ./rows { Row }
import ./shapes

// Only earlier rows can keep a root from this one, so it can be checked as soon as it's added.
pub fn add_row(edit pattern: Pattern, row: Row, kind: KindId, roots: [Root]) {
  [roots_text, _, _, _] = row.cells else panic("a weak row has four columns")
  weak = read_row(row, pattern.radical_count, kind)
  if pattern.weak.any(earlier => earlier.roots == weak.roots and earlier.shape == weak.shape) {
    fail row.mistake("this shape is listed twice for these roots and this pattern")
  }

  if not roots.any(root => weak.fits(root.radicals)) {
    fail row.mistake("no root in [roots] fits {roots_text}")
  }

  at = pattern.weak.size
  pattern.add_weak(weak)
  if not roots.any(root => pattern.gives(at, root.radicals)) {
    fail row.mistake("every root that fits {roots_text} fits an earlier row, so move this one up")
  }
}

fn read_row(row: Row, radical_count: Size, kind: KindId) -> Weak {
  claim if succeeds { is_weak_row(result, radical_count) }

  [roots_text, pattern_name, shape_text, _] = row.cells else panic("a weak row has four columns")
  roots = read_roots(row, roots_text)
  if roots.size != radical_count {
    fail row.mistake("the pattern {pattern_name} needs roots with {radical_count} places")
  }

  shape = shapes.of_weak_row(row, shape_text, radical_count)
  for place in roots {
    if place is :radical(at) and not shape.has(place) {
      fail row.mistake("the shape has to use the {at + 1} in {roots_text}")
    }
  }

  Weak { roots, shape, kind }
}

// Reads places such as 1-w-3 or 1-2-2.
fn read_roots(row: Row, text: Str) -> List<Segment> {
  claim if succeeds { stays_within(result, result.size) }

  var places = List<Segment>()
  for place in text.split('-') {
    if place.is_empty() {
      fail row.mistake("write one hyphen between places, as in 1-w-3")
    }

    if place.parse_digits(10) is some(number) {
      if not 1 <= number <= places.size + 1 {
        fail row.mistake("a digit in {text} has to be its own place's, or an earlier one's")
      }

      places.push(:radical(number - 1))
    } else {
      places.push(:letter(place))
    }
  }

  places
}
