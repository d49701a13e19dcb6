// Builds the dictionary from the teacher's file, and stops at the first mistake in it.
import ./dictionary { Dictionary, Root, RootId }
import ./rows { Row }
import ./spelling

// The tables that are used when the teacher gives none.
pub const sample: Str = embed "sample.txt"

type Builder { dictionary: Dictionary = Dictionary {} }

pub fn read(text: Str) -> Dictionary {
  all = rows.split(text)
  var builder = Builder {}
  for row in all.of(:roots) { builder.add_root(row) }
  builder.dictionary
}

fn radicals_of(name: Str) -> List<Text> { name.split('-').map(radical => Text(radical)) }

fn Builder.add_root(edit self, row: Row) {
  [name, meaning] = row.cells else panic("a root has two columns")
  radicals = radicals_of(name)
  if radicals.size < 2 or radicals.any(radical => radical.is_empty()) {
    fail row.mistake("write a root with hyphens between its consonants, as in k-t-b")
  }

  if name.bytes.any(spelling.is_short_vowel) { fail row.mistake("a root can't have a short vowel") }
  if @dictionary.root_ids.has(radicals) { fail row.mistake("the root {name} is listed twice") }

  @dictionary.roots.push(Root { radicals, meaning })
  @dictionary.root_ids[radicals] = RootId.at(@dictionary.roots, @dictionary.roots.size - 1)
}
