// Splits a word into the parts that are shown in different colors.
import ./dictionary { Dictionary, Reading, Stem }

pub type Role = prefix | root | pattern | irregular | suffix

pub data Part { text: Text, role: Role }

pub fn of(dictionary: Dictionary, reading: Reading) -> List<Part> {
  prefixes = reading.prefixes.map(id => Part { text: dictionary.affixes[id].text, role: :prefix })
  suffixes = reading.suffixes.map(id => Part { text: dictionary.affixes[id].text, role: :suffix })
  prefixes + of_stem(dictionary, reading.stem) + suffixes
}

fn of_stem(dictionary: Dictionary, stem: Stem) -> List<Part> {
  match stem {
    :regular(root, pattern) => dictionary.patterns[pattern].shape.map(segment => match segment {
      :letter(text) => Part { text, role: :pattern }
      :radical(at) => Part { text: dictionary.roots[root].radicals[at], role: :root }
    })
    :irregular(id) => [Part { text: dictionary.irregulars[id].text, role: :irregular }]
  }
}

pub fn joined(parts: [Part]) -> List<u8> { parts.flat_map(part => copy part.text.bytes) }
