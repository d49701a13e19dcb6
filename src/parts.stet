// Splits a word into the parts that are shown in different colors.
import ./dictionary { AffixId, Dictionary, Reading, Segment, Stem }
import ./forms { affix_letters, letters_of, stem_letters }

pub type Role = prefix | root | pattern | irregular | suffix

pub data Part { text: Text, role: Role }

pub fn of(dictionary: Dictionary, reading: Reading) -> List<Part> {
  // **From the tables.** The parts are the teacher's prefixes, stem and suffixes, in that order.
  claim letters(result) == letters_of(dictionary, reading)

  prefixes = of_affixes(dictionary, reading.prefixes, :prefix)
  stem = of_stem(dictionary, reading.stem)
  suffixes = of_affixes(dictionary, reading.suffixes, :suffix)
  prefixes + stem + suffixes
}

fn of_affixes(dictionary: Dictionary, affixes: [AffixId], role: Role) -> List<Part> {
  claim letters(result) == affix_letters(dictionary, affixes)

  parts = affixes.map(id => Part { text: dictionary.affixes[id].text, role })
  proof flat_map_same(
    parts,
    part => part.text.bytes,
    affixes,
    id => forms.affix_text(dictionary, id),
  )
  parts
}

fn of_stem(dictionary: Dictionary, stem: Stem) -> List<Part> {
  claim letters(result) == stem_letters(dictionary, stem)

  match stem {
    :regular(root, pattern) =>
      of_shape(dictionary.patterns[pattern].shape, dictionary.roots[root].radicals)
    :weak(root, pattern, row) =>
      of_shape(dictionary.patterns[pattern].weak[row].shape, dictionary.roots[root].radicals)
    :irregular(id) => [Part { text: dictionary.irregulars[id].text, role: :irregular }]
  }
}

fn of_shape(shape: [Segment], radicals: [Text]) -> List<Part> {
  claim letters(result) == forms.shape_letters(shape, radicals)

  parts = shape.map(segment => match segment {
    :letter(text) => Part { text, role: :pattern }
    :radical(at) => Part { text: radicals[at], role: :root }
  })

  proof flat_map_same(
    parts,
    part => part.text.bytes,
    shape,
    segment => forms.segment_letters(segment, radicals),
  )
  parts
}

// The whole word, with all of its vowels.
pub fn spelled(dictionary: Dictionary, reading: Reading) -> List<u8> {
  claim result == letters_of(dictionary, reading)

  of(dictionary, reading).flat_map(part => copy part.text.bytes)
}

pub fn spelled_stem(dictionary: Dictionary, stem: Stem) -> List<u8> {
  claim result == stem_letters(dictionary, stem)

  of_stem(dictionary, stem).flat_map(part => copy part.text.bytes)
}

pub spec fn letters(parts: [Part]) -> [u8] { parts.flat_map(part => part.text.bytes) }
