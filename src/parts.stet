// Splits a word into the parts that are shown in different colors.
import ./dictionary { AffixId, Dictionary, Reading, Segment, Stem, RootId }

pub type Role = prefix | root | pattern | irregular | suffix

pub data Part { text: Text, role: Role }

pub fn of(dictionary: Dictionary, reading: Reading) -> List<Part> {
  // **From the tables.** The parts are the teacher's prefixes, stem and suffixes, in that order.
  claim letters(result)
    == affix_letters(dictionary, reading.prefixes)
      + stem_letters(dictionary, reading.stem)
      + affix_letters(dictionary, reading.suffixes)

  prefixes = of_affixes(dictionary, reading.prefixes, :prefix)
  stem = of_stem(dictionary, reading.stem)
  suffixes = of_affixes(dictionary, reading.suffixes, :suffix)
  prefixes + stem + suffixes
}

fn of_affixes(dictionary: Dictionary, affixes: [AffixId], role: Role) -> List<Part> {
  claim letters(result) == affix_letters(dictionary, affixes)

  parts = affixes.map(id => Part { text: dictionary.affixes[id].text, role })
  proof flat_map_same(
    parts,
    part => part.text.bytes,
    affixes,
    id => dictionary.affixes[id].text.bytes,
  )
  parts
}

fn of_stem(dictionary: Dictionary, stem: Stem) -> List<Part> {
  claim letters(result) == stem_letters(dictionary, stem)

  match stem {
    :regular(root, pattern) => {
      shape = dictionary.patterns[pattern].shape
      parts = shape.map(segment => match segment {
        :letter(text) => Part { text, role: :pattern }
        :radical(at) => Part { text: dictionary.roots[root].radicals[at], role: :root }
      })

      proof flat_map_same(
        parts,
        part => part.text.bytes,
        shape,
        segment => segment_letters(dictionary, root, segment),
      )
      parts
    }
    :irregular(id) => [Part { text: dictionary.irregulars[id].text, role: :irregular }]
  }
}

// The whole word, with all of its vowels.
pub fn spelled(dictionary: Dictionary, reading: Reading) -> List<u8> {
  claim result == letters(of(dictionary, reading))

  of(dictionary, reading).flat_map(part => copy part.text.bytes)
}

spec fn letters(parts: [Part]) -> [u8] { parts.flat_map(part => part.text.bytes) }

spec fn affix_letters(dictionary: Dictionary, affixes: [AffixId]) -> [u8] {
  affixes.flat_map(id => dictionary.affixes[id].text.bytes)
}

spec fn stem_letters(dictionary: Dictionary, stem: Stem) -> [u8] {
  match stem {
    :regular(root, pattern) => dictionary.patterns[pattern].shape.flat_map(
      segment => segment_letters(dictionary, root, segment)
    )
    :irregular(id) => dictionary.irregulars[id].text.bytes
  }
}

spec fn segment_letters(dictionary: Dictionary, root: RootId, segment: Segment) -> [u8] {
  match segment {
    :letter(text) => text.bytes
    :radical(at) => dictionary.roots[root].radicals[at].bytes
  }
}
