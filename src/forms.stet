// Says which words the teacher's tables can build. This is what the claims measure the search
// against, so it must not use the search, its indexes or any of its helpers.
import ./dictionary {
  AffixId, Choice, Dictionary, Side, KindId, Layout, PatternId, Reading, RootId, Segment, Slot,
  Stem, Weak,
}
import ./keyboard { starts_with_mark }

// A form is a stem, with affixes as one of the layouts of its kind allows them.
pub spec fn is_form(dictionary: Dictionary, reading: Reading) -> Bool {
  any kind: KindId, grammar in dictionary.kinds {
    is_stem(dictionary, kind, reading.stem)
      and any layout in grammar.layouts { follows(dictionary, layout, reading) }
  }
}

// A stem is a listed irregular form, or a listed root on a listed pattern that fits it. The root
// has the pattern's own shape and kind only if it takes none of the pattern's weak rows.
pub spec fn is_stem(dictionary: Dictionary, kind: KindId, stem: Stem) -> Bool {
  match stem {
    :regular(root, pattern) => is_on_pattern(dictionary, root, pattern)
      and dictionary.patterns[pattern].kind == kind
      and fits_none(dictionary.patterns[pattern].weak, dictionary.roots[root].radicals)
    :weak(root, pattern, row) => is_on_pattern(dictionary, root, pattern)
      and takes(dictionary.patterns[pattern].weak, row, dictionary.roots[root].radicals)
      and dictionary.patterns[pattern].weak[row].kind == kind
    :irregular(id) =>
      Int(id) < dictionary.irregulars.size and dictionary.irregulars[id].kind == kind
  }
}

pub spec fn is_on_pattern(dictionary: Dictionary, root: RootId, pattern: PatternId) -> Bool {
  Int(root) < dictionary.roots.size
    and Int(pattern) < dictionary.patterns.size
    and fits(dictionary.patterns[pattern].shape, dictionary.roots[root].radicals.size)
}

// The row has the same `roots` as the earliest one that the root fits.
pub spec fn takes(rows: [Weak], row: Size, radicals: [Text]) -> Bool {
  row < rows.size and any first in 0..rows.size {
    is_first_fit(rows, first, radicals) and rows[first].roots == rows[row].roots
  }
}

pub spec fn is_first_fit(rows: [Weak], row: Int, radicals: [Text]) -> Bool {
  0 <= row < rows.size
    and fits_places(rows[row].roots, radicals)
    and every earlier in 0..row { not fits_places(rows[earlier].roots, radicals) }
}

pub spec fn fits_none(rows: [Weak], radicals: [Text]) -> Bool {
  every row in rows { not fits_places(row.roots, radicals) }
}

// A consonant stands for itself, and a digit for the root's consonant in that digit's place.
pub spec fn fits_places(places: [Segment], radicals: [Text]) -> Bool {
  places.size == radicals.size
    and every at, place in places { radicals[at].bytes == segment_letters(place, radicals) }
}

// A weak stem has the meaning that the dictionary gives for its root and pattern.
pub spec fn entry_of(stem: Stem) -> Stem {
  match stem {
    :regular(root, pattern) | :weak(root, pattern, _) => :regular(root, pattern)
    :irregular(id) => :irregular(id)
  }
}

// A word as a page lists it. Whatever its stem's kind, none of its affixes has been changed away.
pub spec fn is_headword(dictionary: Dictionary, word: Reading) -> Bool {
  is_first_stem(dictionary, word.stem) and every kind: KindId {
    if is_stem(dictionary, kind, word.stem) { is_form(dictionary, word) }
  }
}

// It's the only stem that its word has, or the one that the word's first weak row gives.
pub spec fn is_first_stem(dictionary: Dictionary, stem: Stem) -> Bool {
  match stem {
    :regular(root, pattern) => Int(root) < dictionary.roots.size
      and Int(pattern) < dictionary.patterns.size
      and fits_none(dictionary.patterns[pattern].weak, dictionary.roots[root].radicals)
    :weak(root, pattern, row) => Int(root) < dictionary.roots.size
      and Int(pattern) < dictionary.patterns.size
      and is_first_fit(dictionary.patterns[pattern].weak, row, dictionary.roots[root].radicals)
    :irregular(_) => true
  }
}

// The shape has a place for each of a root's radicals, and for no others.
pub spec fn fits(shape: [Segment], radical_count: Size) -> Bool {
  every at: Size { shape.has(:radical(at)) == (at < radical_count) }
}

pub spec fn follows(dictionary: Dictionary, layout: Layout, reading: Reading) -> Bool {
  stem = stem_letters(dictionary, reading.stem)
  fills_before(dictionary, layout.prefixes, reading.prefixes, stem)
    and fills_after(dictionary, layout.suffixes, reading.suffixes, stem)
}

// The prefixes are one from each slot, in order, except that an optional slot may be skipped. The
// last is spelled as it is before `inner`, and each of the others before all that follows it.
pub spec fn fills_before(
  dictionary: Dictionary,
  slots: [Slot],
  prefixes: [AffixId],
  inner: [u8],
) -> Bool {
  slot = slots.last() else return prefixes.size == 0
  outer = slots[..slots.size - 1]
  is_skipped = slot.is_optional and fills_before(dictionary, outer, prefixes, inner)
  is_filled = prefixes.last() is some(id)
    and (any choice in slot.choices { is_spelled(choice, :before, inner, id) })
    and fills_before(
      dictionary,
      outer,
      prefixes[..prefixes.size - 1],
      affix_text(dictionary, id) + inner,
    )
  is_skipped or is_filled
}

// The same for suffixes, which go outward from the first.
pub spec fn fills_after(
  dictionary: Dictionary,
  slots: [Slot],
  suffixes: [AffixId],
  inner: [u8],
) -> Bool {
  slot = slots.first() else return suffixes.size == 0
  is_skipped = slot.is_optional and fills_after(dictionary, slots[1..], suffixes, inner)
  is_filled = suffixes.first() is some(id)
    and (any choice in slot.choices { is_spelled(choice, :after, inner, id) })
    and fills_after(dictionary, slots[1..], suffixes[1..], inner + affix_text(dictionary, id))
  is_skipped or is_filled
}

// An affix has the spellings that are listed for the longest sound that fits, and no others. If no
// sound fits, it's unchanged.
pub spec fn is_spelled(choice: Choice, side: Side, inner: [u8], id: AffixId) -> Bool {
  if every join in choice.joins { not is_beside(side, join.sound, inner) } {
    return id == choice.affix
  }

  any join in choice.joins {
    join.becomes == id and is_beside(side, join.sound, inner) and every other in choice.joins {
      if is_beside(side, other.sound, inner) { other.sound.size <= join.sound.size }
    }
  }
}

// Sounds are plain letters, so s fits sh. But it doesn't fit an s that has a combining mark, which
// would be in the next four bytes.
pub spec fn is_beside(side: Side, sound: [u8], inner: [u8]) -> Bool {
  sound.size <= inner.size and match side {
    :before => inner[..sound.size] == sound
      and not starts_with_mark(inner[sound.size..min(sound.size + 4, inner.size)])
    :after => inner[inner.size - sound.size..] == sound
  }
}

// A form's letters, with all of its vowels. An id that isn't in the tables has none.
pub spec fn letters_of(dictionary: Dictionary, reading: Reading) -> [u8] {
  affix_letters(dictionary, reading.prefixes)
    + stem_letters(dictionary, reading.stem)
    + affix_letters(dictionary, reading.suffixes)
}

pub spec fn affix_letters(dictionary: Dictionary, affixes: [AffixId]) -> [u8] {
  affixes.flat_map(id => affix_text(dictionary, id))
}

pub spec fn affix_text(dictionary: Dictionary, id: AffixId) -> [u8] {
  if Int(id) < dictionary.affixes.size { dictionary.affixes[id].text.bytes } else { [] }
}

pub spec fn stem_letters(dictionary: Dictionary, stem: Stem) -> [u8] {
  match stem {
    :regular(root, pattern) => {
      if Int(root) >= dictionary.roots.size or Int(pattern) >= dictionary.patterns.size {
        return []
      }

      shape_letters(dictionary.patterns[pattern].shape, dictionary.roots[root].radicals)
    }
    :weak(root, pattern, row) => {
      if Int(root) >= dictionary.roots.size or Int(pattern) >= dictionary.patterns.size {
        return []
      }

      weak = dictionary.patterns[pattern].weak.get(row) else return []
      shape_letters(weak.shape, dictionary.roots[root].radicals)
    }
    :irregular(id) => {
      if Int(id) < dictionary.irregulars.size { dictionary.irregulars[id].text.bytes } else { [] }
    }
  }
}

pub spec fn shape_letters(shape: [Segment], radicals: [Text]) -> [u8] {
  shape.flat_map(segment => segment_letters(segment, radicals))
}

pub spec fn segment_letters(segment: Segment, radicals: [Text]) -> [u8] {
  match segment {
    :letter(text) => text.bytes
    :radical(at) => if at < radicals.size { radicals[at].bytes } else { [] }
  }
}
