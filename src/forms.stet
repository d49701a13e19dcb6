// Says which words the teacher's tables can build. This is what the claims measure the search
// against, so it must not use the search, its indexes or any of its helpers.
import ./dictionary { AffixId, Dictionary, KindId, Layout, Reading, Segment, Slot, Stem }

// A form is a stem, with affixes as one of the layouts of its kind allows them.
pub spec fn is_form(dictionary: Dictionary, reading: Reading) -> Bool {
  any kind: KindId, grammar in dictionary.kinds {
    is_stem(dictionary, kind, reading.stem)
      and any layout in grammar.layouts { follows(layout, reading) }
  }
}

// A stem is a listed irregular form, or a listed root on a listed pattern that fits it.
pub spec fn is_stem(dictionary: Dictionary, kind: KindId, stem: Stem) -> Bool {
  match stem {
    :regular(root, pattern) => Int(root) < dictionary.roots.size
      and Int(pattern) < dictionary.patterns.size
      and dictionary.patterns[pattern].kind == kind
      and fits(dictionary.patterns[pattern].shape, dictionary.roots[root].radicals.size)
    :irregular(id) =>
      Int(id) < dictionary.irregulars.size and dictionary.irregulars[id].kind == kind
  }
}

// The shape has a place for each of a root's radicals, and for no others.
pub spec fn fits(shape: [Segment], radical_count: Size) -> Bool {
  every at: Size { shape.has(:radical(at)) == (at < radical_count) }
}

pub spec fn follows(layout: Layout, reading: Reading) -> Bool {
  fills(layout.prefixes, reading.prefixes) and fills(layout.suffixes, reading.suffixes)
}

// The affixes are one from each slot, in order, except that an optional slot may be skipped.
pub spec fn fills(slots: [Slot], affixes: [AffixId]) -> Bool {
  slot = slots.last() else return affixes.size == 0
  earlier = slots[..slots.size - 1]
  is_skipped = slot.is_optional and fills(earlier, affixes)
  is_filled = affixes.last() is some(id)
    and slot.choices.has(id)
    and fills(earlier, affixes[..affixes.size - 1])
  is_skipped or is_filled
}
