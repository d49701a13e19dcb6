// The terms and lemmas behind the search's claims. To show that no word is missed, each stage says
// that it has kept every match that could still become one: affixes, then stems, then whole words.
part of search

// The word would follow the layout if an affix could have any of its spellings beside any sound.
spec fn may_follow(layout: Layout, reading: Reading) -> Bool {
  may_fill(layout.prefixes, reading.prefixes) and may_fill(layout.suffixes, reading.suffixes)
}

spec fn may_fill(slots: [Slot], affixes: [AffixId]) -> Bool {
  slot = slots.last() else return affixes.size == 0
  earlier = slots[..slots.size - 1]
  is_skipped = slot.is_optional and may_fill(earlier, affixes)
  is_filled = affixes.last() is some(id)
    and may_hold(slot, id)
    and may_fill(earlier, affixes[..affixes.size - 1])
  is_skipped or is_filled
}

spec fn may_hold(slot: Slot, id: AffixId) -> Bool {
  any choice in slot.choices { may_be(choice, id) }
}

spec fn may_be(choice: Choice, id: AffixId) -> Bool {
  choice.affix == id or any join in choice.joins { join.becomes == id }
}

proof fn prefixes_may_fill(
  dictionary: Dictionary,
  slots: [Slot],
  prefixes: [AffixId],
  inner: [u8],
) {
  claim if fills_before(dictionary, slots, prefixes, inner) { may_fill(slots, prefixes) }

  if slots.size > 0 {
    outer = slots[..slots.size - 1]
    prefixes_may_fill(dictionary, outer, prefixes, inner)
    if prefixes.last() is some(id) {
      prefixes_may_fill(
        dictionary,
        outer,
        prefixes[..prefixes.size - 1],
        affix_text(dictionary, id) + inner,
      )
    }
  }
}

proof fn suffixes_may_fill(
  dictionary: Dictionary,
  slots: [Slot],
  suffixes: [AffixId],
  inner: [u8],
) {
  claim if fills_after(dictionary, slots, suffixes, inner) { may_fill(slots, suffixes) }

  if slots.size > 0 {
    suffixes_may_fill(dictionary, slots[1..], suffixes, inner)
    first_slot_may_be_filled(slots, suffixes)
    if suffixes.first() is some(id) {
      suffixes_may_fill(dictionary, slots[1..], suffixes[1..], inner + affix_text(dictionary, id))
    }
  }
}

// `may_fill` goes from the last slot, as the search needs, but it could go from the first.
proof fn first_slot_may_be_filled(slots: [Slot], affixes: [AffixId]) {
  require slots.size > 0

  claim if slots[0].is_optional and may_fill(slots[1..], affixes) { may_fill(slots, affixes) }
  claim if affixes.size > 0
      and may_hold(slots[0], affixes[0])
      and may_fill(slots[1..], affixes[1..]) {
    may_fill(slots, affixes)
  }

  if slots.size > 1 {
    earlier = slots[..slots.size - 1]
    first_slot_may_be_filled(earlier, affixes)
    if affixes.size > 0 {
      first_slot_may_be_filled(earlier, affixes[..affixes.size - 1])
    }
  }
}

spec fn begins(letters: [u8], text: [u8]) -> Bool { skeleton_of(text).is_prefix_of(letters) }

// If the letters begin with `text`, one of the matches has found this, and leaves what follows. The
// next two say the same of a stem and of radicals, since a spec can't be generic over a Match.
spec fn has_affixes(
  matches: [Match<List<AffixId>>],
  found: [AffixId],
  text: [u8],
  letters: [u8],
) -> Bool {
  not begins(letters, text) or any each in matches {
    each.found == found and letters == skeleton_of(text) + each.rest
  }
}

spec fn has_stem(matches: [Match<Stem>], found: Stem, text: [u8], letters: [u8]) -> Bool {
  not begins(letters, text) or any each in matches {
    each.found == found and letters == skeleton_of(text) + each.rest
  }
}

spec fn has_radicals(
  matches: [Match<List<Text>>],
  found: [Text],
  text: [u8],
  letters: [u8],
) -> Bool {
  not begins(letters, text) or any each in matches {
    each.found == found and letters == skeleton_of(text) + each.rest
  }
}

// The matches have every way to fill these slots that the letters begin with.
spec fn has_all_affixes(
  matches: [Match<List<AffixId>>],
  dictionary: Dictionary,
  slots: [Slot],
  letters: [u8],
) -> Bool {
  every affixes: List<AffixId> {
    if may_fill(slots, affixes) {
      has_affixes(matches, affixes, affix_letters(dictionary, affixes), letters)
    }
  }
}

// `longer` has every way to take one match through one more slot.
spec fn has_slot_steps(
  longer: [Match<List<AffixId>>],
  dictionary: Dictionary,
  slot: Slot,
  so_far: Match<List<AffixId>>,
) -> Bool {
  (not slot.is_optional or has_affixes(longer, so_far.found, [], so_far.rest))
    and every id: AffixId {
      if may_hold(slot, id) {
        has_affixes(longer, so_far.found + [id], affix_text(dictionary, id), so_far.rest)
      }
    }
}

proof fn slot_loses_none(
  matches: [Match<List<AffixId>>],
  longer: [Match<List<AffixId>>],
  dictionary: Dictionary,
  slots: [Slot],
  letters: [u8],
) {
  require slots.size > 0, has_all_affixes(matches, dictionary, slots[..slots.size - 1], letters)
  require every so_far in matches {
    has_slot_steps(longer, dictionary, slots[slots.size - 1], so_far)
  }

  claim has_all_affixes(longer, dictionary, slots, letters)
}

// A root's radicals, as far as a shape shows them. The others are empty.
spec fn shown_radicals(shape: [Segment], radicals: [Text]) -> [Text] {
  claim result.size == radicals.size
  claim every at in 0..radicals.size {
    if shape.has(:radical(at)) { result[at] == radicals[at] }
  }

  last = shape.last() else return radicals.map(_ => Text(""))
  earlier = shown_radicals(shape[..shape.size - 1], radicals)
  :radical(at) = last else return earlier
  if at < radicals.size { earlier.with_item_at(at, radicals[at]) } else { earlier }
}

// The matches have every root whose radicals, in this much of a shape, begin the letters.
spec fn has_all_radicals(
  matches: [Match<List<Text>>],
  dictionary: Dictionary,
  shape: [Segment],
  radical_count: Size,
  letters: [u8],
) -> Bool {
  every root in dictionary.roots {
    if root.radicals.size == radical_count {
      has_radicals(
        matches,
        shown_radicals(shape, root.radicals),
        shape_letters(shape, root.radicals),
        letters,
      )
    }
  }
}

// `longer` has every way to take one match past a new radical.
spec fn has_radical_steps(
  longer: [Match<List<Text>>],
  dictionary: Dictionary,
  at: Size,
  so_far: Match<List<Text>>,
) -> Bool {
  at >= so_far.found.size or every consonant in dictionary.consonants {
    has_radicals(longer, so_far.found.with_item_at(at, consonant), consonant, so_far.rest)
  }
}

// `longer` has every way to take one match through the last segment of a shape.
spec fn has_segment_steps(
  longer: [Match<List<Text>>],
  dictionary: Dictionary,
  shape: [Segment],
  so_far: Match<List<Text>>,
) -> Bool {
  segment = shape.last() else return false
  if segment is :radical(at) and not shape[..shape.size - 1].has(segment) {
    has_radical_steps(longer, dictionary, at, so_far)
  } else {
    has_radicals(longer, so_far.found, segment_letters(segment, so_far.found), so_far.rest)
  }
}

proof fn segment_loses_none(
  matches: [Match<List<Text>>],
  longer: [Match<List<Text>>],
  dictionary: Dictionary,
  shape: [Segment],
  radical_count: Size,
  letters: [u8],
) {
  require shape.size > 0, stays_within(shape, radical_count)
  require has_all_radicals(matches, dictionary, shape[..shape.size - 1], radical_count, letters)
  require every so_far in matches { has_segment_steps(longer, dictionary, shape, so_far) }

  claim has_all_radicals(longer, dictionary, shape, radical_count, letters)
}

proof fn counted_radicals_fit(shape: [Segment], count: Size) {
  require radicals_in(shape) == count

  claim fits(shape, count)

  if shape.size > 0 {
    start = shape[..shape.size - 1]
    if radicals_in(start) is some(before) { counted_radicals_fit(start, before) }
  }
}

// The matches have every stem on this pattern that the letters begin with.
spec fn has_all_roots(
  matches: [Match<Stem>],
  dictionary: Dictionary,
  id: PatternId,
  letters: [u8],
) -> Bool {
  pattern = dictionary.patterns.get(Int(id)) else return true
  every root_id: RootId, root in dictionary.roots {
    if fits(pattern.shape, root.radicals.size) and fits_none(pattern.weak, root.radicals) {
      has_stem(matches, :regular(root_id, id), shape_letters(pattern.shape, root.radicals), letters)
    }
  }
}

// The matches have every stem by this weak row that the letters begin with.
spec fn has_all_takers(
  matches: [Match<Stem>],
  dictionary: Dictionary,
  id: PatternId,
  row: Size,
  letters: [u8],
) -> Bool {
  pattern = dictionary.patterns.get(Int(id)) else return true
  weak = pattern.weak.get(row) else return true
  every root_id: RootId, root in dictionary.roots {
    if takes(pattern.weak, row, root.radicals) {
      has_stem(matches, :weak(root_id, id, row), shape_letters(weak.shape, root.radicals), letters)
    }
  }
}

// The same for each row of this kind, among a pattern's first rows.
spec fn has_all_rows(
  matches: [Match<Stem>],
  dictionary: Dictionary,
  kind: KindId,
  id: PatternId,
  rows: [Weak],
  letters: [u8],
) -> Bool {
  every row: Size {
    if row < rows.size and rows[row].kind == kind {
      has_all_takers(matches, dictionary, id, row, letters)
    }
  }
}

// The matches have every stem of this kind that the letters begin with.
spec fn has_all_stems(
  matches: [Match<Stem>],
  dictionary: Dictionary,
  kind: KindId,
  letters: [u8],
) -> Bool {
  every stem: Stem {
    if is_stem(dictionary, kind, stem) {
      has_stem(matches, stem, stem_letters(dictionary, stem), letters)
    }
  }
}

// The readings have every word that starts with these prefixes and this stem, and uses up the rest.
spec fn has_all_endings(
  readings: [Reading],
  dictionary: Dictionary,
  layout: Layout,
  prefixes: [AffixId],
  stem: Match<Stem>,
) -> Bool {
  every reading: Reading {
    if reading.prefixes == prefixes
        and reading.stem == stem.found
        and may_fill(layout.suffixes, reading.suffixes)
        and stem.rest == skeleton_of(affix_letters(dictionary, reading.suffixes)) {
      readings.has(reading)
    }
  }
}

// The readings have every word that starts with these prefixes, and uses up the rest.
spec fn has_all_after(
  readings: [Reading],
  dictionary: Dictionary,
  kind: KindId,
  layout: Layout,
  prefixes: Match<List<AffixId>>,
) -> Bool {
  every reading: Reading {
    if reading.prefixes == prefixes.found
        and is_stem(dictionary, kind, reading.stem)
        and may_fill(layout.suffixes, reading.suffixes)
        and prefixes.rest
          == skeleton_of(stem_letters(dictionary, reading.stem))
            + skeleton_of(affix_letters(dictionary, reading.suffixes)) {
      readings.has(reading)
    }
  }
}

// The reading is a word of this kind and layout, with this skeleton.
spec fn is_wanted(
  dictionary: Dictionary,
  kind: KindId,
  layout: Layout,
  skeleton: [u8],
  reading: Reading,
) -> Bool {
  is_stem(dictionary, kind, reading.stem)
    and may_follow(layout, reading)
    and skeleton_of(letters_of(dictionary, reading)) == skeleton
}

spec fn has_all_words(
  readings: Set<Reading>,
  dictionary: Dictionary,
  kind: KindId,
  layout: Layout,
  skeleton: [u8],
) -> Bool {
  every reading: Reading {
    if is_wanted(dictionary, kind, layout, skeleton, reading)
        and follows(dictionary, layout, reading) {
      readings.has(reading)
    }
  }
}
