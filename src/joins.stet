// Works out how affixes are spelled beside the rest of a word, outward from its stem.
import ./dictionary { AffixId, Choice, Dictionary, Layout, Reading, Side, Slot, Stem }
import ./forms { affix_text, fills_after, fills_before, follows, is_beside, is_spelled }
import ./keyboard { starts_with_mark }
import ./parts

// An affix's spellings, in the order of their rows. `inner` is what it meets: the stem, with the
// affixes between the two.
pub fn spellings(choice: Choice, side: Side, inner: [u8]) -> List<AffixId> {
  claim every id: AffixId { result.has(id) == is_spelled(choice, side, inner, id) }

  fitting = choice.joins.filter(join => meets(side, join.sound, inner))
  longest = fitting.map(join => join.sound.size).max() else return [choice.affix]
  fitting.filter(join => join.sound.size == longest).map(join => join.becomes)
}

fn meets(side: Side, sound: Str, inner: [u8]) -> Bool {
  claim result == is_beside(side, sound, inner)

  match side {
    :before => inner.strip_prefix(sound) is some(rest) and not starts_with_mark(rest.first_items(4))
    :after => inner.ends_with(sound)
  }
}

// Whether a word's affixes fill a layout, each in a spelling that it has where it stands.
pub fn allows(dictionary: Dictionary, layout: Layout, word: Reading) -> Bool {
  claim result == follows(dictionary, layout, word)

  stem = parts.spelled_stem(dictionary, word.stem)
  allows_prefixes(dictionary, layout.prefixes, word.prefixes, stem)
    and allows_suffixes(dictionary, layout.suffixes, word.suffixes, stem)
}

// A word doesn't say which slots it has skipped, so this and the next try each way.
fn allows_prefixes(
  dictionary: Dictionary,
  slots: [Slot],
  prefixes: [AffixId],
  inner: [u8],
) -> Bool {
  claim result == fills_before(dictionary, slots, prefixes, inner)

  slot = slots.last() else return prefixes.is_empty()
  outer = slots[..slots.size - 1]
  if slot.is_optional and allows_prefixes(dictionary, outer, prefixes, inner) { return true }
  id = prefixes.last() else return false
  if not holds(slot, :before, inner, id) { return false }
  longer = concat([dictionary.affixes[id].text, inner])
  allows_prefixes(dictionary, outer, prefixes[..prefixes.size - 1], longer)
}

fn allows_suffixes(
  dictionary: Dictionary,
  slots: [Slot],
  suffixes: [AffixId],
  inner: [u8],
) -> Bool {
  claim result == fills_after(dictionary, slots, suffixes, inner)

  slot = slots.first() else return suffixes.is_empty()
  if slot.is_optional and allows_suffixes(dictionary, slots[1..], suffixes, inner) { return true }
  id = suffixes.first() else return false
  if not holds(slot, :after, inner, id) { return false }
  longer = concat([inner, dictionary.affixes[id].text])
  allows_suffixes(dictionary, slots[1..], suffixes[1..], longer)
}

fn holds(slot: Slot, side: Side, inner: [u8], id: AffixId) -> Bool {
  claim result == any choice in slot.choices { is_spelled(choice, side, inner, id) }

  slot.choices.any(choice => spellings(choice, side, inner).has(id))
}

// A stem with the first affix of each slot that can't be left empty, by the first row that applies.
pub fn first_word(dictionary: Dictionary, layout: Layout, stem: Stem) -> Reading {
  claim result.stem == stem and follows(dictionary, layout, result)

  // A page may have thousands of stems, so they're only spelled if a join has to see them.
  is_needed = has_first_join(layout.prefixes) or has_first_join(layout.suffixes)
  letters = if is_needed { parts.spelled_stem(dictionary, stem) } else { List<u8>() }
  prefixes = first_prefixes(dictionary, layout.prefixes, letters)
  suffixes = first_suffixes(dictionary, layout.suffixes, letters)
  Reading { prefixes, stem, suffixes }
}

fn has_first_join(slots: [Slot]) -> Bool {
  slots.any(slot => not slot.is_optional and not slot.choices[0].joins.is_empty())
}

// The letters that an affix meets. In a proof, there's no limit on how many.
spec data Inner { letters: List<u8> }

fn first_prefixes(dictionary: Dictionary, slots: [Slot], inner: [u8]) -> List<AffixId> {
  claim every real: Inner {
    if real.letters == inner or not has_first_join(slots) {
      fills_before(dictionary, slots, result, real.letters)
    }
  }

  slot = slots.last() else return []
  outer = slots[..slots.size - 1]
  if slot.is_optional { return first_prefixes(dictionary, outer, inner) }
  id = spellings(slot.choices[0], :before, inner)[0]
  others = first_prefixes(dictionary, outer, concat([dictionary.affixes[id].text, inner]))
  prove every real: Inner {
    if real.letters == inner or not has_first_join(slots) {
      fills_before(dictionary, slots, others + [id], real.letters)
    }
  } by {
    longer = Inner { letters: affix_text(dictionary, id) + real.letters }
    prove fills_before(dictionary, outer, others, longer.letters)
  }

  others + [id]
}

fn first_suffixes(dictionary: Dictionary, slots: [Slot], inner: [u8]) -> List<AffixId> {
  claim every real: Inner {
    if real.letters == inner or not has_first_join(slots) {
      fills_after(dictionary, slots, result, real.letters)
    }
  }

  slot = slots.first() else return []
  if slot.is_optional { return first_suffixes(dictionary, slots[1..], inner) }
  id = spellings(slot.choices[0], :after, inner)[0]
  others = first_suffixes(dictionary, slots[1..], concat([inner, dictionary.affixes[id].text]))
  prove every real: Inner {
    if real.letters == inner or not has_first_join(slots) {
      fills_after(dictionary, slots, [id] + others, real.letters)
    }
  } by {
    longer = Inner { letters: real.letters + affix_text(dictionary, id) }
    prove fills_after(dictionary, slots[1..], others, longer.letters)
  }

  [id] + others
}
