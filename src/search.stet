// Finds every word that the tables can build on a skeleton, which is a word without its short
// vowels. It reads the skeleton from left to right: prefixes, then a stem, then suffixes. A
// prefix is read before the stem that decides its spelling, so every spelling of an affix is tried,
// and the wrong ones are dropped once the word is whole.
//
// The typed vowels are kept out of this module on purpose. They only filter what it finds, which is
// why adding one can't bring up anything new.
part proofs/search

import ./dictionary {
  AffixId, Choice, Dictionary, IrregularId, KindId, Layout, Pattern, PatternId, Reading, RootId,
  Segment, Slot, Stem, Weak, radicals_in, stays_within,
}
import ./forms {
  affix_letters, affix_text, fits, fits_none, fits_places, fills_after, fills_before, takes,
  follows, is_form, is_stem, letters_of, segment_letters, shape_letters, stem_letters,
}
import ./joins
import ./spelling { skeleton_of }

// One way to read the start of a skeleton, and the letters that it leaves.
type Match<T> { found: T, rest: [u8] }

pub fn candidates(dictionary: Dictionary, skeleton: [u8]) -> List<Reading> {
  claim every reading in result { is_form(dictionary, reading) }
  claim every reading in result { result.count_of(reading) == 1 }
  claim every reading: Reading {
    if is_form(dictionary, reading) and skeleton_of(letters_of(dictionary, reading)) == skeleton {
      result.has(reading)
    }
  }

  // Two layouts of a kind may allow the same affixes, so this is a set.
  var readings = Set<Reading>()
  for kind: KindId, grammar in dictionary.kinds {
    invariant every earlier: KindId, done in dictionary.kinds {
      if Int(earlier) < kind {
        every layout in done.layouts {
          has_all_words(readings, dictionary, earlier, layout, skeleton)
        }
      }
    }

    spec before = readings
    for at, layout in grammar.layouts {
      invariant every reading in before { readings.has(reading) }
      invariant every done in grammar.layouts[..at] {
        has_all_words(readings, dictionary, kind, done, skeleton)
      }

      words = match_layout(dictionary, kind, layout, skeleton)
      prove every word: Reading {
        if follows(dictionary, layout, word) { may_follow(layout, word) }
      } by {
        prefixes_may_fill(
          dictionary,
          layout.prefixes,
          word.prefixes,
          stem_letters(dictionary, word.stem),
        )
        suffixes_may_fill(
          dictionary,
          layout.suffixes,
          word.suffixes,
          stem_letters(dictionary, word.stem),
        )
      }

      readings.extend(words.filter(word => joins.allows(dictionary, layout, word)))
    }
  }

  readings.keys()
}

fn match_layout(
  dictionary: Dictionary,
  kind: KindId,
  layout: Layout,
  skeleton: [u8],
) -> List<Reading> {
  claim every reading in result {
    is_stem(dictionary, kind, reading.stem) and may_follow(layout, reading)
  }

  claim every reading: Reading {
    if is_wanted(dictionary, kind, layout, skeleton, reading) { result.has(reading) }
  }

  var readings = List<Reading>()
  starts = match_affixes(dictionary, layout.prefixes, skeleton)
  for at, prefixes in starts {
    // Every word that starts with the prefixes so far has been found.
    invariant every done in starts[..at] { has_all_after(readings, dictionary, kind, layout, done) }

    stems = match_stems(dictionary, kind, prefixes.rest)
    for stem_at, stem in stems {
      invariant every done in stems[..stem_at] {
        has_all_endings(readings, dictionary, layout, prefixes.found, done)
      }

      readings += match_endings(dictionary, layout, prefixes.found, stem)
    }
  }

  readings
}

// Finishes a word in each way that uses up its letters.
fn match_endings(
  dictionary: Dictionary,
  layout: Layout,
  prefixes: [AffixId],
  stem: Match<Stem>,
) -> List<Reading> {
  claim every reading in result {
    reading.prefixes == prefixes
      and reading.stem == stem.found
      and may_fill(layout.suffixes, reading.suffixes)
  }

  claim has_all_endings(result, dictionary, layout, prefixes, stem)

  var readings = List<Reading>()
  endings = match_affixes(dictionary, layout.suffixes, stem.rest)
  for at, suffixes in endings {
    invariant every done in endings[..at] {
      if done.rest.size == 0 {
        any reading in readings {
          reading.prefixes == prefixes
            and reading.stem == stem.found
            and reading.suffixes == done.found
        }
      }
    }

    if suffixes.rest.is_empty() {
      readings.push(Reading { prefixes, stem: stem.found, suffixes: suffixes.found })
    }
  }

  readings
}

// Returns the letters that follow `text`, if they begin with it.
fn after(letters: [u8], text: Str) -> [u8]? {
  from letters
  claim (result is not none) == begins(letters, text)
  claim if result is some(rest) { letters == skeleton_of(text) + rest }

  letters.strip_prefix(spelling.skeleton(text))
}

fn match_affixes(
  dictionary: Dictionary,
  slots: [Slot],
  letters: [u8],
) -> List<Match<List<AffixId>>> {
  claim every each in result { may_fill(slots, each.found) }
  claim has_all_affixes(result, dictionary, slots, letters)

  var matches: List<Match<List<AffixId>>> = [Match { found: [], rest: letters }]
  for at, slot in slots {
    // The matches are the ways to fill the slots so far.
    invariant every each in matches { may_fill(slots[..at], each.found) }

    // None of those ways has been dropped.
    invariant has_all_affixes(matches, dictionary, slots[..at], letters)

    spec shorter = matches
    matches = match_slot(dictionary, slot, matches)
    proof slot_loses_none(shorter, matches, dictionary, slots[..at + 1], letters)
  }

  matches
}

// Takes each match one slot further, in every way that it can go.
fn match_slot(
  dictionary: Dictionary,
  slot: Slot,
  take matches: List<Match<List<AffixId>>>,
) -> List<Match<List<AffixId>>> {
  claim every each in result {
    any so_far in old matches {
      (slot.is_optional and each.found == so_far.found)
        or any id: AffixId { may_hold(slot, id) and each.found == so_far.found + [id] }
    }
  }

  claim every so_far in old matches { has_slot_steps(result, dictionary, slot, so_far) }

  ids = every_spelling(slot)
  var longer = List<Match<List<AffixId>>>()
  for so_far in matches {
    if slot.is_optional { longer.push(so_far) }
    for id_at, id in ids {
      invariant every done in ids[..id_at] {
        has_affixes(longer, so_far.found + [done], affix_text(dictionary, done), so_far.rest)
      }

      rest = after(so_far.rest, dictionary.affixes[id].text) else continue
      longer.push(Match { found: so_far.found + [id], rest })
    }
  }

  longer
}

// Many sounds may give the same spelling, which is only tried once.
fn every_spelling(slot: Slot) -> List<AffixId> {
  claim every id: AffixId { result.has(id) == may_hold(slot, id) }

  var ids = Set<AffixId>()
  for at, choice in slot.choices {
    invariant every id: AffixId {
      ids.has(id) == any done in slot.choices[..at] { may_be(done, id) }
    }

    ids.add(choice.affix)
    ids.extend(choice.joins.map(join => join.becomes))
  }

  ids.keys()
}

fn match_stems(dictionary: Dictionary, kind: KindId, letters: [u8]) -> List<Match<Stem>> {
  claim every each in result { is_stem(dictionary, kind, each.found) }
  claim has_all_stems(result, dictionary, kind, letters)

  match_regular_stems(dictionary, kind, letters)
    + match_weak_stems(dictionary, kind, letters)
    + match_irregular_stems(dictionary, kind, letters)
}

fn match_regular_stems(dictionary: Dictionary, kind: KindId, letters: [u8]) -> List<Match<Stem>> {
  claim every each in result { is_stem(dictionary, kind, each.found) }
  claim every id: PatternId, pattern in dictionary.patterns {
    if pattern.kind == kind { has_all_roots(result, dictionary, id, letters) }
  }

  var matches = List<Match<Stem>>()
  for id: PatternId, pattern in dictionary.patterns {
    if pattern.kind == kind { matches += match_pattern(dictionary, id, letters) }
  }

  matches
}

fn match_pattern(dictionary: Dictionary, id: PatternId, letters: [u8]) -> List<Match<Stem>> {
  claim every each in result {
    is_stem(dictionary, dictionary.patterns[id].kind, each.found)
  }

  claim has_all_roots(result, dictionary, id, letters)

  pattern = dictionary.patterns[id]
  proof counted_radicals_fit(pattern.shape, pattern.radical_count)
  var matches = List<Match<Stem>>()
  fillings = match_shape(dictionary, pattern.shape, pattern.radical_count, letters)
  for at, radicals in fillings {
    invariant every done in fillings[..at] {
      if dictionary.root_ids.get(done.found) is some(root) and fits_none(pattern.weak, done.found) {
        any each in matches { each.found == :regular(root, id) and each.rest == done.rest }
      }
    }

    root = dictionary.root_ids.get(radicals.found) else continue
    if pattern.first_weak_row(radicals.found) is not none { continue }
    matches.push(Match { found: :regular(root, id), rest: radicals.rest })
  }

  prove every root in dictionary.roots {
    if fits(pattern.shape, root.radicals.size) { root.radicals.size == pattern.radical_count }
  }

  prove every root in dictionary.roots {
    if fits(pattern.shape, root.radicals.size) {
      has_radicals(fillings, root.radicals, shape_letters(pattern.shape, root.radicals), letters)
    }
  }

  matches
}

fn match_weak_stems(dictionary: Dictionary, kind: KindId, letters: [u8]) -> List<Match<Stem>> {
  claim every each in result { is_stem(dictionary, kind, each.found) }
  claim every id: PatternId, pattern in dictionary.patterns {
    has_all_rows(result, dictionary, kind, id, pattern.weak, letters)
  }

  var matches = List<Match<Stem>>()
  for id: PatternId, pattern in dictionary.patterns {
    for row, weak in pattern.weak {
      invariant every each in matches { is_stem(dictionary, kind, each.found) }
      invariant has_all_rows(matches, dictionary, kind, id, pattern.weak[..row], letters)

      if weak.kind == kind { matches += match_weak_row(dictionary, id, row, letters) }
    }
  }

  matches
}

fn match_weak_row(
  dictionary: Dictionary,
  id: PatternId,
  row: Size,
  letters: [u8],
) -> List<Match<Stem>> {
  claim every each in result {
    is_stem(dictionary, dictionary.patterns[id].weak[row].kind, each.found)
  }

  claim has_all_takers(result, dictionary, id, row, letters)

  pattern = dictionary.patterns[id]
  weak = pattern.weak[row]
  proof counted_radicals_fit(pattern.shape, pattern.radical_count)
  var matches = List<Match<Stem>>()
  fillings = match_shape(dictionary, weak.shape, pattern.radical_count, letters)
  for at, shown in fillings {
    invariant every done in fillings[..at] {
      every root: RootId, listed in dictionary.roots {
        if takes(pattern.weak, row, listed.radicals)
            and done.found == shown_radicals(weak.shape, listed.radicals) {
          any each in matches {
            each.found == :weak(root, id, row) and each.rest == done.rest
          }
        }
      }
    }

    root = weak_root(dictionary, pattern, row, shown.found) else continue
    matches.push(Match { found: :weak(root, id, row), rest: shown.rest })
  }

  matches
}

// Finds the root that takes a weak row, from the radicals that the row's shape shows.
fn weak_root(dictionary: Dictionary, pattern: Pattern, row: Size, shown: [Text]) -> RootId? {
  claim if result is some(id) {
    Int(id) < dictionary.roots.size and takes(pattern.weak, row, dictionary.roots[id].radicals)
  }

  claim every id: RootId, root in dictionary.roots {
    if takes(pattern.weak, row, root.radicals)
        and shown == shown_radicals(pattern.weak[row].shape, root.radicals) {
      result == id
    }
  }

  // The row's places give the radicals that its shape leaves out. One that's in both has to agree.
  weak = pattern.weak[row]
  radicals = weak.roots.map(place => Text(place.text(shown)))
  prove every root in dictionary.roots {
    if takes(pattern.weak, row, root.radicals)
        and shown == shown_radicals(weak.shape, root.radicals) {
      radicals == root.radicals
    }
  }

  is_agreed = weak.shape.all(segment => segment.text(shown) == segment.text(radicals))
  if is_agreed and pattern.gives(row, radicals) { dictionary.root_ids.get(radicals) } else { none }
}

fn match_irregular_stems(dictionary: Dictionary, kind: KindId, letters: [u8]) -> List<Match<Stem>> {
  claim every each in result { is_stem(dictionary, kind, each.found) }
  claim every id: IrregularId, irregular in dictionary.irregulars {
    if irregular.kind == kind { has_stem(result, :irregular(id), irregular.text, letters) }
  }

  var matches = List<Match<Stem>>()
  for id: IrregularId, irregular in dictionary.irregulars {
    if irregular.kind != kind { continue }
    rest = after(letters, irregular.text) else continue
    matches.push(Match { found: :irregular(id), rest })
  }

  matches
}

// Finds the radicals that would fill a shape, and leaves empty any that it doesn't show. There can
// be several answers, since "sh" may be one consonant or two.
fn match_shape(
  dictionary: Dictionary,
  shape: [Segment],
  radical_count: Size,
  letters: [u8],
) -> List<Match<List<Text>>> {
  proved require stays_within(shape, radical_count)
  claim every each in result { each.found.size == radical_count }
  claim has_all_radicals(result, dictionary, shape, radical_count, letters)

  blank = List.filled(radical_count, Text(""))
  var matches: List<Match<List<Text>>> = [Match { found: blank, rest: letters }]
  for done, segment in shape {
    // Each match has a place for every radical.
    invariant every each in matches { each.found.size == radical_count }

    // No root that could still fit the shape has been dropped.
    invariant has_all_radicals(matches, dictionary, shape[..done], radical_count, letters)

    spec shorter = matches
    matches = match segment {
      :radical(at) if not shape[..done].has(segment) => match_new_radical(dictionary, at, matches)
      else => match_known(segment, matches)
    }

    proof segment_loses_none(
      shorter,
      matches,
      dictionary,
      shape[..done + 1],
      radical_count,
      letters,
    )
  }

  matches
}

// Takes each match past a radical that the shape hasn't shown before, which may be any consonant.
fn match_new_radical(
  dictionary: Dictionary,
  at: Size,
  take matches: List<Match<List<Text>>>,
) -> List<Match<List<Text>>> {
  claim every each in result {
    any so_far in old matches { each.found.size == so_far.found.size }
  }

  claim every so_far in old matches { has_radical_steps(result, dictionary, at, so_far) }

  var longer = List<Match<List<Text>>>()
  for so_far in matches {
    for consonant in dictionary.consonants {
      rest = so_far.rest.strip_prefix(consonant) else continue
      var found = so_far.found
      found[at] = consonant
      longer.push(Match { found, rest })
    }
  }

  longer
}

// Takes each match past one of the shape's own letters, or a radical that it has shown before.
fn match_known(segment: Segment, take matches: List<Match<List<Text>>>) -> List<Match<List<Text>>> {
  claim every each in result {
    any so_far in old matches { each.found == so_far.found }
  }

  claim every so_far in old matches {
    has_radicals(result, so_far.found, segment_letters(segment, so_far.found), so_far.rest)
  }

  var longer = List<Match<List<Text>>>()
  for so_far in take matches {
    rest = after(so_far.rest, segment.text(so_far.found)) else continue
    longer.push(Match { found: so_far.found, rest })
  }

  longer
}
