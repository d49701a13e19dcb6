// Finds every word that the tables can build on a skeleton, which is a word without its short
// vowels. It reads the skeleton from left to right: prefixes, then a stem, then suffixes.
//
// The typed vowels are kept out of this module on purpose. They only filter what it finds, which is
// why adding one can't bring up anything new.
part proofs/search

import ./dictionary {
  AffixId, Dictionary, IrregularId, KindId, Layout, PatternId, Reading, Segment, Slot, Stem,
  radicals_in,
}
import ./forms { fills, fits, follows, is_form, is_stem }
import ./spelling

// One way to read the start of a skeleton, and the letters that it leaves.
type Match<T> { found: T, rest: [u8] }

pub fn candidates(dictionary: Dictionary, skeleton: [u8]) -> List<Reading> {
  claim every reading in result { is_form(dictionary, reading) }
  claim every reading in result { result.count_of(reading) == 1 }

  // Two layouts of a kind may allow the same affixes, so this is a set.
  var readings = Set<Reading>()
  for kind: KindId, grammar in dictionary.kinds {
    invariant every reading in readings { is_form(dictionary, reading) }

    for layout in grammar.layouts {
      invariant every reading in readings { is_form(dictionary, reading) }

      readings.extend(match_layout(dictionary, kind, layout, skeleton))
    }
  }

  readings.keys().sorted_by(reading => rank(dictionary, reading))
}

fn match_layout(
  dictionary: Dictionary,
  kind: KindId,
  layout: Layout,
  skeleton: [u8],
) -> List<Reading> {
  claim every reading in result {
    is_stem(dictionary, kind, reading.stem) and follows(layout, reading)
  }

  var readings = List<Reading>()
  for prefixes in match_affixes(dictionary, layout.prefixes, skeleton) {
    for stem in match_stems(dictionary, kind, prefixes.rest) {
      for suffixes in match_affixes(dictionary, layout.suffixes, stem.rest) {
        if suffixes.rest.is_empty() {
          readings.push(Reading {
            prefixes: prefixes.found,
            stem: stem.found,
            suffixes: suffixes.found,
          })
        }
      }
    }
  }

  readings
}

// Dictionary words come before possible forms, and within each, the plainest come first.
fn rank(dictionary: Dictionary, reading: Reading) -> (Bool, Bool, Int) {
  is_unlisted = not dictionary.words.has(reading.stem)
  is_inflected = reading != dictionary.headword(reading.stem)
  (is_unlisted, is_inflected, reading.prefixes.size + reading.suffixes.size)
}

// Returns the letters that follow `text`, if they begin with it.
fn after(letters: [u8], text: Str) -> [u8]? {
  from letters

  letters.strip_prefix(spelling.skeleton(text))
}

fn match_affixes(
  dictionary: Dictionary,
  slots: [Slot],
  letters: [u8],
) -> List<Match<List<AffixId>>> {
  claim every each in result { fills(slots, each.found) }

  var matches: List<Match<List<AffixId>>> = [Match { found: [], rest: letters }]
  for at, slot in slots {
    invariant every each in matches { fills(slots[..at], each.found) }

    var longer = List<Match<List<AffixId>>>()
    for so_far in matches {
      if slot.is_optional { longer.push(so_far) }
      for id in slot.choices {
        rest = after(so_far.rest, dictionary.affixes[id].text) else continue
        longer.push(Match { found: so_far.found + [id], rest })
      }
    }

    matches = longer
  }

  matches
}

fn match_stems(dictionary: Dictionary, kind: KindId, letters: [u8]) -> List<Match<Stem>> {
  claim every each in result { is_stem(dictionary, kind, each.found) }

  var matches = List<Match<Stem>>()
  for id: PatternId, pattern in dictionary.patterns {
    if pattern.kind != kind { continue }
    proof counted_radicals_fit(pattern.shape, pattern.radical_count)
    for radicals in match_shape(dictionary, pattern.shape, letters) {
      root = dictionary.root_ids.get(radicals.found) else continue
      matches.push(Match { found: :regular(root, id), rest: radicals.rest })
    }
  }

  for id: IrregularId, irregular in dictionary.irregulars {
    if irregular.kind != kind { continue }
    rest = after(letters, irregular.text) else continue
    matches.push(Match { found: :irregular(id), rest })
  }

  matches
}

// Finds the radicals that would fill a shape. There can be several answers, since "sh" may be one
// consonant or two.
fn match_shape(dictionary: Dictionary, shape: [Segment], letters: [u8]) -> List<Match<List<Text>>> {
  proved require radicals_in(shape) is not none
  claim every each in result { radicals_in(shape) == each.found.size }

  var matches: List<Match<List<Text>>> = [Match { found: [], rest: letters }]
  for done, segment in shape {
    invariant every each in matches { radicals_in(shape[..done]) == each.found.size }

    proof start_is_in_order(shape, done + 1)
    var longer = List<Match<List<Text>>>()
    for so_far in matches {
      known: Str? = match segment {
        :letter(text) => text
        :radical(at) => so_far.found.get(at)
      }

      if known is some(text) {
        rest = after(so_far.rest, text) else continue
        longer.push(Match { found: so_far.found, rest })
      } else {
        for consonant in dictionary.consonants {
          rest = so_far.rest.strip_prefix(consonant) else continue
          longer.push(Match { found: so_far.found + [consonant], rest })
        }
      }
    }

    matches = longer
  }

  matches
}
