// The teacher's tables, once they've been read and checked. Nothing changes them after that.
import ./forms { entry_of, fits_none, fits_places, is_first_fit, is_first_stem, is_headword, takes }
import ./joins
import ./keyboard { Keyboard }
import ./spelling

pub type RootId = index of Dictionary.roots
pub type PatternId = index of Dictionary.patterns
pub type AffixId = index of Dictionary.affixes
pub type KindId = index of Dictionary.kinds
pub type IrregularId = index of Dictionary.irregulars

// A radical is one of a root's consonants. It may be written with several letters, as "sh" is.
pub data Root { radicals: List<Text>, meaning: Text }

// A prefix or a suffix. Each spelling that [joins] changes one to is an Affix of its own, with the
// same meaning, and with the text that the teacher listed in `changed_from`.
pub data Affix { text: Text, meaning: Text, changed_from: Text? = none }

// Which side of the stem an affix is on.
pub type Side = before | after

// What an affix becomes beside one sound.
pub data Join { sound: Text, becomes: AffixId }

// An affix of a group, with its joins in the teacher's order. In another group it may have others.
pub data Choice { affix: AffixId, joins: List<Join> = [] }

// A place beside a stem, which holds one of these affixes.
pub data Slot { choices: List<Choice>, is_optional: Bool } where choices.size > 0

// One way to put affixes around a stem. Both lists are in the order that the word is written.
pub data Layout { prefixes: List<Slot>, suffixes: List<Slot> }

// A kind of word, such as a noun or a past verb.
pub data Kind { layouts: List<Layout> }

// A piece of a pattern: one of its own letters, or the place for a radical, counted from 0.
pub type Segment = letter(Text) | radical(Size)

pub fn Segment.text(self, radicals: [Text]) -> Str {
  match self {
    :letter(text) => text
    :radical(at) => radicals[at]
  }
}

// Each of the shape's digits is a place in a root with this many radicals.
pub spec fn stays_within(shape: [Segment], radical_count: Int) -> Bool {
  every segment in shape {
    if segment is :radical(at) { at < radical_count }
  }
}

// A row of [weak]: a shape and a kind that some roots take in place of their pattern's own.
// `roots` has a segment for each place, and a root fits if its own radicals would fill those.
pub data Weak { roots: List<Segment>, shape: List<Segment>, kind: KindId }

pub fn Weak.fits(self, radicals: [Text]) -> Bool {
  claim result == fits_places(@roots, radicals)

  if radicals.size != @roots.size { return false }
  for at, place in @roots {
    if place.text(radicals) != radicals[at] { return false }
  }

  true
}

// The row has a place for each radical, and its shape shows every one that `roots` leaves open.
pub spec fn is_weak_row(row: Weak, radical_count: Int) -> Bool {
  row.roots.size == radical_count
    and stays_within(row.roots, radical_count)
    and stays_within(row.shape, radical_count)
    and every place in row.roots { place is :letter(_) or row.shape.has(place) }
}

pub type Pattern {
  pub name: Text,
  pub readonly shape: List<Segment>,
  pub readonly radical_count: Size,
  pub kind: KindId,
  pub description: Text,
  pub readonly weak: List<Weak> = [],
}
  claim radicals_in(@shape) == @radical_count
  claim every row in @weak { is_weak_row(row, @radical_count) }

// How many radicals a shape has. It's none unless they first appear in order, with none left out.
pub spec fn radicals_in(shape: [Segment]) -> Int? {
  claim if result is some(count) { 0 <= count <= shape.size }

  last = shape.last() else return 0
  count = try radicals_in(shape[..shape.size - 1])
  :radical(at) = last else return count
  if at < count { count } else if at == count { count + 1 } else { none }
}

pub fn Pattern.new(
  name: Str,
  take shape: List<Segment>,
  radical_count: Size,
  kind: KindId,
  description: Str,
) -> Pattern {
  proved require radicals_in(shape) == radical_count

  Pattern { name, shape, radical_count, kind, description }
}

pub fn Pattern.add_weak(edit self, take row: Weak) {
  proved require is_weak_row(row, @radical_count)

  @weak.push(row)
}

// It's none for a root that's regular on this pattern.
pub fn Pattern.first_weak_row(self, radicals: [Text]) -> Size? {
  claim if result is some(row) {
    is_first_fit(@weak, row, radicals)
  } else {
    fits_none(@weak, radicals)
  }

  @weak.find_where(row => row.fits(radicals))
}

// A root takes the earliest row that it fits, and every other with the same `roots`.
pub fn Pattern.gives(self, row: Size, radicals: [Text]) -> Bool {
  claim result == takes(@weak, row, radicals)

  @weak[row].fits(radicals)
    and @first_weak_row(radicals) is some(first)
    and @weak[first].roots == @weak[row].roots
}

// A stem that's spelled out, because its pattern doesn't produce it, or because it has none.
pub data Irregular { text: Text, root: RootId, pattern: PatternId?, kind: KindId }

// A word without its prefixes and suffixes. It may or may not be in the dictionary.
pub type Stem =
  | regular(RootId, PatternId)
  | weak(RootId, PatternId, row: Size)  // by one of the pattern's weak rows
  | irregular(IrregularId)

// What a stem is looked up by. All the weak stems of a root and pattern are one dictionary word.
pub fn Stem.entry(self) -> Stem {
  claim result == entry_of(self)

  if self is :weak(root, pattern, _) { :regular(root, pattern) } else { self }
}

// A whole word. It holds only ids, so it has no letters or meanings but those in the tables.
pub data Reading { prefixes: List<AffixId>, stem: Stem, suffixes: List<AffixId> }

// What a page of the dictionary is about.
pub type Topic = family(RootId) | pattern(PatternId)

pub const unlisted_label = "possible form, not in the dictionary"

pub type Dictionary {
  pub keyboard: Keyboard = Keyboard.new(),
  pub readonly roots: List<Root> = [],
  pub readonly root_ids: Map<List<Text>, RootId> = Map(),
  // Every radical of every root.
  pub readonly consonants: Set<Text> = Set(),
  pub patterns: List<Pattern> = [],
  pub affixes: List<Affix> = [],
  pub kinds: List<Kind> = [],
  pub irregulars: List<Irregular> = [],
  // The dictionary's words and their meanings, in the teacher's order. See `Stem.entry`.
  pub readonly words: Map<Stem, Text> = Map(),
}
  // The search only sees the roots through `root_ids` and `consonants`, so those have to be exact.
  claim every at, root in @roots { @root_ids.get(root.radicals) is some(id) and Int(id) == at }
  claim every radicals, id in @root_ids {
    Int(id) < @roots.size and @roots[id].radicals == radicals
  }

  claim every root in @roots {
    every radical in root.radicals { @consonants.has(radical) }
  }
  claim every consonant in @consonants { spelling.is_skeleton(consonant) }
  claim every stem, _ in @words { stem is not :weak(_, _, _) }

pub fn Dictionary.new() -> Dictionary { Dictionary {} }

pub fn Dictionary.add_root(edit self, take root: Root) {
  proved require not @root_ids.has(root.radicals)
  proved require every radical in root.radicals { spelling.is_skeleton(radical) }

  @consonants.extend(root.radicals)
  @root_ids[root.radicals] = RootId(@roots.size)
  @roots.push(root)
}

pub fn Dictionary.add_word(edit self, stem: Stem, meaning: Str) { @words[stem.entry()] = meaning }

pub fn Root.name(self) -> Text { @radicals.join("-") }

pub fn Dictionary.root_of(self, stem: Stem) -> RootId {
  match stem {
    :regular(root, _) | :weak(root, _, _) => root
    :irregular(id) => @irregulars[id].root
  }
}

pub fn Dictionary.pattern_of(self, stem: Stem) -> PatternId? {
  match stem {
    :regular(_, pattern) | :weak(_, pattern, _) => pattern
    :irregular(id) => @irregulars[id].pattern
  }
}

fn Dictionary.kind_of(self, stem: Stem) -> KindId {
  match stem {
    :regular(_, pattern) => @patterns[pattern].kind
    :weak(_, pattern, row) => @patterns[pattern].weak[row].kind
    :irregular(id) => @irregulars[id].kind
  }
}

// The stem under which a word is listed, such as qāl for qul, or for the regular qawal.
fn Dictionary.first_stem(self, stem: Stem) -> Stem {
  claim entry_of(result) == entry_of(stem) and is_first_stem(self, result)

  :regular(root, pattern) = stem.entry() else return stem
  row = @patterns[pattern].first_weak_row(@roots[root].radicals) else return stem.entry()
  :weak(root, pattern, row)
}

// The form under which a word is listed, such as "kataba" for "katab". It follows the first layout
// of its first stem's kind.
pub fn Dictionary.headword(self, stem: Stem) -> Reading {
  claim entry_of(result.stem) == entry_of(stem) and is_headword(self, result)

  first = @first_stem(stem)
  joins.first_word(self, @kinds[@kind_of(first)].layouts[0], first)
}

pub fn Dictionary.is_listed(self, stem: Stem) -> Bool { @words.has(stem.entry()) }

// What's shown as a stem's meaning.
pub fn Dictionary.gloss(self, stem: Stem) -> Str {
  // **No invented meanings.** It's the teacher's own for this very word, or else just the label.
  claim if @words.get(entry_of(stem)) is some(meaning) {
    result == meaning
  } else {
    result == unlisted_label
  }

  @words.get(stem.entry()) else unlisted_label
}

pub fn Dictionary.words_on(self, topic: Topic) -> List<Stem> {
  // **Whole pages.** A page has every dictionary word with its root or pattern, and nothing else.
  claim every stem in result { @words.has(stem) and @belongs_on(topic, stem) }
  claim every stem, _ in @words {
    if @belongs_on(topic, stem) { result.has(stem) }
  }

  var found = List<Stem>()
  for stem, _ in @words {
    if @is_about(topic, stem) { found.push(stem) }
  }

  found
}

fn Dictionary.is_about(self, topic: Topic, stem: Stem) -> Bool {
  match topic {
    :family(root) => @root_of(stem) == root
    :pattern(pattern) => @pattern_of(stem) == pattern
  }
}

// This repeats `is_about` from the tables alone, so that a slip there can't change the claim too.
pub spec fn Dictionary.belongs_on(self, topic: Topic, stem: Stem) -> Bool {
  match stem {
    :regular(root, pattern) | :weak(root, pattern, _) =>
      topic == :family(root) or topic == :pattern(pattern)
    :irregular(id) => Int(id) < @irregulars.size and match topic {
      :family(root) => @irregulars[id].root == root
      :pattern(pattern) => @irregulars[id].pattern == pattern
    }
  }
}
