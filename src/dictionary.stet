// The teacher's tables, once they've been read and checked. Nothing changes them after that.
import ./keyboard { Keyboard }

pub type RootId = index of Dictionary.roots
pub type PatternId = index of Dictionary.patterns
pub type AffixId = index of Dictionary.affixes
pub type KindId = index of Dictionary.kinds
pub type IrregularId = index of Dictionary.irregulars

// A radical is one of a root's consonants. It may be written with several letters, as "sh" is.
pub data Root { radicals: List<Text>, meaning: Text }

// A prefix or a suffix.
pub data Affix { text: Text, meaning: Text }

// A place beside a stem, which holds one of these affixes.
pub data Slot { choices: List<AffixId>, is_optional: Bool } where choices.size > 0

// One way to put affixes around a stem. Both lists are in the order that the word is written.
pub data Layout { prefixes: List<Slot>, suffixes: List<Slot> }

// A kind of word, such as a noun or a past verb.
pub data Kind { layouts: List<Layout> }

// A piece of a pattern: one of its own letters, or the place for a radical, counted from 0.
pub type Segment = letter(Text) | radical(Size)

// The radicals first appear in `shape` in their order, and none is left out.
pub data Pattern {
  name: Text,
  shape: List<Segment>,
  radical_count: Size,
  kind: KindId,
  description: Text,
}

// A stem that's spelled out, because its pattern doesn't produce it, or because it has none.
pub data Irregular { text: Text, root: RootId, pattern: PatternId?, kind: KindId }

// A word without its prefixes and suffixes. It may or may not be in the dictionary.
pub type Stem = regular(RootId, PatternId) | irregular(IrregularId)

// A whole word. It holds only ids, so it has no letters or meanings but those in the tables.
pub data Reading { prefixes: List<AffixId>, stem: Stem, suffixes: List<AffixId> }

// What a page of the dictionary is about.
pub type Topic = family(RootId) | pattern(PatternId)

pub const unlisted_label = "possible form, not in the dictionary"

pub data Dictionary {
  keyboard: Keyboard = Keyboard {},
  roots: List<Root> = [],
  root_ids: Map<List<Text>, RootId> = Map(),
  // Every radical of every root.
  consonants: Set<Text> = Set(),
  patterns: List<Pattern> = [],
  affixes: List<Affix> = [],
  kinds: List<Kind> = [],
  irregulars: List<Irregular> = [],
  // The dictionary's words and their meanings, in the teacher's order.
  words: Map<Stem, Text> = Map(),
}

pub fn Root.name(self) -> Text { @radicals.join("-") }

pub fn Dictionary.root_of(self, stem: Stem) -> RootId {
  match stem {
    :regular(root, _) => root
    :irregular(id) => @irregulars[id].root
  }
}

pub fn Dictionary.pattern_of(self, stem: Stem) -> PatternId? {
  match stem {
    :regular(_, pattern) => pattern
    :irregular(id) => @irregulars[id].pattern
  }
}

fn Dictionary.kind_of(self, stem: Stem) -> KindId {
  match stem {
    :regular(_, pattern) => @patterns[pattern].kind
    :irregular(id) => @irregulars[id].kind
  }
}

// The form under which a stem is listed, such as "kataba" for "katab". It follows the first layout
// of the stem's kind, with the first affix of each slot that can't be left empty.
pub fn Dictionary.headword(self, stem: Stem) -> Reading {
  layout = @kinds[@kind_of(stem)].layouts[0]
  Reading {
    prefixes: first_choices(layout.prefixes),
    stem,
    suffixes: first_choices(layout.suffixes),
  }
}

fn first_choices(slots: [Slot]) -> List<AffixId> {
  slots.filter(slot => not slot.is_optional).map(slot => slot.choices[0])
}

// What's shown as a stem's meaning.
pub fn Dictionary.gloss(self, stem: Stem) -> Str {
  // **No invented meanings.** It's the teacher's own for this very word, or else just the label.
  claim if @words.has(stem) { @words.get(stem) == result } else { result == unlisted_label }

  @words.get(stem) else unlisted_label
}

pub fn Dictionary.words_on(self, topic: Topic) -> List<Stem> {
  // **Whole pages.** A page has every dictionary word with its root or pattern, and nothing else.
  claim every stem in result { @words.has(stem) and @belongs_on(topic, stem) }
  claim every stem, _ in @words {
    if @belongs_on(topic, stem) { result.has(stem) }
  }

  var found = List<Stem>()
  for stem, _ in @words {
    if @is_about(topic, stem) { found.push(stem) }
  }

  found
}

fn Dictionary.is_about(self, topic: Topic, stem: Stem) -> Bool {
  match topic {
    :family(root) => @root_of(stem) == root
    :pattern(pattern) => @pattern_of(stem) == pattern
  }
}

// This repeats `is_about` from the tables alone, so that a slip there can't change the claim too.
spec fn Dictionary.belongs_on(self, topic: Topic, stem: Stem) -> Bool {
  match stem {
    :regular(root, pattern) => topic == :family(root) or topic == :pattern(pattern)
    :irregular(id) => match topic {
      :family(root) => @irregulars[id].root == root
      :pattern(pattern) => @irregulars[id].pattern == pattern
    }
  }
}
