// Makes up small tables, and writes out every word that they can build, with none of the program's
// own code. They draw on few letters, so that roots, patterns and affixes often overlap.
import random { Rng }

// A word with all of its vowels, and what the tables say about it.
pub data Word { letters: Text = "", about: Text = "" }

pub data Tables { text: Text, words: List<Word> }

const consonants: List<Text> = ["s", "h", "sh", "b", "ḥ"]
const shape_letters: List<Text> = ["a", "i", "u", "ā", "s", "hu"]
const affix_texts: List<Text> = ["a", "u", "s", "h", "hu", "bi", "ā", "ash"]
const irregular_texts: List<Text> = ["shub", "sāb", "b", "ḥiss"]
const kinds: List<Text> = ["noun", "verb"]

// The choices for each slot of a layout. An empty Word stands for skipping the slot.
type Slots = List<List<Word>>

type Layout { kind: Text, prefixes: Slots, suffixes: Slots }
type Stem { kind: Text, word: Word }
type WeakRow { places: List<Text>, shape: Text, kind: Text }

type Maker { rng: Rng, lines: List<Text> = [], used_kinds: List<Text> = [] }

pub fn make(seed: u32) -> Tables {
  var maker = Maker { rng: random.new(seed) }
  roots = maker.roots()
  stems = maker.regular_stems(roots) + maker.irregular_stems(roots)

  layouts = maker.layouts()
  var words = List<Word>()
  for stem in stems {
    // Two layouts may build the same word, which is then still one word.
    var built = Set<Word>()
    for layout in layouts.filter(layout => layout.kind == stem.kind) {
      built.extend(combinations(layout.prefixes + [[stem.word]] + layout.suffixes))
    }

    words += built.keys()
  }

  Tables { text: maker.lines.join("\n"), words }
}

// Every way to pick one piece from each list.
pub fn combinations(lists: [List<Word>]) -> List<Word> {
  [first, ..] = lists else return [Word {}]
  rests = combinations(lists[1..])
  first.flat_map(a => rests.map(b => Word {
    letters: a.letters + b.letters,
    about: a.about + b.about,
  }))
}

fn Maker.add(edit self, table: Str, row: Str) { @lines += ["[{table}]", row] }

fn Maker.between(edit self, low: Int, high: Int) -> Int { low + @rng.below(high - low + 1) }

fn Maker.pick(edit self, texts: [Text]) -> Text { texts[@rng.below(texts.size)] }

fn Maker.kind(edit self) -> Text {
  kind = @pick(kinds)
  @used_kinds.push_unique(kind)
  kind
}

fn Maker.roots(edit self) -> List<List<Text>> {
  var roots = List<List<Text>>()
  for _ in 0..@between(2, 6) {
    var radicals = List<Text>()
    for _ in 0..@between(2, 4) { radicals.push(@pick(consonants)) }
    if roots.has(radicals) { continue }
    @add("roots", "{radicals.join("-")} | a root")
    roots.push(radicals)
  }

  roots
}

// A shape may begin or end with letters, and may come back to any radical that it has had.
fn Maker.shape(edit self, radical_count: Int) -> Text {
  var shape = if @rng.below(3) == 0 { @pick(shape_letters) } else { "" }
  for number in 1..=radical_count {
    shape.add("{number}")
    if @rng.below(5) == 0 { shape.add("{@between(1, number)}") }
    if @rng.below(2) == 0 { shape.add(@pick(shape_letters)) }
  }

  shape
}

fn Maker.regular_stems(edit self, roots: [List<Text>]) -> List<Stem> {
  var stems = List<Stem>()
  for pattern in 0..@between(2, 5) {
    radical_count = @between(2, 4)
    shape = @shape(radical_count)
    kind = @kind()
    @add("patterns", "p{pattern} | {shape} | {kind} | a pattern")
    fitting = roots.filter(each => each.size == radical_count)
    weak_rows = @weak_rows("p{pattern}", fitting)
    for radicals in fitting {
      root = radicals.join("-")
      var meaning = "possible form, not in the dictionary"
      if @rng.below(2) == 0 {
        meaning = "word {stems.size}"
        @add("words", "{root} | p{pattern} | {meaning}")
      }

      taken = rows_taken(weak_rows, radicals)
      for row in taken {
        about = "{root} p{pattern}, weak {meaning}"
        stems.push(Stem {
          kind: row.kind,
          word: Word { letters: filled(row.shape, radicals), about },
        })
      }

      if taken.is_empty() {
        about = "{root} p{pattern} {meaning}"
        stems.push(Stem { kind, word: Word { letters: filled(shape, radicals), about } })
      }
    }
  }

  stems
}

// Puts each radical in place of its digit.
fn filled(shape: Str, radicals: [Text]) -> Text {
  var letters = Text(shape)
  for at, radical in radicals { letters = letters.replace("{at + 1}", radical) }
  letters
}

// If several `roots` fit, the earliest wins, with all its rows.
fn rows_taken(rows: [WeakRow], radicals: [Text]) -> List<WeakRow> {
  first = rows.first_where(row => filled(row.places.join("-"), radicals) == radicals.join("-"))
    else return []
  rows.filter(row => row.places == first.places)
}

// Rows with the same `roots` needn't be next to each other.
fn Maker.weak_rows(edit self, pattern: Str, roots: [List<Text>]) -> List<WeakRow> {
  var rows = List<WeakRow>()
  if roots.is_empty() { return rows }
  for _ in 0..@between(-2, 4) {
    is_repeat = not rows.is_empty() and @rng.below(2) == 0
    places = if is_repeat { rows[0].places } else { @places(roots[@rng.below(roots.size)]) }
    shape = @weak_shape(places)
    is_taken = roots.any(radicals => {
      longer = rows + [WeakRow { places, shape, kind: "" }]
      rows_taken(longer, radicals).any(row => row.places == places)
    })

    if not is_taken or rows.any(row => row.places == places and row.shape == shape) { continue }
    kind = @kind()
    @add("weak", "{places.join("-")} | {pattern} | {shape} | {kind}")
    rows.push(WeakRow { places, shape, kind })
  }

  rows
}

// Places that this root fits: its consonant, or the digit of a place so far that has it.
fn Maker.places(edit self, radicals: [Text]) -> List<Text> {
  var places = List<Text>()
  for at, radical in radicals {
    var choices: List<Text> = [radical, "{at + 1}"]
    for earlier in 0..=at {
      if radicals[earlier] == radical { choices.push("{earlier + 1}") }
    }

    places.push(@pick(choices))
  }

  places
}

// It has each digit of the places and may have others, in any order.
fn Maker.weak_shape(edit self, places: [Text]) -> Text {
  var pieces = places.filter(place => place.to_int() is not none)
  if @rng.below(2) == 0 { pieces.push("{@between(1, places.size)}") }
  if pieces.is_empty() { pieces.push(@pick(consonants)) }
  if @rng.below(3) == 0 { @rng.shuffle(edit pieces) }
  var shape = ""
  for piece in pieces {
    shape.add(piece)
    if @rng.below(2) == 0 { shape.add(@pick(shape_letters)) }
  }

  shape
}

fn Maker.irregular_stems(edit self, roots: [List<Text>]) -> List<Stem> {
  var stems = List<Stem>()
  for radicals in roots.first_items(@between(1, 2)) {
    root = radicals.join("-")
    letters = @pick(irregular_texts)
    kind = @kind()
    meaning = "odd word {stems.size}"
    @add("irregular", "{letters} | {root} | - | {kind} | {meaning}")
    stems.push(Stem { kind, word: Word { letters, about: "{root} - {meaning}" } })
  }

  stems
}

fn Maker.layouts(edit self) -> List<Layout> {
  var layouts = List<Layout>()
  for at in 0..@between(2, 4) {
    kind = if at < @used_kinds.size { @used_kinds[at] } else { @pick(@used_kinds) }
    (before, prefixes) = @slots("prefixes")
    (after, suffixes) = @slots("suffixes")
    @add("kinds", "{kind} | {before} STEM {after}")
    layouts.push(Layout { kind, prefixes, suffixes })
  }

  layouts
}

// Returns one side of a layout, as it's written and as its choices. An affix may be in several
// groups, and two affixes may have the same letters.
fn Maker.slots(edit self, table: Str) -> (Text, Slots) {
  var names = List<Text>(), slots: Slots = []
  for _ in 0..@between(0, 2) {
    group = "g{@lines.size}"
    is_optional = @rng.below(2) == 0
    var choices: List<Word> = if is_optional { [Word {}] } else { [] }
    for _ in 0..@between(1, 2) {
      letters = @pick(affix_texts)
      meaning = "{letters}{@rng.below(2)}"
      affix = Word { letters, about: "({meaning})" }
      if choices.has(affix) { continue }
      @add(table, "{letters} | {group} | {meaning}")
      choices.push(affix)
    }

    names.push(if is_optional { "{group}?" } else { group })
    slots.push(choices)
  }

  (names.join(" "), slots)
}
