// Makes up small tables, and writes out every word that they can build, with none of the program's
// own code. They draw on few letters, so that roots, patterns and affixes often overlap.
import random { Rng }

// A word with all of its vowels, and what the tables say about it.
pub data Word { letters: Text = "", about: Text = "" }

pub data Tables { text: Text, words: List<Word> }

const consonants: List<Text> = ["s", "h", "sh", "b", "ḥ"]
const shape_letters: List<Text> = ["a", "i", "u", "ā", "s", "hu"]
const affix_texts: List<Text> = ["a", "u", "s", "h", "hu", "bi", "ā", "ash"]
const irregular_texts: List<Text> = ["shub", "sāb", "b", "ḥiss"]
const sounds: List<Text> = ["s", "h", "sh", "b", "ḥ", "a", "i", "u", "ā", "hu", "sa", "ss", "x"]
const kinds: List<Text> = ["noun", "verb"]

type Join { affix: Text, sound: Text, becomes: Text }
type Slot { affixes: List<Word>, joins: List<Join>, is_optional: Bool }
type Layout { kind: Text, prefixes: List<Slot>, suffixes: List<Slot> }
type Stem { kind: Text, word: Word }
type WeakRow { places: List<Text>, shape: Text, kind: Text }

type Maker { rng: Rng, lines: List<Text> = [], used_kinds: List<Text> = [] }

pub fn make(seed: u32) -> Tables {
  var maker = Maker { rng: random.new(seed) }
  roots = maker.roots()
  stems = maker.regular_stems(roots) + maker.irregular_stems(roots)

  layouts = maker.layouts()
  var words = List<Word>()
  for stem in stems {
    // Two layouts may build the same word, which is then still one word.
    var built = Set<List<Word>>()
    for layout in layouts.filter(layout => layout.kind == stem.kind) {
      endings = affixed(stem.word, layout.suffixes, is_prefix: false)
      for start in affixed(stem.word, layout.prefixes.reversed(), is_prefix: true) {
        built.extend(endings.map(ending => start + ending[1..]))
      }
    }

    words += built.map(joined)
  }

  Tables { text: maker.lines.join("\n"), words }
}

fn joined(pieces: [Word]) -> Word {
  Word {
    letters: pieces.map(piece => piece.letters).join(""),
    about: pieces.map(piece => piece.about).join(""),
  }
}

// Every way to add the affixes of one side to a stem. The slots go outward from it.
fn affixed(stem: Word, slots: [Slot], is_prefix: Bool) -> List<List<Word>> {
  var all: List<List<Word>> = [[stem]]
  for slot in slots {
    all = all.flat_map(inner => {
      var longer: List<List<Word>> = if slot.is_optional { [inner] } else { [] }
      for affix in slot.affixes {
        for letters in changed(affix.letters, slot.joins, joined(inner).letters, is_prefix) {
          piece = Word { letters, about: affix.about }
          longer.push(if is_prefix { [piece] + inner } else { inner + [piece] })
        }
      }

      longer
    })
  }

  all
}

// Tries each sound that the affix could be beside, from the longest down.
fn changed(affix: Str, joins: [Join], inner: Str, is_prefix: Bool) -> List<Text> {
  letters = inner.char_list().map(letter => "{letter}")
  for size in reverse 1..=letters.size {
    sound = (if is_prefix { letters.first_items(size) } else { letters.last_items(size) }).join("")
    listing = joins.filter(join => join.affix == affix and join.sound == sound)
    if not listing.is_empty() { return listing.map(join => join.becomes) }
  }

  [affix]
}

// Every way to pick one piece from each list.
pub fn combinations(lists: [List<Word>]) -> List<Word> {
  [first, ..] = lists else return [Word {}]
  rests = combinations(lists[1..])
  first.flat_map(a => rests.map(b => Word {
    letters: a.letters + b.letters,
    about: a.about + b.about,
  }))
}

fn Maker.add(edit self, table: Str, row: Str) { @lines += ["[{table}]", row] }

fn Maker.between(edit self, low: Int, high: Int) -> Int { low + @rng.below(high - low + 1) }

fn Maker.pick(edit self, texts: [Text]) -> Text { texts[@rng.below(texts.size)] }

fn Maker.kind(edit self) -> Text {
  kind = @pick(kinds)
  @used_kinds.push_unique(kind)
  kind
}

fn Maker.roots(edit self) -> List<List<Text>> {
  var roots = List<List<Text>>()
  for _ in 0..@between(2, 6) {
    var radicals = List<Text>()
    for _ in 0..@between(2, 4) { radicals.push(@pick(consonants)) }
    if roots.has(radicals) { continue }
    @add("roots", "{radicals.join("-")} | a root")
    roots.push(radicals)
  }

  roots
}

// A shape may begin or end with letters, and may come back to any radical that it has had.
fn Maker.shape(edit self, radical_count: Int) -> Text {
  var shape = if @rng.below(3) == 0 { @pick(shape_letters) } else { "" }
  for number in 1..=radical_count {
    shape.add("{number}")
    if @rng.below(5) == 0 { shape.add("{@between(1, number)}") }
    if @rng.below(2) == 0 { shape.add(@pick(shape_letters)) }
  }

  shape
}

fn Maker.regular_stems(edit self, roots: [List<Text>]) -> List<Stem> {
  var stems = List<Stem>()
  for pattern in 0..@between(2, 5) {
    radical_count = @between(2, 4)
    shape = @shape(radical_count)
    kind = @kind()
    @add("patterns", "p{pattern} | {shape} | {kind} | a pattern")
    fitting = roots.filter(each => each.size == radical_count)
    weak_rows = @weak_rows("p{pattern}", fitting)
    for radicals in fitting {
      root = radicals.join("-")
      var meaning = "possible form, not in the dictionary"
      if @rng.below(2) == 0 {
        meaning = "word {stems.size}"
        @add("words", "{root} | p{pattern} | {meaning}")
      }

      taken = rows_taken(weak_rows, radicals)
      for row in taken {
        about = "{root} p{pattern}, weak {meaning}"
        stems.push(Stem {
          kind: row.kind,
          word: Word { letters: filled(row.shape, radicals), about },
        })
      }

      if taken.is_empty() {
        about = "{root} p{pattern} {meaning}"
        stems.push(Stem { kind, word: Word { letters: filled(shape, radicals), about } })
      }
    }
  }

  stems
}

// Puts each radical in place of its digit.
fn filled(shape: Str, radicals: [Text]) -> Text {
  var letters = Text(shape)
  for at, radical in radicals { letters = letters.replace("{at + 1}", radical) }
  letters
}

// If several `roots` fit, the earliest wins, with all its rows.
fn rows_taken(rows: [WeakRow], radicals: [Text]) -> List<WeakRow> {
  first = rows.first_where(row => filled(row.places.join("-"), radicals) == radicals.join("-"))
    else return []
  rows.filter(row => row.places == first.places)
}

// Rows with the same `roots` needn't be next to each other.
fn Maker.weak_rows(edit self, pattern: Str, roots: [List<Text>]) -> List<WeakRow> {
  var rows = List<WeakRow>()
  if roots.is_empty() { return rows }
  for _ in 0..@between(-2, 4) {
    is_repeat = not rows.is_empty() and @rng.below(2) == 0
    places = if is_repeat { rows[0].places } else { @places(roots[@rng.below(roots.size)]) }
    shape = @weak_shape(places)
    is_taken = roots.any(radicals => {
      longer = rows + [WeakRow { places, shape, kind: "" }]
      rows_taken(longer, radicals).any(row => row.places == places)
    })

    if not is_taken or rows.any(row => row.places == places and row.shape == shape) { continue }
    kind = @kind()
    @add("weak", "{places.join("-")} | {pattern} | {shape} | {kind}")
    rows.push(WeakRow { places, shape, kind })
  }

  rows
}

// Places that this root fits: its consonant, or the digit of a place so far that has it.
fn Maker.places(edit self, radicals: [Text]) -> List<Text> {
  var places = List<Text>()
  for at, radical in radicals {
    var choices: List<Text> = [radical, "{at + 1}"]
    for earlier in 0..=at {
      if radicals[earlier] == radical { choices.push("{earlier + 1}") }
    }

    places.push(@pick(choices))
  }

  places
}

// It has each digit of the places and may have others, in any order.
fn Maker.weak_shape(edit self, places: [Text]) -> Text {
  var pieces = places.filter(place => place.to_int() is not none)
  if @rng.below(2) == 0 { pieces.push("{@between(1, places.size)}") }
  if pieces.is_empty() { pieces.push(@pick(consonants)) }
  if @rng.below(3) == 0 { @rng.shuffle(edit pieces) }
  var shape = ""
  for piece in pieces {
    shape.add(piece)
    if @rng.below(2) == 0 { shape.add(@pick(shape_letters)) }
  }

  shape
}

fn Maker.irregular_stems(edit self, roots: [List<Text>]) -> List<Stem> {
  var stems = List<Stem>()
  for radicals in roots.first_items(@between(1, 2)) {
    root = radicals.join("-")
    letters = @pick(irregular_texts)
    kind = @kind()
    meaning = "odd word {stems.size}"
    @add("irregular", "{letters} | {root} | - | {kind} | {meaning}")
    stems.push(Stem { kind, word: Word { letters, about: "{root} - {meaning}" } })
  }

  stems
}

fn Maker.layouts(edit self) -> List<Layout> {
  var layouts = List<Layout>()
  for at in 0..@between(2, 4) {
    kind = if at < @used_kinds.size { @used_kinds[at] } else { @pick(@used_kinds) }
    (before, prefixes) = @slots("prefixes")
    (after, suffixes) = @slots("suffixes")
    @add("kinds", "{kind} | {before} STEM {after}")
    layouts.push(Layout { kind, prefixes, suffixes })
  }

  layouts
}

// Returns one side of a layout, as it's written and as its choices. An affix may be in several
// groups, and two affixes may have the same letters.
fn Maker.slots(edit self, table: Str) -> (Text, List<Slot>) {
  var names = List<Text>(), slots = List<Slot>()
  for _ in 0..@between(0, 2) {
    group = "g{@lines.size}"
    is_optional = @rng.below(2) == 0
    var affixes = List<Word>()
    for _ in 0..@between(1, 2) {
      letters = @pick(affix_texts)
      meaning = "{letters}{@rng.below(2)}"
      affix = Word { letters, about: "({meaning})" }
      if affixes.has(affix) { continue }
      @add(table, "{letters} | {group} | {meaning}")
      affixes.push(affix)
    }

    names.push(if is_optional { "{group}?" } else { group })
    joins = @joins(group, affixes, side: if table == "prefixes" { "before" } else { "after" })
    slots.push(Slot { affixes, joins, is_optional })
  }

  (names.join(" "), slots)
}

// An affix may become itself, or take the letters of another.
fn Maker.joins(edit self, group: Str, affixes: [Word], side: Str) -> List<Join> {
  var joins = List<Join>()
  for _ in 0..@between(-2, 4) {
    affix = affixes[@rng.below(affixes.size)].letters
    becomes = @pick(affix_texts)
    var listed = List<Text>()
    for _ in 0..@between(1, 4) {
      join = Join { affix, sound: @pick(sounds), becomes }
      if joins.has(join) { continue }
      listed.push(join.sound)
      joins.push(join)
    }

    if listed.is_empty() { continue }
    @add("joins", "{affix} | {group} | {becomes} | {side} {listed.join(" ")}")
  }

  joins
}
