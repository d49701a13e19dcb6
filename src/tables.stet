// Builds the dictionary from the teacher's file, and stops at the first mistake in it.
import ./alphabet
import ./dictionary {
  Dictionary, Irregular, IrregularId, KindId, Pattern, PatternId, Root, RootId, Stem,
}
import ./grammar
import ./rows { Row }
import ./shapes
import ./spelling
import ./weak

// The tables that are used when the teacher gives none.
pub const sample: Str = embed "sample.txt"

type Builder {
  dictionary: Dictionary = Dictionary.new(),
  kind_ids: Map<Text, KindId> = Map(),
  pattern_ids: Map<Text, PatternId> = Map(),
  irregular_ids: Map<Irregular, IrregularId> = Map(),
}

pub fn read(text: Str) -> Dictionary {
  all = rows.split(text)
  alphabet.check_punctuation(all)
  var builder = Builder {}
  builder.dictionary.keyboard = alphabet.read_keys(all)
  builder.kind_ids = grammar.read(edit builder.dictionary, all)
  for row in all.of(:roots) { builder.add_root(row) }
  for row in all.of(:patterns) { builder.add_pattern(row) }
  for row in all.of(:weak) { builder.add_weak(row) }
  for row in all.of(:words) { builder.add_word(row) }
  regular = alphabet.regular_letters(builder.dictionary)
  for row in all.of(:irregular) { builder.add_irregular(row, regular) }
  grammar.check_kinds_are_used(builder.dictionary, all, builder.kind_ids)
  builder.dictionary
}

fn radicals_of(name: Str) -> List<Text> { name.split('-').map(radical => Text(radical)) }

fn Builder.add_root(edit self, row: Row) {
  [name, meaning] = row.cells else panic("a root has two columns")
  radicals = radicals_of(name)
  if radicals.size < 2 or radicals.any(radical => radical.is_empty()) {
    fail row.mistake("write a root with hyphens between its consonants, as in k-t-b")
  }

  if radicals.any(radical => radical.bytes.any(spelling.is_short_vowel)) {
    fail row.mistake("a root can't have a short vowel")
  }

  if @dictionary.root_ids.has(radicals) { fail row.mistake("the root {name} is listed twice") }

  for radical in radicals {
    alphabet.include(edit @dictionary.keyboard, row, :root, radical)
  }

  @dictionary.add_root(Root { radicals, meaning })
}

fn Builder.add_pattern(edit self, row: Row) {
  [name, shape_text, kind_name, description] = row.cells else panic("a pattern has four columns")
  shapes.include_letters(edit @dictionary.keyboard, row, shape_text)
  (shape, radical_count) = shapes.of_pattern(row, shape_text)
  kind = @find_kind(row, kind_name)
  if @pattern_ids.has(name) { fail row.mistake("the pattern {name} is listed twice") }

  @dictionary.patterns.push(Pattern(name, shape, radical_count, kind, description))
  @pattern_ids[name] = PatternId.at(@dictionary.patterns, @dictionary.patterns.size - 1)
}

fn Builder.add_weak(edit self, row: Row) {
  [_, pattern_name, shape_text, kind_name] = row.cells else panic("a weak row has four columns")
  pattern = @find_pattern(row, pattern_name)
  kind = @find_kind(row, kind_name)
  shapes.include_letters(edit @dictionary.keyboard, row, shape_text)
  weak.add_row(edit @dictionary.patterns[pattern], row, kind, @dictionary.roots)
}

fn Builder.find_kind(self, row: Row, name: Str) -> KindId {
  @kind_ids.get(name) else fail row.mistake("{name} isn't in [kinds]")
}

fn Builder.find_root(self, row: Row, name: Str) -> RootId {
  @dictionary.root_ids.get(radicals_of(name)) else fail row.mistake("{name} isn't in [roots]")
}

fn Builder.find_pattern(self, row: Row, name: Str) -> PatternId {
  @pattern_ids.get(name) else fail row.mistake("{name} isn't in [patterns]")
}

// Finds a pattern, and checks that it has a place for each of the root's radicals.
fn Builder.pattern_for(self, row: Row, name: Str, root: RootId) -> PatternId {
  pattern = @find_pattern(row, name)
  needed = @dictionary.patterns[pattern].radical_count
  if needed != @dictionary.roots[root].radicals.size {
    fail row.mistake("the pattern {name} needs a root with {needed} consonants")
  }

  pattern
}

fn Builder.add_word(edit self, row: Row) {
  [root_name, pattern_name, meaning] = row.cells else panic("a word has three columns")
  root = @find_root(row, root_name)
  @define(row, :regular(root, @pattern_for(row, pattern_name, root)), meaning)
}

fn Builder.add_irregular(edit self, row: Row, regular_letters: Set<Text>) {
  [text, root_name, pattern_name, kind_name, meaning] =
    row.cells else panic("an irregular form has five columns")
  if spelling.skeleton(text).is_empty() { fail row.mistake("a form needs more than short vowels") }
  root = @find_root(row, root_name)
  pattern = if pattern_name == "-" { none } else { some(@pattern_for(row, pattern_name, root)) }
  alphabet.include(edit @dictionary.keyboard, row, :form, text, regular_letters)
  form = Irregular { text, root, pattern, kind: @find_kind(row, kind_name) }
  id = @irregular_ids.get_or_insert(form, IrregularId(@dictionary.irregulars.size))
  @define(row, :irregular(id), meaning)
  @dictionary.irregulars.push(form)
}

fn Builder.define(edit self, row: Row, stem: Stem, meaning: Str) {
  if @dictionary.words.has(stem) {
    fail row.mistake("this word is listed twice. Put all of its meanings on one line")
  }

  @dictionary.add_word(stem, meaning)
}
