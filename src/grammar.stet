// Reads the tables that say which prefixes and suffixes each kind of word takes, and how they
// change beside a sound.
import unicode
import ./alphabet
import ./dictionary { Affix, AffixId, Choice, Dictionary, Join, Kind, KindId, Layout, Slot }
import ./rows { Column, Row, Rows, Table }

// A group is named within its table, so prefixes and suffixes may use the same name.
type GroupName = (Table, Text)

type Group { first_row: Row, choices: List<Choice> = [], is_used: Bool = false }

// Adds the affixes and the kinds to the dictionary, and returns the kinds by their names.
pub fn read(edit dictionary: Dictionary, all: Rows) -> Map<Text, KindId> {
  var groups = read_affixes(edit dictionary, all), kind_ids = Map<Text, KindId>()
  for row in all.of(:kinds) {
    [_, layout_text] = row.cells else panic("a kind has two columns")
    layout = read_layout(row, layout_text, edit groups)
    for name in kind_names(row) {
      if name.is_empty() { fail row.mistake("a kind's name is missing beside a comma") }
      id = kind_ids.get_or_insert(name, KindId(dictionary.kinds.size))
      if Int(id) == dictionary.kinds.size { dictionary.kinds.push(Kind { layouts: [] }) }
      dictionary.kinds[id].layouts.push(layout)
    }
  }

  // An unused group is most likely a misspelled one, whose affix would silently never be found.
  for (_, name), group in groups {
    if not group.is_used {
      fail group.first_row.mistake("no row of [kinds] uses the group {name}")
    }
  }

  kind_ids
}

fn kind_names(row: Row) -> List<Text> {
  [names, _] = row.cells else panic("a kind has two columns")
  names.split(',').map(name => Text(unicode.trim(name)))
}

// An unused kind is most likely a misspelled one, whose layout the real kind would silently lack.
pub fn check_kinds_are_used(dictionary: Dictionary, all: Rows, kind_ids: Map<Text, KindId>) {
  var used = Set.of(dictionary.patterns.map(pattern => pattern.kind))
  for pattern in dictionary.patterns { used.extend(pattern.weak.map(weak => weak.kind)) }
  used.extend(dictionary.irregulars.map(form => form.kind))
  for row in all.of(:kinds) {
    for name in kind_names(row) {
      if kind_ids.get(name) is some(id) and used.has(id) { continue }
      fail row.mistake("no pattern or irregular form has the kind {name}")
    }
  }
}

fn read_affixes(edit dictionary: Dictionary, all: Rows) -> Map<GroupName, Group> {
  // An affix that's in several groups gets one id, so that it doesn't give the same reading twice.
  var ids = Map<Affix, AffixId>(), groups = Map<GroupName, Group>()
  for (table, column) in [(Table.prefixes, Column.prefix), (Table.suffixes, Column.suffix)] {
    for row in all.of(table) {
      [text, group_name, meaning] = row.cells else panic("an affix has three columns")
      alphabet.include(edit dictionary.keyboard, row, column, text)
      id = ids.get_or_insert(Affix { text, meaning }, AffixId(ids.size))
      edit group = groups.get_or_insert((table, group_name), Group { first_row: row })
      if group.choices.any(choice => choice.affix == id) {
        fail row.mistake("{text} is listed twice")
      }

      group.choices.push(Choice { affix: id })
    }
  }

  dictionary.affixes = ids.keys()
  for row in all.of(:joins) { read_join(edit dictionary, row, edit groups, edit ids) }
  groups
}

// Adds a row's joins to every meaning of its affix in its group.
fn read_join(
  edit dictionary: Dictionary,
  row: Row,
  edit groups: Map<GroupName, Group>,
  edit ids: Map<Affix, AffixId>,
) {
  [text, group_name, becomes, sounds_text] = row.cells else panic("a join has four columns")
  (table, sounds) = read_sounds(dictionary, row, sounds_text)
  check_affix(dictionary, row, groups, table)
  alphabet.include(edit dictionary.keyboard, row, :becomes, becomes)
  edit group = groups.get((table, group_name)) else panic("the affix was found in this group")
  for edit choice in group.choices {
    listed = dictionary.affixes[choice.affix]
    if listed.text != text { continue }
    spelling = if becomes == text {
      listed
    } else {
      Affix { ..listed, text: becomes, changed_from: text }
    }

    id = ids.get_or_insert(spelling, AffixId(ids.size))
    if Int(id) == dictionary.affixes.size { dictionary.affixes.push(spelling) }
    for sound in sounds {
      join = Join { sound, becomes: id }
      if choice.joins.has(join) {
        fail row.mistake("{becomes} is listed twice for {text} and {sound}")
      }

      choice.joins.push(join)
    }
  }
}

// Reads a column such as "after i ī y", whose first word says which table the affix is in.
fn read_sounds(dictionary: Dictionary, row: Row, text: Str) -> (Table, List<Text>) {
  words = unicode.words(text)
  table = match words {
    ["before", _, ..] => Table.prefixes
    ["after", _, ..] => Table.suffixes
    else => fail row.mistake("write before or after, and then the sounds, as in: after i ī y")
  }

  // A sound needn't occur in any word, so its letters aren't added to the alphabet.
  for sound in words[1..] { alphabet.check(dictionary.keyboard, row, :sounds, sound) }
  (table, words[1..].map(sound => Text(sound)))
}

// Checks that a join's affix is in its group, and in the table that its sounds are written for.
fn check_affix(dictionary: Dictionary, row: Row, groups: Map<GroupName, Group>, table: Table) {
  [text, group_name, _, _] = row.cells else panic("a join has four columns")
  with_group = [Table.prefixes, Table.suffixes].filter(side => groups.has((side, group_name)))
  with_affix = with_group.filter(side => {
    groups[(side, group_name)].choices.any(choice => dictionary.affixes[choice.affix].text == text)
  })

  if with_group.is_empty() {
    fail row.mistake("no prefix or suffix has the group {group_name}")
  }

  if with_affix.is_empty() { fail row.mistake("{text} isn't in the group {group_name}") }
  if with_affix.has(table) { return }
  advice = if table is :suffixes { "prefix, so write before" } else { "suffix, so write after" }
  fail row.mistake("{text} is a {advice}")
}

// Reads a layout such as "conjunction? STEM subject object?".
fn read_layout(row: Row, text: Str, edit groups: Map<GroupName, Group>) -> Layout {
  names = unicode.words(text)
  if names.count(name => name == "STEM") != 1 { fail row.mistake("a layout needs STEM, once") }

  var layout = Layout { prefixes: [], suffixes: [] }, table = Table.prefixes
  for marked in names {
    if marked == "STEM" {
      table = :suffixes
      continue
    }

    name = marked.trim_suffix("?")
    edit group =
      groups.get((table, name)) else fail row.mistake("[{table.name}] has no group {name}")
    group.is_used = true
    edit slots = if table is :prefixes { layout.prefixes } else { layout.suffixes }
    slots.push(Slot { choices: group.choices, is_optional: marked.ends_with("?") })
  }

  layout
}
