// Reads the tables that say which prefixes and suffixes each kind of word takes.
import unicode
import ./alphabet
import ./dictionary { Affix, AffixId, Dictionary, Kind, KindId, Layout, Slot }
import ./rows { Row, Rows, Table }

// A group is named within its table, so prefixes and suffixes may use the same name.
type GroupName = (Table, Text)

type Group { first_row: Row, affixes: List<AffixId> = [], is_used: Bool = false }

// Adds the affixes and the kinds to the dictionary, and returns the kinds by their names.
pub fn read(edit dictionary: Dictionary, all: Rows) -> Map<Text, KindId> {
  var groups = read_affixes(edit dictionary, all), kind_ids = Map<Text, KindId>()
  for row in all.of(:kinds) {
    [_, layout_text] = row.cells else panic("a kind has two columns")
    layout = read_layout(row, layout_text, edit groups)
    for name in kind_names(row) {
      if name.is_empty() { fail row.mistake("a kind's name is missing beside a comma") }
      id = kind_ids.get_or_insert(name, KindId(dictionary.kinds.size))
      if Int(id) == dictionary.kinds.size { dictionary.kinds.push(Kind { layouts: [] }) }
      dictionary.kinds[id].layouts.push(layout)
    }
  }

  // An unused group is most likely a misspelled one, whose affix would silently never be found.
  for (_, name), group in groups {
    if not group.is_used {
      fail group.first_row.mistake("no row of [kinds] uses the group {name}")
    }
  }

  kind_ids
}

fn kind_names(row: Row) -> List<Text> {
  row.cells[0].split(',').map(name => Text(unicode.trim(name)))
}

// An unused kind is most likely a misspelled one, whose layout the real kind would silently lack.
pub fn check_kinds_are_used(dictionary: Dictionary, all: Rows, kind_ids: Map<Text, KindId>) {
  var used = Set.of(dictionary.patterns.map(pattern => pattern.kind))
  for pattern in dictionary.patterns { used.extend(pattern.weak.map(weak => weak.kind)) }
  used.extend(dictionary.irregulars.map(form => form.kind))
  for row in all.of(:kinds) {
    for name in kind_names(row) {
      if kind_ids.get(name) is some(id) and used.has(id) { continue }
      fail row.mistake("no pattern or irregular form has the kind {name}")
    }
  }
}

fn read_affixes(edit dictionary: Dictionary, all: Rows) -> Map<GroupName, Group> {
  // An affix that's in several groups gets one id, so that it doesn't give the same reading twice.
  var ids = Map<Affix, AffixId>(), groups = Map<GroupName, Group>()
  for table in [Table.prefixes, Table.suffixes] {
    for row in all.of(table) {
      [text, group_name, meaning] = row.cells else panic("an affix has three columns")
      alphabet.include(edit dictionary.keyboard, row, text)
      id = ids.get_or_insert(Affix { text, meaning }, AffixId(ids.size))
      edit group = groups.get_or_insert((table, group_name), Group { first_row: row })
      if group.affixes.has(id) { fail row.mistake("{text} is listed twice") }
      group.affixes.push(id)
    }
  }

  dictionary.affixes = ids.keys()
  groups
}

// Reads a layout such as "conjunction? STEM subject object?".
fn read_layout(row: Row, text: Str, edit groups: Map<GroupName, Group>) -> Layout {
  names = unicode.words(text)
  if names.count(name => name == "STEM") != 1 { fail row.mistake("a layout needs STEM, once") }

  var layout = Layout { prefixes: [], suffixes: [] }, table = Table.prefixes
  for marked in names {
    if marked == "STEM" {
      table = :suffixes
      continue
    }

    name = marked.trim_suffix("?")
    edit group =
      groups.get((table, name)) else fail row.mistake("[{table.name}] has no group {name}")
    group.is_used = true
    edit slots = if table is :prefixes { layout.prefixes } else { layout.suffixes }
    slots.push(Slot { choices: group.affixes, is_optional: marked.ends_with("?") })
  }

  layout
}
