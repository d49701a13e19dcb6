// Lists characters from Unicode's own tables, and not by the program's tests for them.
import unicode

pub fn with_property(name: Str) -> List<Char> {
  ranges = unicode.property_ranges(name) else panic("Unicode has no property {name}")
  var found = List<Char>()
  for at in 0..ranges.size by 2 {
    for code in ranges[at]..=ranges[at + 1] { found.push(Char.of(u32(code)) else continue) }
  }

  found
}

// Every kind of hyphen and space, and every character that's invisible.
pub fn non_letters() -> List<Char> {
  ["Dash_Punctuation", "Space_Separator", "Default_Ignorable_Code_Point"].flat_map(with_property)
}
