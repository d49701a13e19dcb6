// Splits a word into the parts that are shown in different colors.
import ./dictionary { Dictionary, Stem }

pub type Role = root | pattern

pub data Part { text: Text, role: Role }

pub fn of_stem(dictionary: Dictionary, stem: Stem) -> List<Part> {
  match stem {
    :regular(root, pattern) => dictionary.patterns[pattern].shape.map(segment => match segment {
      :letter(text) => Part { text, role: :pattern }
      :radical(at) => Part { text: dictionary.roots[root].radicals[at], role: :root }
    })
  }
}
