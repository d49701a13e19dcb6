// The readings of a typed word, and the rules that they keep.
import ./dictionary { Dictionary, Reading }
import ./parts
import ./search
import ./spelling

pub fn of(dictionary: Dictionary, typed: [u8]) -> List<Reading> {
  search.candidates(dictionary, spelling.skeleton(typed))
    .filter(reading => spelling.spells(typed, parts.joined(parts.of(dictionary, reading))))
}
