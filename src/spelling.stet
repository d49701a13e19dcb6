// How a word may be spelled: in full, or with any of its short vowels left out.
//
// The short vowels are ASCII, so working on UTF-8 bytes never splits another letter.

pub fn is_short_vowel(letter: u8) -> Bool { letter is 'a' | 'i' | 'u' }
