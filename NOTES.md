# Notes

## Open questions about the spec
- **Which transliteration?** The spec names none, so the teacher's tables decide. Only the short
  vowels are fixed, as a, i and u.
- **May a student leave out more than short vowels?** Unvowelled Arabic also hides doubling, and
  spells ū and ī as w and y. The spec speaks only of short vowels, so all else has to be typed.
- **Should a root that the teacher never listed be guessed?** It isn't, since a reading has to come
  from the teacher's tables. A "possible form" is a listed root on a listed pattern.

## Rules that must always hold
1. The colored parts of every reading spell the word that I typed, apart from short vowels that I
   left out, and every part comes from my teacher's tables.
2. Adding a short vowel never brings up a reading that wasn't there before.
3. A form that isn't in the dictionary says so, and never gets a meaning.
4. If the tables can produce my word, I see that reading, once.
5. A root's family and a pattern's page have all of their dictionary words, and nothing else.
6. A mistake in the tables is reported with its line, and never quietly skipped.
