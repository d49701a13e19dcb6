# Notes

## Open questions about the spec
- **Which transliteration?** The spec names none, so the teacher's tables decide. Only the short
  vowels are fixed, as a, i and u.
- **May a student leave out more than short vowels?** Unvowelled Arabic also hides doubling, and
  spells ū and ī as w and y. The spec speaks only of short vowels, so all else has to be typed.
- **Should a root that the teacher never listed be guessed?** It isn't, since a reading has to come
  from the teacher's tables. A "possible form" is a listed root on a listed pattern.
- **What if a short vowel is put in front of a stray combining mark?** In Unicode, a and a macron are
  ā, so rule 4 would show kitāb and rule 2 forbids it. Rule 2 wins, since the spec gives it: the two
  stay apart until a letter other than a short vowel changes, and the screen points to the mark.
- **May the cursor go to the end when a mark is joined?** It does, so after a and a macron are typed
  in the middle of a word, the next letter lands at the end. The teacher's keys and letters that are
  one character don't move it. Keeping it in place would take an input of the program's own.
- **May the a, i or u of a long vowel that's written with two signs be left out?** It may, so kbyr
  finds kabiyr, as in unvowelled Arabic, but kt:b finds kita:b too. The tables would have to list
  their long vowels to tell these from short ones.
- **May a kind be declared before any pattern has it?** It may not, since it can't be told from a
  misspelled one, and rule 6 comes first. The teacher can put a # before its rows until then.

## Rules that must always hold
1. The colored parts of every reading spell the word that I typed, apart from short vowels that I
   left out, and every part comes from my teacher's tables.
2. Adding a short vowel never brings up a reading that wasn't there before.
3. A form that isn't in the dictionary says so, and never gets a meaning.
4. If the tables can produce my word, I see that reading, once.
5. A root's family and a pattern's page have all of their dictionary words, and nothing else.
6. A mistake in the tables is reported with its line, and never quietly skipped.

## Other rules
- Dictionary words come before possible forms. Within each, headwords come before inflected forms,
  and those with fewer affixes first.
- "In the dictionary" is about the stem. An inflected word shows its headword's meaning and each
  affix's meaning side by side, and they're never merged into a translation.
- An irregular form doesn't hide the regular one, which still appears as a possible form.
- No sound changes are applied. An assimilated article (ash-shams) or a weak root's form is found
  only if the tables list it, and a first hamza has to be typed if the tables write it.
- "aa" is two short vowels, and never ā. Otherwise a short vowel could bring up new readings.
- A combining mark joins the letter before it as soon as it's typed or pasted.
- Hyphens and spaces of every kind, and invisible characters, are ignored in a typed word. They're
  mistakes in a key's letter, a consonant, a shape, an affix or an irregular form.
- A capital counts as a small letter, unless it's a teacher's key or a letter in the tables.
- Roots and words keep the teacher's order, and irregular forms come after the regular ones.
- If a table of words would cut a meaning short, and has less room for it than the label needs, each
  meaning goes under its word. On a short screen, the panel of parts gives way to the list.
- A page that's opened from a possible form says at its top that the form isn't in the dictionary.
- Only the first mistake in the tables is reported, and the exit code is 1. Repeated roots, patterns,
  words, keys and affixes are mistakes. So are a group of affixes that no kind uses and a kind that
  no pattern or irregular form has, since those are most likely misspelled.
- In the tables, a combining mark needs a letter in front of it, so no key stands for a mark alone.
- The tables' lines end in LF or CR LF. Any other line break inside a line, even in a comment, is a
  mistake. A file that isn't UTF-8 is refused as a whole, with no line named.
