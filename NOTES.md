# Notes

## Open questions about the spec
There are none.

## Rules that must always hold
1. The colored parts of every reading spell the word that I typed, either as it stands or with its
   printed capitals made small, apart from short vowels that I left out. Every part comes from my
   teacher's tables.
2. Adding a short vowel never brings up a reading that wasn't there before.
3. A form that isn't in the dictionary says so, and never gets a meaning.
4. If the tables can produce my word, with its sound changes, I see that reading, once.
5. A root's family and a pattern's page have all of their dictionary words, and nothing else.
6. A mistake in the tables is reported with its line, and never quietly skipped.
7. A spelling that a sound change has replaced is never offered, as a reading or on a page.
8. The input alters what I type only by joining marks to their letters, which may take making a
   capital small.
9. The second lookup never takes away a reading. A word with no printed capital gets nothing from
   it, and is no slower for it.

## Other rules
- **Vowels.** Doubling, long vowels and a first hamza that the tables write all have to be typed,
  and "aa" is two short vowels, never ā. But the a, i or u of a long vowel that's written with two
  signs may be left out, so kbyr finds kabiyr and kt:b finds kita:b.
- **Marks.** A letter with a combining mark is another letter, so `before s` fits sh but not s̱. A
  mark joins the letter before it as soon as it's typed or pasted, and the cursor then goes to the
  end. But by rule 2, a short vowel that's put in front of a stray mark stays apart from it until a
  letter other than a short vowel changes, and the screen points to the mark.
- **Capitals.** A typed capital counts as a small letter, unless it's a teacher's key or a letter in
  the tables. Whether it's a printed one goes by the keys that are pressed: 3, an invisible
  character and a dash that's a teacher's key are signs, and ẖ isn't. A printed capital takes its
  mark with it, so the second lookup reads H̱ as ẖ even if the tables have both.
- **Order.** Dictionary words come before possible forms. Within each, headwords come before
  inflected forms, then those with fewer affixes, and on a tie a reading as typed comes before one
  from the second lookup. The list of roots and the pages keep the teacher's order, with irregular
  forms after the regular ones.
- **Inflected words.** "In the dictionary" is about the stem. Any spelling but the one that a word's
  pages list is inflected. It shows the headword's meaning and each affix's side by side, and
  they're never merged into a translation.
- **Irregular forms.** One doesn't hide the regular form, which still appears as a possible form.
- **Weak rows.** Which `roots` is earliest is decided for each pattern by itself. A weak stem's
  pattern is shown as "faʿala, weak".
- **Joins.** A sound needn't occur in any word. A prefix never meets the suffixes, nor a suffix the
  prefixes, even if a sound is longer than the stem. If a prefix and a suffix share their letters
  and group name, "before" or "after" picks one.
- **Small windows.** If a table of words would cut a meaning short, and has less room for it than
  the label needs, each meaning goes under its word. The panel of parts gives way to the list. The
  list of keys gives up just the rows that the selected reading needs for its word and its meaning
  or label, but none for its affixes' meanings, and ends in an ellipsis if it's cut.
- **Mistakes.** Only the first mistake in the tables is reported, and the exit code is 1. A file
  that isn't UTF-8 is refused as a whole, with no line named. Beside those in README.md, these are
  mistakes:
  - A line break other than LF or CR LF inside a line, even in a comment.
  - Punctuation in a weak row's `roots`, in the affix that a join names, or in the root of a word or
    an irregular form. All punctuation is looked for before the rows' other mistakes, and is named.
  - A hyphen, a space, an invisible character, or a mark with no letter in front of it, in a key's
    letter, a consonant, a shape, an affix, a sound or an irregular form.
  - A capital in an irregular form that no root, shape or affix has with the same marks, so H
    doesn't allow H̱. A join's spelling counts as an affix, but its sounds and a key's letter don't.
  - A weak shape or an irregular form that has only short vowels.
  - A repeated root, pattern, word, key or affix, the same shape twice for one `roots` and pattern,
    or the same spelling twice for one affix and sound, even within a row.
  - An unknown pattern, kind, group or affix, an empty column, the wrong number of places, a
    misplaced or missing digit, the wrong one of "before" and "after", or a join with no sounds.
