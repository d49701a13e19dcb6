# Notes

## Open questions about the spec
- **Does a join's spelling count as an affix, when it comes to capitals in an irregular form?** It's
  taken to, since it's a spelling of one. So with `al | article | aR | before R`, the form `Rūm` is
  accepted. A capital that's only in a join's sounds, or in a key's letter, doesn't count.

## Rules that must always hold
1. The colored parts of every reading spell the word that I typed, either as it stands or with its
   printed capitals made small, apart from short vowels that I left out. Every part comes from my
   teacher's tables.
2. Adding a short vowel never brings up a reading that wasn't there before.
3. A form that isn't in the dictionary says so, and never gets a meaning.
4. If the tables can produce my word, with its sound changes, I see that reading, once.
5. A root's family and a pattern's page have all of their dictionary words, and nothing else.
6. A mistake in the tables is reported with its line, and never quietly skipped.
7. A spelling that a sound change has replaced is never offered, as a reading or on a page.
8. The input alters what I type only by joining marks to their letters, which may take making a
   capital small.
9. The second lookup never takes away a reading. A word with no printed capital gets nothing from
   it, and is no slower for it.

## Other rules
- The teacher's tables decide the transliteration. Only the short vowels are fixed, as a, i and u,
  and all else has to be typed: doubling, long vowels, and a first hamza if the tables write it.
- The a, i or u of a long vowel that's written with two signs may be left out, so kbyr finds kabiyr
  and kt:b finds kita:b.
- A root that the teacher never listed isn't guessed.
- Dictionary words come before possible forms. Within each, headwords come before inflected forms,
  and those with fewer affixes first.
- "In the dictionary" is about the stem. An inflected word shows its headword's meaning and each
  affix's meaning side by side, and they're never merged into a translation.
- An irregular form doesn't hide the regular one, which still appears as a possible form.
- Only the sound changes in [weak] and [joins] are applied. A weak row replaces the regular stem on
  its own pattern, and leaves irregular forms as they are. Which `roots` is earliest is decided for
  each pattern by itself.
- A weak stem's pattern is shown as "faʿala, weak", and the panel of parts gives its regular stem. A
  changed affix keeps its color and meaning, and the panel gives its listed spelling.
- A plain letter with a combining mark is another letter, so `before s` fits sh but not s̱, and an H
  in a root doesn't allow H̱ in an irregular form.
- A sound needn't occur in any word.
- Punctuation is also refused by name in a weak row's `roots`, in the affix that a join names, and
  in the root of a word or an irregular form. It's looked for before the rows' other mistakes.
- A weak shape can't have only short vowels, and nor can an irregular form.
- Weak shapes are compared as they're written, so for `1-2-2`, `1a22` and `1a23` each give a
  reading.
- A prefix never meets the suffixes, nor a suffix the prefixes, even if a sound is longer than the
  stem. If a prefix and a suffix share their letters and group name, "before" or "after" picks one.
- A word's headword is the spelling that its pages list: its first weak row, and for each affix the
  first row of [joins] that applies. Any other is shown as inflected, with its affixes' meanings.
- "aa" is two short vowels, and never ā. Otherwise a short vowel could bring up new readings.
- A combining mark joins the letter before it as soon as it's typed or pasted, and the cursor then
  goes to the end. But a short vowel that's put in front of a stray mark stays apart from it until
  a letter other than a short vowel changes, by rule 2, and the screen points to the mark.
- Hyphens and spaces of every kind, and invisible characters, are ignored in a typed word. They're
  mistakes in a key's letter, a consonant, a shape, an affix, a sound or an irregular form.
- A capital counts as a small letter, unless it's a teacher's key or a letter in the tables.
- A printed capital begins the word, or follows a hyphen or a space, and signs that have no capital
  may stand in front of it. That goes by the key that's pressed, so 3 and invisible characters are
  such signs, and ẖ isn't. A dash that's a teacher's key is a sign too, and not a hyphen.
- Every word with a printed capital is looked up again with all of them made small, whatever it
  finds as typed. Both lookups make one list, and on a tie a reading as typed comes first.
- By rule 2, there's no second lookup if leaving out short vowels would change how it reads another
  key, so `Al-iSlAH` doesn't find al-iṣlāḥ. Nor is there one if a key for a short vowel would turn
  into another letter.
- A printed capital takes its mark with it, so H̱ is read as ẖ even if the tables have both.
- The top of the screen gives the second spelling only if it added a reading.
- Roots and words keep the teacher's order, and irregular forms come after the regular ones.
- If a table of words would cut a meaning short, and has less room for it than the label needs, each
  meaning goes under its word. On a short screen, the panel of parts gives way to the list.
- The list of keys gives up just the rows that the selected reading needs for its word and its
  meaning or label, and ends in an ellipsis if it's cut. The affixes' meanings get no room from it.
  While nothing is typed, or a word has no reading, it keeps its rows.
- A page that's opened from a possible form says at its top that the form isn't in the dictionary.
- Only the first mistake in the tables is reported, and the exit code is 1. Repeated roots, patterns,
  words, keys and affixes are mistakes. So are a group of affixes that no kind uses and a kind that
  no pattern, weak row or irregular form has, since those are most likely misspelled.
- In [weak] and [joins], these are mistakes: an unknown pattern, kind, group or affix; the wrong
  number of places; a misplaced or missing digit; a weak row that no listed root takes; the same
  shape twice for one `roots` and pattern; the wrong one of "before" and "after"; an empty column or
  no sounds; and the same spelling twice for one affix and sound, even within a row.
- In the tables, a combining mark needs a letter in front of it, so no key stands for a mark alone.
- The tables' lines end in LF or CR LF. Any other line break inside a line, even in a comment, is a
  mistake. A file that isn't UTF-8 is refused as a whole, with no line named.
