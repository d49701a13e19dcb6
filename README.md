# Arabic Root Finder

Type a transliterated Arabic word, with or without its short vowels, and see every root and pattern
that could produce it, split into colored parts. From any reading, open the root's family, or cross
to the other words on the same pattern.

    stet build
    tmp/main              # with a small built-in sample
    tmp/main tables.txt   # with the teacher's tables

## For students
Try `ktb`, and then add vowels to make `kutb` and `kutib`. Try `wa-kitAbuhu`, `qAlat` or `miktAb`.

Only the short vowels a, i and u may be left out. The top of the screen lists the keys for letters
with marks, such as `A` for ā. Prefixes are cyan, the root is yellow and underlined, the pattern is
green, suffixes are magenta and an irregular form is red.

| Key | What it does |
|-|-|
| Up, Down, Page Up, Page Down | Select a reading or a word, or a root while nothing is typed |
| Enter | Open its root's family |
| Tab | Cross to the words on the same pattern |
| Esc | Go back, or clear the word |
| Ctrl-Q | Quit |

## For teachers
The tables are one UTF-8 text file, like this one. [src/sample.txt](src/sample.txt) is a fuller one
to copy. If there's a mistake, the program names its line and doesn't start.

    [keys]
    # key | letter
    A | ā

    [roots]
    # root | meaning
    k-t-b | writing
    q-w-l | saying

    [prefixes]
    # prefix | group | meaning
    wa | conjunction | and

    [suffixes]
    # suffix | group | meaning
    a  | subject | he
    at | subject | she

    [kinds]
    # kind | layout
    noun | conjunction? STEM
    past | conjunction? STEM subject

    [patterns]
    # name | shape | kind | description
    faʿala | 1a2a3 | past | past verb
    fāʿil  | 1ā2i3 | noun | one who does it

    [words]
    # root | pattern | meaning
    k-t-b | faʿala | to write
    k-t-b | fāʿil  | writer

    [irregular]
    # form | root | pattern | kind | meaning
    qāl | q-w-l | faʿala | past | to say

- Use any transliteration whose short vowels are a, i and u, and whose long vowels aren't written by
  doubling those. A consonant may have two letters, as in `sh-r-b`.
- A **shape** has digits where the root's consonants go. Repeat a digit to double one: `1a22a3`.
- A **layout** puts groups of affixes in order around `STEM`. A word takes one affix from each
  group, or may skip a group that has a `?`. A kind can have several rows, and a row can name several
  kinds, with commas between them.
- A word is listed under its kind's first layout, with the first affix of each group that it can't
  skip. So katab is listed as katab-a.
- An **irregular** form takes its kind's affixes. Write `-` for its pattern if it has none.
- Any root on any pattern with as many consonants is a possible form. It has a meaning only if it's
  in `[words]`.

## What's proved, and what's tested
These are proved for any tables and any word, in every lookup that finishes:
- A reading's parts spell the word, apart from short vowels that were left out. Their letters are
  those of the tables' affixes, around a root in a pattern or a listed irregular form.
- Adding a short vowel anywhere in the word never brings up a new reading.
- The meaning that's looked up for a form is the dictionary's own for that form. If it has none, the
  answer is the label "possible form, not in the dictionary".
- The list for a root's family or a pattern has all of its dictionary words, and nothing else.

These are only tested:
- That no reading is missed or repeated, that its affixes follow a layout, and that its pattern has
  room for its whole root. The search is compared with a model that writes out every word.
- Reading the teacher's file, turning keys into letters, the order of the readings, and the screen.
- Speed, on tables of 22,000 roots and 240,000 words.

That an id points to a row of its table is checked at run time.
