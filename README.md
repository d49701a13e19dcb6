# Arabic Root Finder

An Arabic dictionary is arranged by root, the few consonants that a family of words shares, so a
student has to work out a word's root before she can look it up. This terminal program does that for
her. She types a word in Latin letters, with or without its short vowels, and sees each **reading**:
a root, a pattern and any prefixes and suffixes that could produce it. From there she can open the
root's family, or cross to the other words on the same pattern. All that the program knows comes
from a file of tables that her teacher writes.

## Running it
Build the program, and start it with the small sample of tables that's built in:

    stet build
    tmp/main

Type `mktb`. A window of 80 columns by 24 rows then shows this:

    ╭ Arabic Root Finder ──────────────────────────────────────────────────────────╮
    │ mktb                                                                         │
    │ Keys: A=ā  I=ī  U=ū  H=ḥ  S=ṣ  D=ḍ  T=ṭ  Z=ẓ  '=ʾ  3=ʿ                       │
    ╰──────────────────────────────────────────────────────────────────────────────╯
    ╭ 14 readings ─────────────────────────────────────────────────────────────────╮
    │ Word     Root  Pattern Meaning                                               │
    │ maktab   k-t-b mafʿal  office, desk                                        ┃ │
    │ maktab-a k-t-b mafʿala library, bookshop                                   ┃ │
    │ maktab-u k-t-b mafʿal  office, desk · nominative                           ┃ │
    │ maktab-a k-t-b mafʿal  office, desk · accusative                           ┃ │
    │ maktab-i k-t-b mafʿal  office, desk · genitive                             ┃ │
    │ maktib   k-t-b mafʿil  possible form, not in the dictionary                ┃ │
    │ muktib   k-t-b mufʿil  possible form, not in the dictionary                ┃ │
    │ maktib-u k-t-b mafʿil  possible form, not in the dictionary · nominative   ┃ │
    │ maktib-a k-t-b mafʿil  possible form, not in the dictionary · accusative     │
    │ maktib-i k-t-b mafʿil  possible form, not in the dictionary · genitive       │
    │ muktib-u k-t-b mufʿil  possible form, not in the dictionary · nominative     │
    ╰──────────────────────────────────────────────────────────────────────────────╯
    ╭ Parts ───────────────────────────────────────────────────────────────────────╮
    │ word       maktab  office, desk                                              │
    │ root       k-t-b   writing                                                   │
    │ pattern    mafʿal  where it is done                                          │
    ╰──────────────────────────────────────────────────────────────────────────────╯
    ↑↓ select   Enter root's family   Tab same pattern   Esc clear   Ctrl-Q quit

The first reading, maktab, is selected, and the panel under the list explains its parts. A
**possible form** is one that the tables can build but the dictionary doesn't list, so it's given no
meaning. Press Enter to open the family of k-t-b, and Ctrl-Q to quit.

To use a teacher's tables in place of the sample, name their file, as in `tmp/main tables.txt`.

## For students
| Key | What it does |
|-|-|
| Up, Down, Page Up, Page Down | Select a reading or a word, or a root while nothing is typed |
| Enter | Open its root's family |
| Tab | Cross to the words on the same pattern |
| Esc | Go back, or clear the word |
| Ctrl-Q | Quit |

Try `ktb`, and then add vowels to make `kutb` and `kutib`, which narrows the list. Try
`wa-kitAbuhu`, `qultu`, `ash-sharAb` or `miktAb` too.

Only the short vowels a, i and u may be left out. The top of the screen lists the keys for letters
with marks, such as `A` for ā. Hyphens, spaces and invisible characters are ignored.

Prefixes are cyan, the root is yellow and underlined, the pattern is green, suffixes are magenta and
an irregular form is red. Where a sound has changed, the panel of parts also gives the regular stem,
or the affix as your teacher listed it.

### Words with capitals
You can copy a word with its capitals, such as `Dars` or `Al-Kitāb`. It's looked up both as it's
typed and without its **printed capitals**. Those begin the word, or follow a hyphen or a space, and
signs such as ʿ or 3 may stand in front of them. If the second lookup adds a reading, the top of the
screen gives both spellings, as in "= ḍars or dars". There are two limits, and you can get around
each by typing the capital small yourself:
- All the printed capitals become small together, and there's no third lookup with only some of
  them. So `Al-TAlib` finds nothing, while `Al-Ṭālib` and `al-TAlib` find al-ṭālib.
- Adding a short vowel never brings up a reading. So a word isn't looked up again if leaving out a
  short vowel would change how another key is read, as with the S of `Al-iSlAH`, or if a key for a
  short vowel would become another letter.

### Small windows
In a small window, the list of keys gives way to the selected reading. With the sample's words and
any number of keys, that reading is in sight, with its whole label if it has one, from 30 columns by
10 rows and from 60 by 8.

## For teachers
The tables are one UTF-8 text file, like this one. [src/sample.txt](src/sample.txt) is a fuller one
to copy. If there's a mistake, the program names its line and doesn't start.

    [keys]
    # key | letter
    A | ā

    [roots]
    # root | meaning
    k-t-b | writing
    q-w-l | saying

    [prefixes]
    # prefix | group | meaning
    wa | conjunction | and

    [suffixes]
    # suffix | group | meaning
    a  | subject | he
    at | subject | she

    [kinds]
    # kind | layout
    noun | conjunction? STEM
    past | conjunction? STEM subject

    [patterns]
    # name | shape | kind | description
    faʿala | 1a2a3 | past | past verb
    fāʿil  | 1ā2i3 | noun | one who does it

    [words]
    # root | pattern | meaning
    k-t-b | faʿala | to write
    k-t-b | fāʿil  | writer

    [irregular]
    # form | root | pattern | kind | meaning
    qāʾil | q-w-l | fāʿil | noun | speaker

- Use any transliteration whose short vowels are a, i and u, and whose long vowels aren't written by
  doubling those. A consonant may have two letters, as in `sh-r-b`.
- The signs `#` `,` `;` `/` `(` `)` and the Arabic comma and semicolon are never letters. Each is a
  mistake in a consonant, a shape, an affix, a join's spelling or sounds, an irregular form or a
  key's letter. So give a second spelling a row of its own, and a `#` comment a line of its own.
  Meanings, descriptions, names and the keys themselves may have these signs, but a line that begins
  with `#` is a comment.
- A **shape** has digits where the root's consonants go. Repeat a digit to double one: `1a22a3`.
- A **layout** puts groups of affixes in order around `STEM`. A word takes one affix from each
  group, or may skip a group that has a `?`. A kind can have several rows, and a row can name
  several kinds, with commas between them. Every group and every kind has to be used, so that a
  misspelled one is noticed.
- A word is listed under its kind's first layout, with the first affix of each group that it can't
  skip. So katab is listed as katab-a.
- An **irregular** form takes its kind's affixes. Write `-` for its pattern if it has none. Write
  names in small letters, as in `qāhira`, which students then find as `Al-Qāhira` too. A capital is
  a mistake there, unless a root, a shape or an affix has that capital as a letter.
- Any root on any pattern with as many consonants is a possible form. It has a meaning only if it's
  in `[words]`.

Two more tables describe sound changes, and both are optional. A spelling that they replace is no
longer found. The sample has the kinds and groups that these rows name.

### Weak roots

    [weak]
    # roots | pattern | shape | kind
    1-w-3 | faʿala | 1ā3   | past-long
    1-w-3 | faʿala | 1u3   | past-short
    1-2-2 | faʿala | 1a22  | past-long
    1-2-2 | faʿala | 1a2a2 | past-short

- **roots** has a place for each of the pattern's consonants. A consonant stands for itself, a
  place's own digit for any consonant, and an earlier place's digit for that consonant again. So
  `1-w-3` fits q-w-l, and `1-2-2` fits m-r-r. Here a digit is never a consonant.
- On that pattern, a root that fits takes the row's shape and kind in place of the regular ones.
  Rows with the same roots and pattern each give a stem, so these give qāl-a and qul-tu.
- If several `roots` fit, the earliest wins, with all its rows. So put an exception first, as in
  `ʿ-w-r | faʿala | 1a2i3 | past`. A row that no listed root takes is a mistake.
- The shape's digits are places in the root. It has to use every digit in `roots`.
- List the word once in `[words]`, by its root and pattern. All its stems have that meaning, and
  pages show it by its first row.
- The sample's weak rows cover only some roots and patterns, and anything else is spelled as if it
  were regular, or by a row that was meant for other roots. So when you add a weak root, open its
  family and check each word.

### Affixes that change beside a sound

    [joins]
    # affix | group | becomes | sounds
    al | article | ad  | before d
    al | article | adh | before dh
    al | article | al  | before d dh
    hu | owner   | hi  | after i ī y

- Write `before` for a prefix and `after` for a suffix, and then the sounds, with spaces and no
  commas between them. A row covers every meaning of that affix, in that group alone.
- Changes work outward from the stem. An affix meets the stem and any affixes between them, already
  changed and with all their vowels, so dars-i-hi is found even if the i isn't typed.
- Sounds are compared as plain letters, so d fits dhahab too. The longest sound that fits decides.
  To keep a row for d away from dh, give dh a row of its own.
- Each row that lists that sound gives one spelling, and there are no others. The third row keeps
  al-dars beside ad-dars. If no sound fits, the affix is unchanged.
- Pages use the first row that applies.

## Limits
- A digit in a shape is always a radical, which is one of the root's consonants. So 2 or 3 can't be
  a letter there, even if your transliteration uses it as one.
- A very long meaning can't be read to its end. The lists cut it short, and the panel of parts
  doesn't scroll.
- In a small window, the list of keys can hide the list of roots. It only gives way to a reading, so
  it keeps its rows while nothing is typed, or while a word has no reading.

## What's proved, and what's tested
`stet prove` checks the proofs, and `stet test --scripts` runs the tests.

These are proved for any tables and any word. Each names the functions whose claims carry it.
- **A lookup finds exactly the words that the tables can build** with the typed letters, apart from
  short vowels that were left out. Such a word is a listed irregular form, or a listed root on a
  pattern with as many consonants, with affixes that one of its kind's layouts allows. Weak rows and
  joins are applied, and the spellings that they replace aren't found.
  [src/forms.stet](src/forms.stet) defines this. See `readings.of`.
- **The second lookup only adds readings.** The list has all the readings of the word as it's typed.
  It also has those of the word with all its printed capitals made small, whatever else is in the
  dictionary, unless the limit on short vowels under "Words with capitals" applies. It has no
  others, so a word with no printed capital gets nothing more.
  [src/capitals.stet](src/capitals.stet) defines a printed capital. See `lookup.of`.
- **No reading is listed twice.** But two rows of the tables that spell the same word, such as the
  weak shapes `1a22` and `1a23` for `1-2-2`, give two readings. See `lookup.of`.
- **Pressing a short vowel never brings up a reading,** in either lookup, wherever the cursor is and
  whatever else has been typed. That covers a, i, u and any other key that types one of them.
  See `App.look_up`.
- **The input keeps what's typed,** except that it may join a letter and its marks into one
  character, as Unicode's composed form (NFC) does. That may take making a capital small. See
  `App.look_up`.
- **No meaning is invented.** In each row of a list of words, the colored letters spell that row's
  word. Its meaning is the dictionary's own, or else the label "possible form, not in the
  dictionary". Only the meanings of its own affixes may follow. A possible form at the top of a page
  is labeled too. See `show_table`, `show_stacked_word` and `show_unlisted` in `words_view`.
- **A page has all of its dictionary words, and nothing else.** A weak word is there by its first
  row, and no word is in a spelling that a sound change has replaced. See `App.act`.
- **Every reading's family can be opened.** A page that's opened from a word is that word's family
  or pattern. It has the word selected, or sets it apart if it's a possible form. See `App.act`.

The proofs start once the tables have been read and the text is in the input, and they stop before
anything is drawn. They don't rule out a crash or a slow lookup. These are only tested:
- Each row of the teacher's file means what it says, and a mistake is reported with its line. That
  includes which affixes a join covers, and that a changed one keeps its meaning. Made-up tables are
  compared with a model that writes out every word, and are tried damaged too.
- What's typed becomes the letters that were meant. A letter and its combining mark do get joined, a
  capital is read as a small letter, and hyphens, spaces and invisible characters are ignored.
- The limit on short vowels only holds back readings that a short vowel would bring up. That's
  compared with a model, on made-up tables whose keys each type one letter.
- A letter with a combining mark is told from a plain one, so a join's `before s` doesn't fit s̱.
- Each key does what it should. That includes Tab on a weak word, crossing from one page to another,
  and opening the right family from the list of roots.
- The screen lists the readings that were found, with one spelling or both at the top. On a narrow
  screen, long spellings are cut short there.
- The text fits on the screen, with every letter's marks. This is tried with words from the sample,
  and up to 255 more keys. From 30 columns by 10 rows and from 60 by 8, the selected reading has its
  whole meaning or label, though the longest words lose their last letters at 30 columns. From 30 by
  12, the selected word on a page has its whole meaning. From 45 by 12, every label in sight in the
  list is whole. A longer meaning than the sample's may be cut short, and so may the panel of parts.
- The readings are in order, each part has its color, and the root and pattern columns and the panel
  of parts are right.
- A page has each word only once, with the affixes that it should be listed with.
- Tables of 22,000 roots and 240,000 words work, with and without sound changes and capitals. That
  test prints its times, but its only limit on them is a stall of 30 seconds.
