# Reviews

## 2027-01-07, after printed capitals (2ae22b1)
**No bug found.** Five gaps that the notes allow can hurt a user, and are listed below.

Tried, in the built program on a terminal:
- The ticket's words, and 1,500 random forms of the sample with capitals, keys, hyphens and missing
  vowels, against a separate model of the ticket. Five lists were shorter, all by gap 1.
- Pastes with separate marks, line breaks, odd hyphens and invisible characters. Keys typed ahead,
  edits in the middle, undo, clicks, 200 pages deep and going back, and screens down to 1 by 1.
- Tables with a byte-order mark, CR LF, CR, separate marks, UTF-16 or escape codes, and tables that
  are empty, doubled or cut short. On the 240,000 words of test/large.py, no step took 0.4 s.

### For the owner to decide, worst first
1. **One more dictionary word can switch off the second lookup for a whole root.** Add the root
   `ḍ-r-s` and the word `ḍ-r-s | fiʿl | molar` to the sample. `Dars`, `Darasa` and `al-Dars` then
   give only possible forms of ḍ-r-s, and never "lesson" or "to study", since `Drs` finds ḍirs. So
   the ticket's first case fails as the dictionary grows. In the sample as it is, `Taṭlubu` finds
   nothing (`Tṭlb` finds aṭ-ṭalab), and nor do `ʿAmal` and `ʿAlam`. The screen never says that the
   capital is why. This is the first open question in NOTES.md, where the ticket clashes with "a
   short vowel only narrows". Should every word with a printed capital be looked up twice?
2. **A remark at the end of a join is read as more sounds.** Change the sample's row to
   `hu | owner | hi | after i ī y  # but not after a`. It's accepted, and then `kitāb-a-hu` finds
   nothing, while the wrong `kitāb-a-hi` is "book · accusative · his". README.md doesn't say that a
   comment needs a line of its own. `before m; b`, `before m/b` and `before m، b` (an Arabic comma)
   quietly lose the m, as `before m, b` used to. Should a sign that no word has be a mistake there?
3. **One stray comma in an affix turns off the comma check.** `al | article | am,ab | before m, b`
   is accepted, since `am,ab` makes the comma a letter. Then `am-maktab`, `ab-bayt` and `al-bayt`
   all find nothing. Should a comma in a join's own spelling count?
4. **A word typed with keys can be lost after `Al-`.** `Al-'aHkAm` finds nothing, while `al-'aHkAm`
   has 4 readings. This is the second open question, and here too the screen gives no hint.
5. **Two weak rows can list one word twice.** With `1-2-2 | faʿala | 1a23 | past-long` added to the
   sample, `marra` begins with marr-a "to pass" and marr-a "to pass · he". Should the second row be
   a mistake, as the same shape written twice is?

## 2027-01-07, second review of the same code (241e11f)
**No bug found.** This one looked at what a teacher might add to the sample, and at the pages. Seven
more gaps that the notes allow can hurt a user, and are listed below.

Tried, in the built program on a terminal:
- Every family from the list of roots, and Tab, Enter and back on all 157 words that have a pattern,
  against the sample's own rows. 5,600 random keys and resizes, checking the selection each time.
- About 30 additions to the sample: names, doubly weak roots, roots of two and five consonants, odd
  keys, digits as letters, long meanings, and meanings with tabs or in other scripts.
- Tables through a link or a pipe, no terminal, Ctrl-Z with a resize, and a closed terminal.
- 8,000 roots with 6,000 weak rows and 16,000 irregular forms. It starts in under a second, and a
  pattern's page takes 0.4 s.

### For the owner to decide, worst first
1. **The sample's weak rows spell a doubly weak root wrongly, with its meaning.** Add the root
   `r-w-y` and `r-w-y | faʿala | to tell`. The real word, `rawā`, finds nothing, and the family
   lists rāy-a, "to tell", since `1-w-3` comes before `1-2-y`. Likewise w-f-y gives ya-fiy-u and not
   yafī. That's "the earliest wins", but teachers are told to copy the sample, and nothing warns
   them. Should the sample have rows for such roots?
2. **A name that's listed with its capital is lost as it's printed.** Add the root `q-h-r` and the
   irregular form `Qāhira | q-h-r | - | noun | Cairo`. `Al-Qāhira` and `al-qāhira` give only
   "possible form, not in the dictionary", and `al-Qāhira` finds Cairo. Joins miss such a name too:
   with `Rūm` listed, `ar-Rūm` finds nothing. Should README.md tell teachers to write names small?
3. **A long meaning can't be read to its end.** Give katab-a a meaning of 450 characters, as a
   printed dictionary might. At 80 by 24, it's cut short in the list, in the panel of parts and on
   its family's page, and the panel doesn't scroll. At 80 by 12, 60 characters are too many.
   README.md's "whole meaning" from 30 by 12 was tried only with the sample's short ones.
4. **Two spellings in one cell lose both.** The irregular form `niswa/niswān` (or `niswa,niswān`)
   is accepted as one word. Then `niswān` finds nothing, and `niswa` only a possible form. The same
   goes for the suffixes `hā/ha` and `a(h)`. A key can be lost as quietly: `3 | ‘` types a ‘ that no
   word has, though the same ‘ in a root is reported. Should these be mistakes?
5. **A digit that's meant as a letter becomes a radical.** README.md allows any transliteration.
   With 2 for hamza, the shape `1a2ā2i3` is accepted, and r-s-l's "letters" is listed as rasāsil,
   while `rasā2il` finds nothing. Should README.md rule out digits as letters?
6. **The list of keys can push a label off a small screen.** With 16 letters on keys in place of the
   sample's 10, `miktAb` at 30 by 12 ends at "possible form, not in". With 20, miktāb has no label at
   all. In the sample itself, the panel of parts cuts its copy of the label (a possible form of
   `fstktbhm`, at 60 by 14), so README.md's "every label in sight is whole" holds only for the list.
7. **An irregular form that's repeated with another kind is listed twice.** With
   `nisāʾ | n-s-w | - | person | women` added, the readings and the family each have two rows that
   look the same. A teacher who wants a second set of affixes could well write that.
