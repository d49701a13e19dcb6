# Reviews

## 2027-01-07, after printed capitals (2ae22b1)
**No bug found.** Five gaps that the notes allow can hurt a user, and are listed below.

Tried, in the built program on a terminal:
- The ticket's words, and 1,500 random forms of the sample with capitals, keys, hyphens and missing
  vowels, against a separate model of the ticket. Five lists were shorter, all by gap 1.
- Pastes with separate marks, line breaks, odd hyphens and invisible characters. Keys typed ahead,
  edits in the middle, undo, clicks, 200 pages deep and going back, and screens down to 1 by 1.
- Tables with a byte-order mark, CR LF, CR, separate marks, UTF-16 or escape codes, and tables that
  are empty, doubled or cut short. On the 240,000 words of test/large.py, no step took 0.4 s.

### For the owner to decide, worst first
1. **One more dictionary word can switch off the second lookup for a whole root.** Add the root
   `ḍ-r-s` and the word `ḍ-r-s | fiʿl | molar` to the sample. `Dars`, `Darasa` and `al-Dars` then
   give only possible forms of ḍ-r-s, and never "lesson" or "to study", since `Drs` finds ḍirs. So
   the ticket's first case fails as the dictionary grows. In the sample as it is, `Taṭlubu` finds
   nothing (`Tṭlb` finds aṭ-ṭalab), and nor do `ʿAmal` and `ʿAlam`. The screen never says that the
   capital is why. This is the first open question in NOTES.md, where the ticket clashes with "a
   short vowel only narrows". Should every word with a printed capital be looked up twice?
2. **A remark at the end of a join is read as more sounds.** Change the sample's row to
   `hu | owner | hi | after i ī y  # but not after a`. It's accepted, and then `kitāb-a-hu` finds
   nothing, while the wrong `kitāb-a-hi` is "book · accusative · his". README.md doesn't say that a
   comment needs a line of its own. `before m; b`, `before m/b` and `before m، b` (an Arabic comma)
   quietly lose the m, as `before m, b` used to. Should a sign that no word has be a mistake there?
3. **One stray comma in an affix turns off the comma check.** `al | article | am,ab | before m, b`
   is accepted, since `am,ab` makes the comma a letter. Then `am-maktab`, `ab-bayt` and `al-bayt`
   all find nothing. Should a comma in a join's own spelling count?
4. **A word typed with keys can be lost after `Al-`.** `Al-'aHkAm` finds nothing, while `al-'aHkAm`
   has 4 readings. This is the second open question, and here too the screen gives no hint.
5. **Two weak rows can list one word twice.** With `1-2-2 | faʿala | 1a23 | past-long` added to the
   sample, `marra` begins with marr-a "to pass" and marr-a "to pass · he". Should the second row be
   a mistake, as the same shape written twice is?
