// Where the student is, and what she can do from there. This module draws nothing.
import ./cells { Widths }
import ./dictionary { Dictionary, Reading, RootId, Stem, Topic }
import ./forms { entry_of, is_headword }
import ./keyboard { only_joins_marks }
import ./lookup
import ./spelling

// A page of the dictionary. Its words are shared, since the app's state is copied for each key.
pub data Page {
  topic: Topic,
  words: Frozen<List<Reading>>,
  // There may be thousands of words, which is too many to measure for each key.
  widths: Widths,
  selected: Size,
  // The possible form that she came from. It has no row here, so the page has to say why.
  unlisted: Reading?,
}

pub type Action = open_family | open_pattern | go_back | clear

pub type App {
  pub readonly typed: Text = "",
  // What her keys spell, in the letters of the tables.
  pub readonly word: Text = "",
  // What they spell without their printed capitals, if that has added a reading.
  pub readonly second_word: Text? = none,
  pub readonly readings: Frozen<List<Reading>> = Frozen.of([]),
  // A row of the readings, or of the list of roots that's shown while nothing is typed.
  pub selected: Size = 0,
  // The pages that she has opened, so that she can go back. The last one is on the screen.
  pub pages: List<Page> = [],
}

// The page lists every dictionary word with its root or pattern, and nothing else. No word is there
// in a spelling that a sound change has replaced.
spec fn Page.is_whole(self, dictionary: Dictionary) -> Bool {
  every stem: Stem {
    @words.value.any(word => entry_of(word.stem) == stem)
      == (dictionary.words.has(stem) and dictionary.belongs_on(@topic, stem))
  } and every word in @words.value { is_headword(dictionary, word) }
}

// A dictionary word is selected on the page, and a possible form is set apart to be labeled.
spec fn Page.is_opened_at(self, dictionary: Dictionary, stem: Stem) -> Bool {
  if dictionary.words.has(entry_of(stem)) {
    @unlisted is none
      and @words.value.get(@selected) is some(word)
      and entry_of(word.stem) == entry_of(stem)
  } else {
    @unlisted is some(word)
      and entry_of(word.stem) == entry_of(stem)
      and is_headword(dictionary, word)
  }
}

// The page opens at the word that she came from, if it has that word.
fn Page.new(dictionary: Dictionary, topic: Topic, origin: Stem?) -> Page {
  claim result.topic == topic and result.is_whole(dictionary)
  claim if origin is some(stem) and dictionary.belongs_on(topic, stem) {
    result.is_opened_at(dictionary, stem)
  }

  words = dictionary.words_on(topic).map(stem => dictionary.headword(stem))
  entry = origin.map(stem => stem.entry())
  row = words.find_where(word => entry == word.stem.entry())
  unlisted = if row is none { origin.map(stem => dictionary.headword(stem)) } else { none }
  widths = Widths(dictionary, words)
  Page { topic, words: Frozen.of(words), widths, selected: row else 0, unlisted }
}

// The readings are those of the keys that are in the input.
spec fn App.is_current(self, dictionary: Dictionary) -> Bool {
  @word.bytes == dictionary.keyboard.letters_of(@typed.char_list()) and every reading: Reading {
    @readings.value.has(reading) == lookup.is_found(dictionary, @typed.char_list(), reading)
  }
}

pub fn App.new(dictionary: Dictionary) -> App {
  claim result.is_current(dictionary)

  var app = App {}
  app.look_up(dictionary, "")
  app
}

// Takes what the input holds after an edit.
pub fn App.look_up(edit self, dictionary: Dictionary, typed: Str) {
  claim @is_current(dictionary)

  // **What she typed is kept,** except that marks may be joined to their letters.
  claim @typed == typed or only_joins_marks(typed, @typed)

  // **Pressing a short vowel only narrows,** wherever the cursor is.
  claim every at: Size {
    if (old self).is_current(dictionary)
        and dictionary.keyboard.adds_vowel((old @typed).char_list(), typed.char_list(), at) {
      every reading in @readings.value { (old @readings).value.has(reading) }
    }
  }

  prove every at: Size {
    if dictionary.keyboard.adds_vowel(@typed.char_list(), typed.char_list(), at) {
      spelling.narrows(
        dictionary.keyboard.letters_of(@typed.char_list()),
        dictionary.keyboard.letters_of(typed.char_list()),
      )
        and every reading: Reading {
          if lookup.is_found(dictionary, typed.char_list(), reading) {
            lookup.is_found(dictionary, @typed.char_list(), reading)
          }
        }
    }
  } by {
    dictionary.keyboard.vowel_narrows(@typed.char_list(), typed.char_list(), at)
    lookup.vowel_only_narrows(dictionary, @typed.char_list(), typed.char_list(), at)
  }

  // A letter and its mark may arrive as two characters, which are then joined. But not when she has
  // only changed short vowels, since an a in front of a stray macron would turn into a long vowel.
  is_vowel_edit = spelling.skeleton(dictionary.keyboard.letters(typed)) == spelling.skeleton(@word)
  @typed = if is_vowel_edit { typed } else { dictionary.keyboard.join_marks(typed) }
  found = lookup.of(dictionary, @typed.char_list())
  @word = found.word
  @second_word = found.second_word
  @readings = Frozen.of(found.readings)
  @selected = 0
}

pub fn App.is_listing_roots(self) -> Bool { @pages.is_empty() and @typed.is_empty() }

pub fn App.selected_word(self) -> read Reading? {
  if @pages.last() is some(page) { page.words.get(page.selected) } else { @readings.get(@selected) }
}

// What she can do from here.
pub fn App.actions(self, dictionary: Dictionary) -> List<Action> {
  var actions = List<Action>()
  if @family_link(dictionary) is not none { actions.push(:open_family) }
  if @pattern_link(dictionary) is not none { actions.push(:open_pattern) }
  if not @pages.is_empty() {
    actions.push(:go_back)
  } else if not @typed.is_empty() {
    actions.push(:clear)
  }

  actions
}

pub fn App.act(edit self, dictionary: Dictionary, action: Action) {
  claim if (old self).is_current(dictionary) { @is_current(dictionary) }

  // The family of any reading can be opened, and so can its pattern's page if it has a pattern.
  claim if (old @pages).is_empty() and (old @readings).value.get(old @selected) is some(reading) {
    match action {
      :open_family => @pages.size == 1
      :open_pattern => (@pages.size == 1) == (dictionary.pattern_of(reading.stem) is not none)
      :go_back | :clear => @pages.is_empty()
    }
  }

  // **A page that opens is whole,** and it's the page of the word that was selected.
  claim if @pages.size > (old @pages).size and @pages.last() is some(page) {
    page.is_whole(dictionary) and (page.topic is :family(_)) == (action is :open_family)
  }

  claim if @pages.size > (old @pages).size
      and not (old self).is_listing_roots()
      and (old self).selected_word() is some(word)
      and @pages.last() is some(page) {
    dictionary.belongs_on(page.topic, word.stem) and page.is_opened_at(dictionary, word.stem)
  }

  match action {
    :open_family => @open(dictionary, @family_link(dictionary))
    :open_pattern => @open(dictionary, @pattern_link(dictionary))
    :go_back => _ = @pages.pop()
    :clear => @look_up(dictionary, "")
  }
}

fn App.family_link(self, dictionary: Dictionary) -> Topic? {
  if @pages.last()?.topic is some(:family(_)) { return none }
  if @is_listing_roots() and @selected < dictionary.roots.size {
    return :family(RootId.at(dictionary.roots, @selected))
  }

  :family(dictionary.root_of(try @selected_word()?.stem))
}

fn App.pattern_link(self, dictionary: Dictionary) -> Topic? {
  if @pages.last()?.topic is some(:pattern(_)) { return none }
  :pattern(try dictionary.pattern_of(try @selected_word()?.stem))
}

fn App.open(edit self, dictionary: Dictionary, link: Topic?) {
  topic = link else return
  @pages.push(Page(dictionary, topic, @selected_word()?.stem))
}
