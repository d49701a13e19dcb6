// Where the student is, and what she can do from there. This module knows nothing of the screen.
import ./dictionary { Dictionary, Reading, RootId, Stem, Topic }

// A page of the dictionary. `words` is shared, since the app's state is copied for each key.
pub data Page { topic: Topic, words: Frozen<List<Reading>>, selected: Size }

pub data App {
  selected: Size = 0,
  // The pages that she has opened, so that she can go back. The last one is on the screen.
  pages: List<Page> = [],
}

// The page opens at the word that she came from, if it has that word.
fn Page.new(dictionary: Dictionary, topic: Topic, origin: Stem?) -> Page {
  words = dictionary.words_on(topic).map(stem => dictionary.headword(stem))
  selected = words.find_where(word => origin == word.stem) else 0
  Page { topic, words: Frozen.of(words), selected }
}

pub fn App.selected_word(self) -> read Reading? {
  page = try @pages.last()
  page.words.get(page.selected)
}

pub fn App.open_family(edit self, dictionary: Dictionary) {
  if @selected_word()?.stem is some(stem) {
    @open(dictionary, :family(dictionary.root_of(stem)), stem)
  } else if @pages.is_empty() and @selected < dictionary.roots.size {
    @open(dictionary, :family(RootId.at(dictionary.roots, @selected)), none)
  }
}

pub fn App.open_pattern(edit self, dictionary: Dictionary) {
  stem = @selected_word()?.stem else return
  pattern = dictionary.pattern_of(stem) else return
  @open(dictionary, :pattern(pattern), stem)
}

fn App.open(edit self, dictionary: Dictionary, topic: Topic, origin: Stem?) {
  if @pages.last()?.topic != topic { @pages.push(Page(dictionary, topic, origin)) }
}

pub fn App.go_back(edit self) { _ = @pages.pop() }
