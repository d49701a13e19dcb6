// What the screen shows, and what each key does.
import extra/term_ui as ui
import ./app { App, Page }
import ./dictionary { Dictionary, Topic }
import ./words_view

// This runs again after every key, so it changes the state only inside a handler.
pub fn show(dictionary: Dictionary, edit app: App) {
  depth = app.pages.size

  // Each page is a component of its own, so that it doesn't inherit another's scrolling.
  ui.component("page {depth}", () => {
    if depth == 0 {
      root_list(dictionary, edit app)
    } else {
      page_list(dictionary, edit app.pages[depth - 1])
    }
  })

  if app.selected_word() is some(word) { words_view.explain(dictionary, word) }
  handle_keys(dictionary, edit app)
  ui.key_help()
}

fn handle_keys(dictionary: Dictionary, edit app: App) {
  topic = app.pages.last()?.topic
  if topic is not some(:family(_)) and ui.is_pressed(:enter, help: "root's family") {
    app.open_family(dictionary)
  }

  has_pattern = app.selected_word() is some(word) and dictionary.pattern_of(word.stem) is not none
  can_cross = has_pattern and topic is not some(:pattern(_))
  if can_cross and ui.is_pressed(:tab, help: "same pattern") { app.open_pattern(dictionary) }
  if topic is not none and ui.is_pressed(:escape, help: "back") { app.go_back() }
  if ui.is_pressed(:char('q'), mods: :ctrl, help: "quit") { ui.quit() }
}

fn root_list(dictionary: Dictionary, edit app: App) {
  columns = [ui.TableColumn { title: "Root", width: :fit }, ui.TableColumn { title: "Meaning" }]
  ui.panel("Roots", padding: (1, 0), () => {
    count = dictionary.roots.size
    app.selected = ui.table_list(
      "roots",
      columns,
      count,
      app.selected,
      takes_focus: false,
      (row, column) => {
        root = dictionary.roots[row]
        if column == 0 { ui.label(root.name()) } else { ui.label(root.meaning) }
      },
    )
  })
}

fn title_of(dictionary: Dictionary, topic: Topic) -> Text {
  match topic {
    :family(id) => "Family of {dictionary.roots[id].name()}: {dictionary.roots[id].meaning}"
    :pattern(id) => "Pattern {dictionary.patterns[id].name}: {dictionary.patterns[id].description}"
  }
}

fn page_list(dictionary: Dictionary, edit page: Page) {
  ui.panel(title_of(dictionary, page.topic), height: :fill, padding: (1, 0), () => {
    if page.words.is_empty() {
      ui.text("The dictionary has no words here yet.")
    } else {
      page.selected = words_view.list(dictionary, page.words.value, page.selected)
    }
  })
}
