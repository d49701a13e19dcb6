// What the screen shows, and what each key does.
import extra/term_ui as ui
import extra/tui
import ./app { Action, App, Page }
import ./cells { Widths }
import ./dictionary { Dictionary, Topic }
import ./keyboard { is_mark }
import ./spacing { padding, panel_columns, panel_rows }
import ./words_view

const no_reading_help = "No root, pattern or irregular form in the tables gives this word.\n\n"
  + "Only the short vowels a, i and u may be left out. Check the long vowels, the doubled "
  + "consonants and the letters with marks."

// On a short screen, a word's parts give way to the first rows of the list above them.
const rows_for_readings = 6
const rows_for_page = 10

const input_rows = 1

table shortcut(action: Action) -> (tui.Key, Str) {
  :open_family  => (:enter, "Enter root's family")
  :open_pattern => (:tab, "Tab same pattern")
  :go_back      => (:escape, "Esc back")
  :clear        => (:escape, "Esc clear")
}

// This runs again after every key, so it changes the state only inside a handler.
pub fn show(dictionary: Dictionary, edit app: App) {
  depth = app.pages.size

  // Each page is a component of its own, so that it doesn't inherit another's scrolling.
  ui.component("page {depth}", () => ui.with_size((all_columns, all_rows) => {
    if depth == 0 { word_input(dictionary, edit app, all_columns, all_rows) }
    ui.with_size((_, rows) => {
      if depth == 0 {
        search_results(dictionary, edit app)
      } else {
        page_list(dictionary, edit app.pages[depth - 1])
      }

      if app.selected_word() is some(word) {
        kept = if depth == 0 { rows_for_readings } else { rows_for_page }
        words_view.explain(dictionary, word, max_rows: max(rows - kept, 0))
      }
    })
  }))

  shortcuts(dictionary, edit app)
}

// These are taken before the input sees them, or it would keep Enter to itself.
fn shortcuts(dictionary: Dictionary, edit app: App) {
  actions = app.actions(dictionary)
  help = actions.map(action => "{shortcut(action).1}   ").join("")
  ui.label("↑↓ select   {help}Ctrl-Q quit", style: ui.theme().muted)
  ui.intercept_keys(event => {
    :key(key, :plain) = event else return false
    action = actions.first_where(each => shortcut(each).0 == key) else return false
    app.act(dictionary, action)
    true
  })

  if ui.is_pressed(:char('q'), mods: :ctrl) { ui.quit() }
}

fn search_results(dictionary: Dictionary, edit app: App) {
  if app.is_listing_roots() {
    root_list(dictionary, edit app)
  } else if app.readings.is_empty() {
    ui.panel("No readings", height: :fill, padding: padding, () => {
      ui.text(no_reading_hint(dictionary, app.word))
    })
  } else {
    ui.panel(app.readings.size.with_noun("reading", "readings"), padding: padding, () => {
      widths = Widths(dictionary, app.readings.value)
      app.selected = words_view.list(dictionary, app.readings.value, widths, app.selected)
    })
  }
}

fn no_reading_hint(dictionary: Dictionary, word: Str) -> Text {
  letter = dictionary.keyboard.unknown_letter(word) else return no_reading_help
  if is_mark(letter) {
    "The mark ◌{letter} isn't part of a letter in the tables.\n\nType a mark just after its letter."
  } else {
    "No word in the tables has the letter {letter}."
  }
}

// `columns` and `rows` are the room that this shares with the readings.
fn word_input(dictionary: Dictionary, edit app: App, columns: Size, rows: Size) {
  ui.panel("Arabic Root Finder", padding: padding, () => {
    ui.row(gap: 2, () => {
      var typed = copy app.typed
      _ = ui.text_input(
        "word",
        edit typed,
        placeholder: "Type a word, with or without short vowels",
      )
      if typed != app.typed { app.look_up(dictionary, typed) }
      bold = tui.Style { bold: true }
      if app.second_word is some(second) {
        // Each spelling gets as much room as the input.
        ui.label("= {app.word} or {second}", style: bold, width: :weighted(2))
      } else if app.word != app.typed {
        ui.label("= {app.word}", style: bold, width: :fill)
      }
    })

    ui.column(height: legend_height(dictionary, app, columns, rows), () => key_legend(dictionary))
  })
}

// The list of keys gives way to the selected reading.
fn legend_height(dictionary: Dictionary, app: App, columns: Size, rows: Size) -> ui.Length {
  word = app.selected_word() else return :auto
  list_rows = spacing.rows_needed(cells.gloss(dictionary, word.stem), columns - panel_columns)
  :at_most(max(rows - (panel_rows + input_rows) - (panel_rows + list_rows), 0))
}

// Shows the first key for each letter.
fn key_legend(dictionary: Dictionary) {
  var first_keys = Map<Text, Char>()
  for key, letter in dictionary.keyboard.keys { _ = first_keys.get_or_insert(letter, key) }
  if first_keys.is_empty() { return }
  pairs = first_keys.map((letter, key) => "{key}={letter}")
  ui.text("Keys: {pairs.join("  ")}", style: ui.theme().muted)
}

fn root_list(dictionary: Dictionary, edit app: App) {
  columns = [ui.TableColumn { title: "Root", width: :fit }, ui.TableColumn { title: "Meaning" }]
  ui.panel("Roots", padding: padding, () => {
    count = dictionary.roots.size
    app.selected = ui.table_list(
      "roots",
      columns,
      count,
      app.selected,
      takes_focus: false,
      (row, column) => {
        root = dictionary.roots[row]
        if column == 0 { ui.label(root.name()) } else { ui.label(root.meaning) }
      },
    )
  })
}

fn title_of(dictionary: Dictionary, topic: Topic) -> Text {
  match topic {
    :family(id) => "Family of {dictionary.roots[id].name()}: {dictionary.roots[id].meaning}"
    :pattern(id) => "Pattern {dictionary.patterns[id].name}: {dictionary.patterns[id].description}"
  }
}

fn page_list(dictionary: Dictionary, edit page: Page) {
  ui.panel(title_of(dictionary, page.topic), height: :fill, padding: padding, () => {
    if page.unlisted is some(word) {
      words_view.show_unlisted(dictionary, word)
      ui.separator()
    }

    if page.words.is_empty() {
      ui.text("The dictionary has no words here yet.")
    } else {
      page.selected = words_view.list(dictionary, page.words.value, page.widths, page.selected)
    }
  })
}
