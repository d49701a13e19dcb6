import extra/tui
import ./tables

const down = "\x1b[B"

// Returns the screen after these keys are typed, with the sample tables.
fn frame_after(keys: Str) -> tui.Frame {
  dictionary = tables.read(tables.sample)
  var app = App {}, session = ui.Session.new((80, 24))
  session.send_keys(keys, uses_alt: false)
  session.render((edit provider) => with ui.View = edit provider { show(dictionary, edit app) })
}

fn without_padding(text: Str) -> Text { text.replace("│", " ").words().list().join(" ") }

// Returns the words of the selected row, with one space between them.
fn selection_after(keys: Str) -> Text { without_padding(ui.highlighted_text(frame_after(keys))) }

test "the first screen lists the roots" {
  expect selection_after("") == "ʾ-k-l eating"
  expect selection_after(down) == "b-y-t dwelling"
}
