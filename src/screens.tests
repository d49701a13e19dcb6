// Draws the program's screen without a terminal, and reads it back.
import extra/term_ui as ui
import extra/tui { Frame }
import ./app { App }
import ./dictionary { Dictionary }
import ./tables
import ./view

pub const down = "\x1b[B"
pub const up = "\x1b[A"
pub const page_up = "\x1b[5~"
pub const page_down = "\x1b[6~"
pub const home = "\x1b[H"
pub const end = "\x1b[F"
pub const left = "\x1b[D"
pub const backspace = "\x7f"
pub const enter = "\r"
pub const tab = "\t"
pub const escape = "\x1b"

pub const label = "possible form, not in the dictionary"

pub const sample = tables.read(tables.sample)

// Handles the keys that the session has been sent, and returns the screen.
pub fn render(edit session: ui.Session, dictionary: Dictionary, edit app: App) -> Frame {
  session.render((edit provider) => with ui.View = edit provider {
    view.show(dictionary, edit app)
  })
}

// Returns the screen after these keys are typed.
pub fn frame_with(dictionary: Dictionary, keys: Str, size: (Int, Int) = (80, 24)) -> Frame {
  var app = App.new(dictionary), session = ui.Session.new(size)
  session.send_keys(keys, uses_alt: false)
  render(edit session, dictionary, edit app)
}

pub fn frame_after(keys: Str, size: (Int, Int) = (80, 24)) -> Frame {
  frame_with(sample, keys, size)
}

// Also drops the borders and the scrollbar.
pub fn without_padding(text: Str) -> Text {
  text.replace("│", " ").replace("┃", " ").words().list().join(" ")
}

pub fn lines_in(frame: Frame) -> List<Text> { frame.text().lines().map(without_padding) }

pub fn lines_after(keys: Str) -> List<Text> { lines_in(frame_after(keys)) }

// Returns the words of the selected row, with one space between them.
pub fn selection_in(frame: Frame) -> Text { without_padding(ui.highlighted_text(frame)) }

pub fn selection_after(keys: Str) -> Text { selection_in(frame_after(keys)) }
