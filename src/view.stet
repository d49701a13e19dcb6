// What the screen shows, and what each key does.
import extra/term_ui as ui
import ./app { App }
import ./dictionary { Dictionary }

// This runs again after every key, so it changes the state only inside a handler.
pub fn show(dictionary: Dictionary, edit app: App) {
  ui.panel("Roots", () => {
    app.selected = ui.list("roots", dictionary.roots.size, app.selected, at => {
      root = dictionary.roots[at]
      ui.row(gap: 1, () => {
        ui.label(root.name(), width: :fixed(10))
        ui.label(root.meaning)
      })
    })
  })

  if ui.is_pressed(:char('q'), mods: :ctrl, help: "quit") { ui.quit() }
  ui.key_help()
}
