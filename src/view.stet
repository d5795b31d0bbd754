// What the screen shows, and what each key does.
import extra/term_ui as ui
import extra/tui { Key, Style }
import ./app { App }
import ./job { Action }
import ./scene

const action_keys: List<(Key, Action)> = [
  (:up, :move(:up)),
  (:down, :move(:down)),
  (:left, :move(:left)),
  (:right, :move(:right)),
]

// This runs again after every key, so it changes the state only inside a handler.
pub fn show(edit app: App) {
  for (key, action) in action_keys {
    if ui.is_pressed(key) { app.act(action) }
  }

  if ui.is_pressed(:char('q')) { ui.quit() }

  ui.label("{app.job.tower.name} · turn {app.job.turns}", style: Style { bold: true })
  ui.canvas((edit frame) => scene.draw(edit frame, app.job))
  ui.label(if app.refusal is none { "" } else { "There's no way there." })
}
