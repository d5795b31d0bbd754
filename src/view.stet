// What the screen shows, and what each key does.
import extra/term_ui as ui
import extra/tui { Key, Style }
import ./app { App }
import ./job { Action }
import ./overview
import ./scene { Highlight }
import ./sidebar
import ./words

const action_keys: List<(Key, Action)> = [
  (:up, :move(:up)),
  (:down, :move(:down)),
  (:left, :move(:left)),
  (:right, :move(:right)),
  (:char('w'), :fix_or_remove(:up)),
  (:char('s'), :fix_or_remove(:down)),
  (:char('a'), :fix_or_remove(:left)),
  (:char('d'), :fix_or_remove(:right)),
  (:char('t'), :tie_or_untie),
  (:char('1'), :call(:ada)),
  (:char('2'), :call(:ben)),
  (:char('3'), :call(:col)),
  (:char('m'), :mend),
  (:char(' '), :wait),
]

const key_summary = " ←↑↓→ move  wasd fix/remove  t tie  123 call  p passing  space wait  ? help"

// This runs again after every key, so it changes the state only inside a handler.
pub fn show(edit app: App) {
  for (key, action) in action_keys {
    if ui.is_pressed(key) { app.act(action) }
  }

  if ui.is_pressed(:char('p')) { app.change_passing() }
  if ui.is_pressed(:enter) { app.wait_for_crew() }
  if ui.is_pressed(:char('u')) or ui.is_pressed(:backspace) { app.undo() }
  if ui.is_pressed(:char('q')) { ui.quit() }

  ui.label("{app.job.tower.name} · turn {app.job.turns}", style: Style { bold: true })
  highlight = Highlight.of(app.refusal)
  ui.row(height: :fill, () => {
    ui.canvas(
      width: :fixed(scene.width),
      (edit frame) => scene.draw(edit frame, app.job, highlight),
    )
    ui.canvas(
      width: :fixed(overview.width + 1),
      (edit frame) => overview.draw(edit frame, app.job, highlight),
    )
    ui.column(width: :fixed(sidebar.width), () => sidebar.show(app.job))
  })

  ui.column(height: :fixed(2), () => {
    if app.job.is_finished() { ui.text("The clock is going, and everyone is down.") }
    if app.refusal is some(reason) {
      ui.text(words.refusal(reason), style: Style { color: scene.red })
    }
  })

  ui.label(key_summary, style: Style { reverse: true })
}
