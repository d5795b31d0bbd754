// The screen on which the player draws a tower, and names it.
import extra/term_ui as ui
import extra/tui { Frame, Key, Style }
import ./app { App, Notice, Sheet, Stage }
import ./backdrop { Camera, column, wall_gap }
import ./drawing { Drawing, Stroke }
import ./job { Job }
import ./overview
import ./scene { Highlight }
import ./sidebar
import ./words

const stroke_keys: List<(Key, Stroke)> = [
  (:up, :up),
  (:down, :down),
  (:left, :left),
  (:right, :right),
  (:char('s'), :switch_masonry),
  (:char('+'), :insert),
  (:char('-'), :remove),
]

table key_summary(stage: Stage) -> Str {
  :shaping       => " ↑↓ lift  ←→ wall  s masonry  + copy  - remove  enter name  esc abandon  ? help"
  :naming        => " enter keep  esc abandon"
  :confirming(_) => " y keep  any other key goes back to shaping"
}

const cursor_style = Style { bold: true, reverse: true }

pub fn show(edit app: App) {
  if ui.is_pressed(:escape) { app.screen = :menu }
  :drawing(sheet) = edit app.screen else return
  if sheet.stage == :shaping { handle_drawing_keys(edit sheet, edit app.notice) }

  title = if sheet.is_new { "Drawing a new tower" } else { "Redrawing {app.book.page().name}" }
  ui.label(" {title}", style: Style { bold: true })
  show_tower(sheet.drawing)

  var is_named = false
  ui.row(padding: (1, 0), () => if sheet.stage != :shaping {
    ui.label("Name: ")
    is_named = ui.text_input("name", edit sheet.name)
  } else {
    ui.label("Shape the tower, and press Enter to name it.")
  })

  message = if sheet.stage is :confirming(setback) {
    words.redraw_question(setback)
  } else {
    words.notice(app.notice)
  }

  ui.label(" {message}", style: Style { color: scene.red })
  ui.label(key_summary(sheet.stage), style: Style { reverse: true })
  if is_named { app.keep(copy sheet) }
}

fn handle_drawing_keys(edit sheet: Sheet, edit notice: Notice?) {
  for (key, stroke) in stroke_keys {
    if ui.is_pressed(key) {
      sheet.drawing.draw(stroke) catch limit { notice = :limit(limit) }
    }
  }

  if ui.is_pressed(:enter) { sheet.stage = :naming }
}

fn show_tower(drawing: Drawing) {
  job = Job.new(drawing.tower)
  ui.row(height: :fill, () => {
    ui.canvas(width: :fixed(scene.width), (edit frame) => draw_scene(edit frame, job, drawing))
    ui.canvas(width: :fixed(overview.width + 1), (edit frame) => {
      overview.draw(edit frame, job, Highlight {})
      frame.put(0, frame.rows - 1 - drawing.cursor, "▶", Style { bold: true })
    })

    ui.column(width: :fixed(sidebar.width), () => show_lift(drawing))
  })
}

// The cursor is on the wall, just past the mark of sound masonry.
fn draw_scene(edit frame: Frame, job: Job, drawing: Drawing) {
  camera = Camera.on(job.tower, [drawing.cursor], frame.rows)
  scene.draw_through(edit frame, camera, job, Highlight {})
  left = column(drawing.course().face) + wall_gap + "[◆ ]".char_count()
  frame.put(left, camera.row(drawing.cursor), "◀ cursor", cursor_style)
}

fn show_lift(drawing: Drawing) {
  course = drawing.course()
  ui.label(drawing.tower.clock().lift.with_noun("lift", "lifts"), style: Style { bold: true })
  ui.label("")
  ui.label(if drawing.cursor == 0 { "▶ The ground" } else { "▶ Lift {drawing.cursor}" })
  ui.label("  {(course.face + 1).with_noun("bay", "bays")} open")
  ui.label(if course.is_sound { "  sound masonry" } else { "  rotten masonry" })
}
