// What the screen shows, and what each key does.
import extra/term_ui as ui
import extra/tui { Key, Style }
import ./advice
import ./app { App }
import ./book { Book }
import ./drawing_board
import ./help
import ./job { Action }
import ./layout { Mate }
import ./menu
import ./overview
import ./passing { HeavyPass }
import ./scene { Highlight }
import ./sidebar
import ./walking
import ./words

const action_keys: List<(Key, Action)> = [
  (:up, :move(:up)),
  (:down, :move(:down)),
  (:left, :move(:left)),
  (:right, :move(:right)),
  (:char('w'), :fix_or_remove(:up)),
  (:char('s'), :fix_or_remove(:down)),
  (:char('a'), :fix_or_remove(:left)),
  (:char('d'), :fix_or_remove(:right)),
  (:char('t'), :tie_or_untie),
  (:char('1'), :call(:ada)),
  (:char('2'), :call(:ben)),
  (:char('3'), :call(:col)),
  (:char('m'), :mend),
  (:char(' '), :wait),
]

const key_summary = " ←↑↓→ move  wasd fix/remove  t tie  123 call  enter wait  u undo  ? help"

// This runs again after every key, so it changes the state only inside a handler.
pub fn show(edit app: App) {
  show_screen(edit app)

  // No screen uses this corner.
  if app.is_unsaved {
    warning = Style { color: scene.red, bold: true, reverse: true }
    ui.overlay(:top_right, () => ui.label(" Your work isn't saved! ", style: warning))
  }
}

fn show_screen(edit app: App) {
  note_each_key(edit app)
  if app.is_asking() { take_answer(edit app) }

  if not app.is_naming() and ui.is_pressed(:char('?')) { app.is_help_open = not app.is_help_open }
  if app.is_help_open {
    if ui.is_pressed(:char('q')) or ui.is_pressed(:escape) { app.is_help_open = false }
    return help.show()
  }

  match app.screen {
    :menu | :confirming_deletion => menu.show(edit app)
    :drawing(_) => drawing_board.show(edit app)
    :job => {
      // q is next to the building keys, so it goes to the menu and doesn't end the game.
      if ui.is_pressed(:char('q')) or ui.is_pressed(:escape) { app.screen = :menu }
      handle_job_keys(edit app.book)
      show_job(app)
    }
  }
}

// Some things are shown only until the next key. This leaves the key for its own handler.
fn note_each_key(edit app: App) {
  ui.intercept_keys(event => {
    is_at_job = app.screen == :job and not app.is_help_open
    app.has_just_waited = is_at_job and event is :key(:enter | :char(' '), :plain)
    app.notice = none
    false
  })
}

// Any key but y is a no, and does nothing else, except that Ctrl-C and Ctrl-Z still work.
fn take_answer(edit app: App) {
  ui.intercept_keys(event => {
    app.answer(is_yes: event is :key(:char('y'), :plain))
    event is not :key(:char('c' | 'z'), :ctrl)
  })
}

fn handle_job_keys(edit book: Book) {
  for (key, action) in action_keys {
    if ui.is_pressed(key) { book.play(:act(action)) }
  }

  if ui.is_pressed(:char('p')) { book.play(:change_passing) }
  if ui.is_pressed(:enter) { book.play(:wait_for_crew) }
  if ui.is_pressed(:char('u')) or ui.is_pressed(:backspace) { book.undo() }
  if ui.is_pressed(:char('r')) { book.play(:restart) }
}

fn show_job(app: App) {
  (page, job) = (app.book.page(), app.attempt().job)
  (message, style, highlight) = news(app)

  ui.label(" {page.name} · turn {job.turns} · {words.par_or_draft(page)}", style: Style {
    bold: true,
  })

  ui.row(height: :fill, () => {
    ui.canvas(width: :fixed(scene.width), (edit frame) => scene.draw(edit frame, job, highlight))
    ui.canvas(
      width: :fixed(overview.width + 1),
      (edit frame) => overview.draw(edit frame, job, highlight),
    )
    ui.column(width: :fixed(sidebar.width), () => sidebar.show(job))
  })

  show_message(message, style)
  ui.label(key_summary, style: Style { reverse: true })
}

fn show_message(message: Str, style: Style) {
  ui.column(height: :fixed(2), padding: (1, 0), () => ui.text(message, style: style))
}

// The most pressing thing that there is to say, and what to highlight with it.
fn news(app: App) -> (Text, Style, Highlight) {
  (page, job) = (app.book.page(), app.attempt().job)
  if job.is_finished() {
    return (words.ending(page), Style { color: :green, bold: true }, Highlight {})
  }

  if app.attempt().refusal is some(reason) {
    return (words.refusal(reason), Style { color: scene.red }, Highlight.of(reason))
  }

  if walking.first_holdup(job.site.layout) is some((mate, reason)) {
    highlight = if reason is :too_heavy(why) { Highlight.of_collapse(why) } else { Highlight {} }
    return mate_news(words.holdup(mate, reason), highlight)
  }

  if app.has_just_waited and job.stopped_mate() is some((mate, pass)) {
    return pass_news(mate, pass)
  }

  match advice.next_step(job) {
    :tip(text) => (text, Style {}, Highlight {})
    :stopped(mate, pass) => pass_news(mate, pass)
  }
}

fn pass_news(giver: Mate, pass: HeavyPass) -> (Text, Style, Highlight) {
  mate_news(words.heavy_pass(giver, pass), Highlight.of_collapse(pass.collapse))
}

fn mate_news(take message: Text, highlight: Highlight) -> (Text, Style, Highlight) {
  (message, Style { color: :yellow }, Highlight { ..highlight, is_lasting: true })
}
