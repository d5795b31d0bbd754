// The opening screen, where the player picks a tower.
import extra/term_ui as ui
import extra/tui { Style }
import ./app { App }
import ./book { Book }
import ./job { Job }
import ./overview
import ./page { Page }
import ./scene { Highlight }
import ./words

const title = [
  "▀█▀ █ █ █ █▀▀ █   █ █ █▀▀   █▀█ █▀█ █   █▀▀ █▀▀   █ █ █▀█",
  " █  █ █ █ █▀  █   █ █ █▀    █▀▀ █ █ █   █▀  ▀▀█   █ █ █▀▀",
  " ▀  ▀▀▀▀▀ ▀▀▀ ▀▀▀  ▀  ▀▀▀   ▀   ▀▀▀ ▀▀▀ ▀▀▀ ▀▀▀   ▀▀▀ ▀",
]

const story = "The clock has stopped, and you have twelve poles, six boards, three ties and three "
  + "mates. It isn't enough. Take down what's below you, pass it up, and bring everyone home."

const list_width = 58

pub fn show(edit app: App) {
  if ui.is_pressed(:up) { app.book.choose_next(-1) }
  if ui.is_pressed(:down) { app.book.choose_next(1) }
  if ui.is_pressed(:enter) { app.screen = :job }
  if ui.is_pressed(:char('n')) { app.begin_drawing(is_new: true) }
  if ui.is_pressed(:char('e')) { app.begin_drawing(is_new: false) }
  if ui.is_pressed(:char('x')) { app.ask_to_delete() }
  if ui.is_pressed(:char('q')) { ui.quit() }

  ui.label("")
  ui.row(height: :fill, gap: 4, padding: (3, 0), () => {
    ui.column(width: :fixed(list_width), gap: 1, () => {
      ui.column(() => for line in title { ui.label(line, style: Style { color: :yellow }) })
      ui.column(height: :fill, () => {
        ui.text(story)
        ui.with_size((_, rows) => show_list(app.book, rows))
      })
    })

    ui.canvas(width: :fixed(overview.width), height: :at_most(20), (edit frame) => {
      overview.draw(edit frame, app.attempt().job, Highlight {})
    })
  })

  message = if app.screen == :confirming_deletion {
    words.deletion_question(app.book.page().name)
  } else {
    words.notice(app.notice)
  }

  ui.label("   {message}", style: Style { color: scene.red })
  ui.label(" ↑↓ choose  enter climb  n new  e redraw  x delete  ? help  q quit", style: Style {
    reverse: true,
  })
}

// Each tower takes two rows and a gap. The gaps at the two ends say how many are out of sight.
fn show_list(book: Book, rows: Size) {
  count = ((rows - 1) / 3).clamp(1, book.pages.size)
  first = (book.chosen - count / 2).clamp(0, book.pages.size - count)
  show_more("↑", first)
  ui.column(
    gap: 1,
    () => for index in first..first + count {
      show_page(book.pages[index].value, index == book.chosen)
    },
  )

  show_more("↓", book.pages.size - first - count)
}

fn show_more(arrow: Str, count: Size) {
  ui.label(if count > 0 { "  {arrow} {count} more" } else { "" }, style: Style { color: :yellow })
}

fn show_page(page: Page, is_chosen: Bool) {
  best = if page.best() is some(turns) { ", best {turns}" } else { "" }
  mark = if is_chosen { "▶" } else { " " }
  lifts = page.tower().clock().lift.with_noun("lift", "lifts")
  heading = "{mark} {page.name}, {lifts}, {words.par_or_draft(page)}{best}"
  status = progress(page.attempt.job)

  // Where the figures don't fit on one row, they take the place of the brief.
  (first, second) = if (heading + status).char_count() <= list_width {
    (heading + status, "  {brief(page)}")
  } else {
    (heading, " {status}")
  }

  ui.column(() => {
    ui.label(first, style: Style { bold: is_chosen })
    ui.label(second, style: Style { dim: not is_chosen })
  })
}

fn brief(page: Page) -> Str {
  if page.original is some(original) { return original.brief }
  if page.par() is none { "One of yours. It may be impossible." } else { "One of yours." }
}

fn progress(job: Job) -> Text {
  if job.is_finished() { return " · done in {job.turns}" }
  if job.turns > 0 { " · at turn {job.turns}" } else { "" }
}
