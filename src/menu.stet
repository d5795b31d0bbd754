// The opening screen, where the player picks a tower.
import extra/term_ui as ui
import extra/tui { Style }
import ./app { App }
import ./job { Job }
import ./overview
import ./scene { Highlight }
import ./towers { contracts }

const title = [
  "▀█▀ █ █ █ █▀▀ █   █ █ █▀▀   █▀█ █▀█ █   █▀▀ █▀▀   █ █ █▀█",
  " █  █ █ █ █▀  █   █ █ █▀    █▀▀ █ █ █   █▀  ▀▀█   █ █ █▀▀",
  " ▀  ▀▀▀▀▀ ▀▀▀ ▀▀▀  ▀  ▀▀▀   ▀   ▀▀▀ ▀▀▀ ▀▀▀ ▀▀▀   ▀▀▀ ▀",
]

const story = "The clock has stopped, and you have twelve poles, six boards, three ties and three "
  + "mates. It isn't enough. Take down what's below you, pass it up, and bring everyone home."

pub fn show(edit app: App) {
  if ui.is_pressed(:up) { app.choose_next(-1) }
  if ui.is_pressed(:down) { app.choose_next(1) }
  if ui.is_pressed(:enter) { app.screen = :job }
  if ui.is_pressed(:char('q')) { ui.quit() }

  ui.row(height: :fill, gap: 4, padding: (3, 1), () => {
    ui.column(width: :fixed(58), gap: 1, () => {
      ui.column(() => for line in title { ui.label(line, style: Style { color: :yellow }) })
      ui.text(story)
      for index in 0..contracts.size { show_contract(app, index) }
    })

    ui.canvas(width: :fixed(overview.width), height: :at_most(20), (edit frame) => {
      overview.draw(edit frame, app.attempt().job, Highlight {})
    })
  })

  ui.label(" ↑↓ choose  enter climb  ? help  q quit", style: Style { reverse: true })
}

fn show_contract(app: App, index: Size) {
  contract = contracts[index]
  is_chosen = index == app.chosen
  heading = "{contract.name}, {contract.tower.clock().lift} lifts, par {contract.par}"
  ui.column(() => {
    ui.label(
      "{if is_chosen { "▶" } else { " " }} {heading}{progress(app.attempts[index].job)}",
      style: Style { bold: is_chosen },
    )
    ui.label("  {contract.brief}", style: Style { dim: not is_chosen })
  })
}

fn progress(job: Job) -> Text {
  if job.is_finished() { return " · done in {job.turns}" }
  if job.turns > 0 { " · at turn {job.turns}" } else { "" }
}
