// Lists the crew, the stock and the limits beside the scene.
import extra/term_ui as ui
import extra/tui { Run, Style }
import ./job { Job }
import ./layout { Kind, Layout, Mate, tie_count }
import ./passing { Passing }
import ./scene
import ./site
import ./walking

pub const width = 22

const quiet = Style { dim: true }

pub fn show(job: Job) {
  layout = job.site.layout
  ui.label(passing_text(job.passing), style: Style { bold: true })
  for mate in Mate.all { show_mate(layout, mate) }

  ui.label("")
  for kind in Kind.all {
    spare = layout.parts.count(part => part.kind == kind and part.place is :stacked(_))
    ui.label("{scene.spare_mark(kind)} {spare} of {kind.stock} {kind.name}s spare")
  }

  ui.label("◆ {tie_count - layout.ties.size} of {tie_count} ties spare")

  ui.label("")
  show_figure("A person weighs", site.person_weight)
  show_figure("A part weighs", site.part_weight)
  show_figure("A pole takes", site.standing_limit)
  show_figure("  or, hanging ↑", site.hanging_limit)
  show_figure("A board takes", site.board_limit)
  show_figure("A tie takes", site.tie_limit)
}

table passing_text(passing: Passing) -> Str {
  :upward   => "▲ Passing spares up"
  :held     => "■ Holding spares"
  :downward => "▼ Passing spares down"
}

fn show_mate(layout: Layout, mate: Mate) {
  posting = layout.posting(mate)
  ui.styled_text([
    Run { text: "{Int(mate) + 1} " },
    Run { text: mate.title, style: scene.badge(scene.mate_color(mate)) },
    Run {
      text: if posting.at.is_on_ground() { " on the ground" } else { " at lift {posting.at.lift}" },
    },
  ])
  ui.label("  {activity(layout, mate)}", style: quiet)
}

fn activity(layout: Layout, mate: Mate) -> Text {
  posting = layout.posting(mate)
  match walking.holdup(layout, mate) {
    some(:cut_off) => "cut off from post"
    some(:too_heavy(_)) => "too heavy to go on"
    none if not posting.is_at_post() => "going to lift {posting.post.lift}"
    none => {
      (poles, boards) = (layout.spares_at(posting.at, :pole), layout.spares_at(posting.at, :board))
      "{poles.with_noun("pole", "poles")}, {boards.with_noun("board", "boards")}"
    }
  }
}

fn show_figure(title: Str, figure: Int) {
  ui.label(title.pad_end(16) + "{figure}".pad_start(3), style: quiet)
}
