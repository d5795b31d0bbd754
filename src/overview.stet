// Draws the whole tower small, with a row for each lift and a column for each bay.
import extra/tui { Frame, Style }
import ./job { Job }
import ./layout { Layout }
import ./scene { Highlight }
import ./tower { Spot }

pub const width = 8

const masonry = Style { color: :numbered(95) }
const sound_stone = Style { color: :numbered(16), background: :numbered(187) }
const dial = Style { color: :numbered(16), background: :numbered(229) }

pub fn draw(edit frame: Frame, job: Job, highlight: Highlight) {
  layout = job.site.layout
  for lift, course in job.tower.courses {
    (wall, row) = (course.face + 2, frame.rows - 1 - lift)
    frame.put(wall, row, "███", masonry)
    if course.is_sound { frame.put(wall, row, "◆", sound_stone) }
    if lift == job.tower.clock().lift { frame.put(wall + 1, row, "◎", dial) }
  }

  for spot in job.tower.open_spots() {
    (column, row) = (spot.bay + 1, frame.rows - 1 - spot.lift)
    if scene.people_at(layout, spot).first() is some((letter, style)) {
      frame.put(column, row, letter, style)
    } else if layout.has_piece_at(spot) {
      color = if highlight.spots.has(spot) { scene.red } else { :usual }
      frame.put(column, row, mark(layout, spot), Style { color })
    }
  }
}

fn mark(layout: Layout, spot: Spot) -> Str {
  is_upright = layout.has_piece_toward(spot, :up) or layout.has_piece_toward(spot, :down)
  left = layout.has_piece_toward(spot, :left)
  right = layout.has_piece_toward(spot, :right) or layout.ties.has(spot)
  junction(is_upright, left, right)
}

table junction(is_upright: Bool, left: Bool, right: Bool) -> Str {
  false | _     | _     => "─"
  true  | false | false => "│"
  true  | true  | false => "┤"
  true  | false | true  => "├"
  true  | true  | true  => "┼"
}
