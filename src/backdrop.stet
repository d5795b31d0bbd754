// Draws what stays put: the sky, the ground and the tower.
import extra/tui { Color, Frame, Style }
import ./tower { Spot, Tower }

pub const bay_width = 8
pub const lift_height = 2

// The columns from a pole to the wall beside it.
pub const wall_gap = 4

const first_bay_column = 7
const tower_width = 13
const thinnest_wall = 9

// The rows of masonry and roof above the clock's lift.
const roof_height = 9

pub const sky: Color = :numbered(17)
const faint = Style { color: :numbered(61), background: sky }
const grass = Style { color: :numbered(71), background: :numbered(22) }
const brick = Style { color: :numbered(52), background: :numbered(95) }
const sound_stone = Style { color: :numbered(16), background: :numbered(187), bold: true }
const slate = Style { color: :numbered(103), background: sky }
const stopped_dial = Style { color: :numbered(236), background: :numbered(248) }
const lit_dial = Style { color: :numbered(16), background: :numbered(229), bold: true }

// The minute hand at each eighth of the dial: its columns and rows from the center, and its mark.
const hand_positions: List<(Int, Int, Text)> = [
  (0, -1, "│"),
  (1, -1, "/"),
  (1, 0, "──"),
  (1, 1, "\\"),
  (0, 1, "│"),
  (-1, 1, "/"),
  (-2, 0, "──"),
  (-1, -1, "\\"),
]

// Says where the grid falls on a frame. The ground's row may be below the frame's last.
pub data Camera { ground_row: Int }

// Centers these lifts in a frame of so many rows, as far as the ground and the roof allow.
pub fn Camera.on(tower: Tower, lifts: [Int], rows: Int) -> Camera {
  (some(low), some(high)) = (lifts.min(), lifts.max()) else panic("there's no lift to center")
  centered = rows / 2 + (low + high) * lift_height / 2
  highest = tower.clock().lift * lift_height + roof_height
  Camera { ground_row: max(min(centered, highest), rows - 1) }
}

// The row of a lift's boards. People stand in the row above it.
pub fn Camera.row(self, lift: Int) -> Int { @ground_row - lift * lift_height }

pub fn Camera.shows(self, lifts: [Int], rows: Int) -> Bool {
  lifts.all(lift => 1 <= @row(lift) < rows)
}

pub fn column(bay: Int) -> Int { first_bay_column + bay * bay_width }

// `ticks` moves the clock's hand, and is none while it's stopped.
pub fn draw(edit frame: Frame, camera: Camera, tower: Tower, ticks: Size?) {
  for row in 0..frame.rows { frame.put(0, row, " ".repeat(frame.columns), faint) }

  for lift, course in tower.courses {
    row = camera.row(lift)
    frame.put(0, row, "{lift}".pad_start(2), faint)
    for bay in 0..=course.face { frame.put(column(bay), row, "·", faint) }

    wall = column(course.face) + wall_gap
    for height in 0..lift_height {
      width = max(back_column(tower, lift) - wall, thinnest_wall)
      frame.put(wall, row - height, bricks(width, lift * lift_height + height), brick)
    }

    if course.is_sound { frame.put(wall, row, "[◆ ]", sound_stone) }
  }

  draw_clock(edit frame, camera, tower, ticks)
  frame.put(0, camera.row(0), "▀".repeat(frame.columns), grass)
}

// The back of the tower follows the average of the nearby faces, so that it leans and doesn't step.
fn back_column(tower: Tower, lift: Int) -> Int {
  nearby = tower.courses[max(lift - 2, 0)..min(lift + 3, tower.courses.size)]
  nearby.sum(course => column(course.face)) / nearby.size + wall_gap + tower_width
}

fn bricks(width: Int, height: Int) -> Text {
  var text = ""
  for at in 0..width {
    is_joint = (at + height * 2) % 4 == 3
    is_cracked = (at * 7 + height * 11) % 23 == 0
    text.add(if is_cracked { "/" } else if is_joint { "│" } else { "_" })
  }

  text
}

fn draw_clock(edit frame: Frame, camera: Camera, tower: Tower, ticks: Size?) {
  Spot { bay, lift } = tower.clock()
  wall = column(bay) + wall_gap
  floor = camera.row(lift)
  for height in 2..6 {
    frame.put(wall, floor - height, bricks(tower_width, height), brick)
  }

  for height, line in ["███████████████", "  ▄█████████▄", "     ▄███▄", "       ▲"] {
    frame.put(wall - 1, floor - 6 - height, line, slate)
  }

  dial = if ticks is none { stopped_dial } else { lit_dial }
  for height, line in ["·  6  ·", "         ", "9    ●    3", "         ", "·  12 ·"] {
    frame.put(wall + (tower_width - line.char_count()) / 2, floor - height - 1, line, dial)
  }

  (columns, rows, mark) = hand_positions[(ticks else 0) % hand_positions.size]
  frame.put(wall + tower_width / 2 + columns, floor - 3 + rows, mark, dial)
}
