// Draws the scaffolding and the people on it, and highlights the reason for a refusal.
import extra/tui { Color, Frame, Style }
import ./backdrop { Camera, bay_width, column, sky, wall_gap }
import ./job { Job }
import ./layout { Kind, Layout, Mate, Span }
import ./scaffolder { Refusal }
import ./site { Collapse, Member, Strain }
import ./tower { Spot }

pub const width = 49

const steel: Color = :numbered(152)
const timber: Color = :numbered(179)
const rope: Color = :numbered(120)
const amber: Color = :numbered(220)
pub const red: Color = :numbered(203)

pub table mate_color(mate: Mate) -> Color {
  :ada => :numbered(213)
  :ben => :numbered(87)
  :col => :numbered(155)
}

pub table spare_mark(kind: Kind) -> Str {
  :pole  => "‖"
  :board => "≡"
}

table kind_color(kind: Kind) -> Color {
  :pole  => steel
  :board => timber
}

// The spots that a refusal is about, and the members that would give way under them.
pub data Highlight {
  spots: List<Spot> = [],
  breaking: List<Member> = [],

  // One that lasts beyond the next key mustn't take the camera off the scaffolder.
  is_lasting: Bool = false,
}

pub fn Highlight.of(refusal: Refusal) -> Highlight {
  match refusal {
    :collapse(collapse) => Highlight.of_collapse(collapse)
    :too_heavy_to_stack(heavy) => Highlight.of_collapse(heavy.collapse)
    :platform_in_use(spot) => Highlight { spots: [spot] }
    else => Highlight {}
  }
}

pub fn Highlight.of_collapse(collapse: Collapse) -> Highlight {
  Highlight { spots: collapse.spots, breaking: collapse.supports }
}

pub fn Highlight.covers(self, member: Member) -> Bool {
  @breaking.has(member)
    or (member is :piece(span) and @spots.has(span.first) and @spots.has(span.second))
}

pub fn draw(edit frame: Frame, job: Job, highlight: Highlight) {
  draw_through(edit frame, camera_for(job, highlight, frame.rows), job, highlight)
}

pub fn draw_through(edit frame: Frame, camera: Camera, job: Job, highlight: Highlight) {
  layout = job.site.layout
  backdrop.draw(edit frame, camera, job.tower, if job.is_mended { job.turns } else { none })

  for spot in layout.ties {
    frame.put(column(spot.bay) + 1, camera.row(spot.lift), "  ─", on_sky(rope))
  }

  strains = job.site.strains()
  for strain in strains { draw_member(edit frame, camera, layout, strain, highlight) }

  spots = job.tower.open_spots()
  for spot in spots {
    draw_joint(edit frame, camera, layout, spot, highlight)
    draw_spares(edit frame, camera, layout, strains, spot)
  }

  clock = job.tower.clock()
  if not job.is_mended and not highlight.spots.has(clock) {
    frame.put(column(clock.bay), camera.row(clock.lift), "◎", goal)
  }

  // People come last, so that nothing hides them on a crowded board.
  for spot in spots {
    for offset, (letter, style) in people_at(layout, spot) {
      frame.put(beside(layout, spot, offset, letter), camera.row(spot.lift) - 1, letter, style)
    }
  }
}

// Follows the scaffolder, unless that would leave the reason for a refusal out of sight.
fn camera_for(job: Job, highlight: Highlight, rows: Int) -> Camera {
  here = job.site.layout.scaffolder.lift
  usual = Camera.on(job.tower, [here], rows)
  marked = highlight.breaking.map(member => lift_of(member))
  if usual.shows(marked, rows) { return usual }

  // If they don't all fit, the supports come before the scaffolder.
  first = marked[0]
  choices: List<List<Int>> = [marked + [here], marked, [first, here], [first]]
  for lifts in choices {
    if highlight.is_lasting and not lifts.has(here) { continue }
    camera = Camera.on(job.tower, lifts, rows)
    if camera.shows(lifts, rows) { return camera }
  }

  usual
}

fn lift_of(member: Member) -> Int {
  match member {
    :piece(span) => span.first.lift
    :tie(spot) => spot.lift
  }
}

fn on_sky(color: Color) -> Style { Style { color, background: sky } }

const goal = Style { color: :numbered(229), background: sky, bold: true }

// Reverse video, so that it shows on a terminal without colors too.
const alarm = Style { color: red, background: :numbered(231), bold: true, reverse: true }

fn draw_member(
  edit frame: Frame,
  camera: Camera,
  layout: Layout,
  strain: Strain,
  highlight: Highlight,
) {
  is_breaking = highlight.breaking.has(strain.member)
  usual = if strain.member is :piece(span) { kind_color(span.kind()) } else { rope }
  style = if is_breaking {
    alarm
  } else if highlight.covers(strain.member) {
    on_sky(red)
  } else {
    on_sky(usual)
  }

  // A load turns amber when one more person would be too much.
  is_tight = strain.load + site.person_weight > strain.limit
  load_style = if is_tight and not is_breaking {
    Style { ..on_sky(amber), bold: true }
  } else {
    style
  }

  load = if is_breaking { "!!" } else { "{strain.load}" }

  match strain.member {
    :tie(spot) => {
      (left, row) = (column(spot.bay) + 1, camera.row(spot.lift))
      frame.put(left, row, "─".repeat(wall_gap - 1), style)
      frame.put(left + wall_gap - 1, row, "[{load.pad_start(2)}]", Style {
        ..load_style,
        reverse: true,
      })
    }
    :piece(span) if span.kind() == :board => {
      (left, row) = (column(span.first.bay) + 1, camera.row(span.first.lift))
      frame.put(left, row, "═".repeat(bay_width - 1), style)
      frame.put(left + 3, row, load, load_style)
    }
    :piece(span) => {
      (middle, row) = (column(span.first.bay), camera.row(span.first.lift) - 1)
      frame.put(middle, row, "┃", style)
      label = if strain.is_hanging { "↑{load}" } else { load }
      left = if crowds_right(layout, span.first) { middle - label.char_count() } else { middle + 1 }
      frame.put(left, row, label, load_style)
    }
  }
}

// People and spares are drawn to the left of a spot, unless its only board is on the right.
fn crowds_right(layout: Layout, spot: Spot) -> Bool {
  not spot.is_on_ground()
    and layout.step_from(spot, :right) is not none
    and layout.step_from(spot, :left) is none
}

// The column at which to draw something that's so many cells out from a spot's pole.
fn beside(layout: Layout, spot: Spot, offset: Int, text: Str) -> Int {
  middle = column(spot.bay)
  if crowds_right(layout, spot) { middle + offset + 1 } else { middle - offset - text.char_count() }
}

fn draw_joint(edit frame: Frame, camera: Camera, layout: Layout, spot: Spot, highlight: Highlight) {
  (middle, row) = (column(spot.bay), camera.row(spot.lift))
  if highlight.spots.has(spot) {
    frame.put(middle, row, "×", Style { ..on_sky(red), bold: true })
  } else if layout.has_piece_at(spot) and not spot.is_on_ground() {
    frame.put(middle, row, "╋", on_sky(steel))
  }
}

// The cells that a spot's people and spares can take without hiding the next pole, its load, or
// what's at the board's other end.
fn room_beside(layout: Layout, strains: [Strain], spot: Spot) -> Int {
  gap = bay_width - 1
  neighbor = spot.toward(if crowds_right(layout, spot) { :right } else { :left }) else return gap
  if crowds_right(layout, spot) or crowds_right(layout, neighbor) {
    return share_of_board(layout, spot, neighbor)
  }

  pole = Span.between(neighbor, :up) else return gap
  strain = strains.first_where(each => each.member == :piece(pole)) else return gap
  gap - (if strain.is_hanging { "↑99" } else { "99" }).char_count()
}

// Both ends of this board are drawn above it, with a blank between them. Their stacks give up their
// counts together, and if that isn't enough, each gets half of the room for its marks.
fn share_of_board(layout: Layout, spot: Spot, other: Spot) -> Int {
  gap = bay_width - 1
  (people, other_people) = (people_at(layout, spot).size, people_at(layout, other).size)
  (marks, other_marks) = (kinds_at(layout, spot).size, kinds_at(layout, other).size)
  if other_people + other_marks == 0 { return gap }

  free = gap - 1 - people - other_people
  if 2 * (marks + other_marks) <= free { return people + 2 * marks }

  half = if spot.bay < other.bay { free.ceil_div(2) } else { free / 2 }
  people + min(marks, max(free - other_marks, half))
}

fn kinds_at(layout: Layout, spot: Spot) -> List<Kind> {
  Kind.all.filter(kind => layout.spares_at(spot, kind) > 0)
}

// On the ground there can be too many to fit beside the people, so they go underneath. On a crowded
// board they lose their counts, and then their marks.
fn draw_spares(edit frame: Frame, camera: Camera, layout: Layout, strains: [Strain], spot: Spot) {
  row = camera.row(spot.lift) - (if spot.is_on_ground() { 0 } else { 1 })
  var offset = if spot.is_on_ground() { 0 } else { people_at(layout, spot).size }
  kinds = kinds_at(layout, spot)
  room = if spot.is_on_ground() { bay_width - 1 } else { room_beside(layout, strains, spot) }
  has_counts = offset + 2 * kinds.size <= room
  for kind in kinds {
    if offset >= room { return }

    text = if has_counts {
      "{spare_mark(kind)}{layout.spares_at(spot, kind)}"
    } else {
      "{spare_mark(kind)}"
    }

    frame.put(beside(layout, spot, offset, text), row, text, on_sky(kind_color(kind)))
    offset += text.char_count()
  }
}

pub fn people_at(layout: Layout, spot: Spot) -> List<(Text, Style)> {
  var people = List<(Text, Style)>()
  if layout.scaffolder == spot { people.push(("@", badge(:numbered(231)))) }
  for mate in Mate.all {
    if layout.posting(mate).at == spot { people.push((mate.title[..1], badge(mate_color(mate)))) }
  }

  people
}

pub fn badge(color: Color) -> Style {
  Style { color: :numbered(16), background: color, bold: true }
}
