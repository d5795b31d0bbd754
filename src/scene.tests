import sim
import ./helpers { pole, replay, stages, wall }
import ./job { Action }
import ./site { Collapse }
import ./tower { Direction }

test "the camera leaves the scaffolder only to show the reason for a refusal" {
  job = Job.new(wall)
  high = Highlight { breaking: [:piece(pole(2, 11))] }
  expect 1 <= camera_for(job, high, 20).row(11) < 20
  expect camera_for(job, Highlight { ..high, is_lasting: true }, 20).row(0) == 19
  expect camera_for(job, Highlight { breaking: [:piece(pole(2, 5))] }, 20).row(0) == 19
}

// Tall enough for the whole of any tower.
const full_height = 50

// The cells of a scene, by rows from the ground up.
fn picture(job: Job, highlight: Highlight) -> List<List<Char>> {
  var frame = Frame.new((width, full_height))
  draw(edit frame, job, highlight)
  frame.runs().reversed().map(runs => runs.map(run => run.text).join("").char_list())
}

fn text_of(cells: [Char]) -> Text { cells.map(cell => "{cell}").join("") }

fn is_label(cell: Char) -> Bool { cell.is_digit() or cell is '↑' | '!' }

// What's written from this cell outward, in the order in which it's read.
fn label_from(row: [Char], start: Int, step: Int) -> Text {
  var cells = List<Char>(), at = start
  while is_label(row[at]) {
    cells.push(row[at])
    at += step
  }

  // A digit just after a stack's mark is that stack's count.
  if step < 0 and row[at] is '‖' | '≡' { _ = cells.pop() }
  if step < 0 { cells.reverse() }
  text_of(cells)
}

// What a player would read as this member's load. A bay is 8 cells wide, and a lift 2 rows high.
fn label_of(rows: [List<Char>], member: Member) -> Text {
  match member {
    :tie(spot) => {
      cells = rows[2 * spot.lift][11 + 8 * spot.bay..15 + 8 * spot.bay]
      text_of(cells).trim_chars("[").trim_chars("]").trim()
    }
    :piece(span) if span.first.lift == span.second.lift => {
      label_from(rows[2 * span.first.lift], 11 + 8 * span.first.bay, 1)
    }
    :piece(span) => {
      (row, middle) = (rows[2 * span.first.lift + 1], 7 + 8 * span.first.bay)
      expect row[middle] == '┃'
      label_from(row, middle - 1, -1) + label_from(row, middle + 1, 1)
    }
  }
}

fn expect_loads_shown(job: Job) {
  rows = picture(job, Highlight {})
  for strain in job.site.strains() {
    arrow = if strain.is_hanging { "↑" } else { "" }
    expect label_of(rows, strain.member) == "{arrow}{strain.load}"
  }
}

test "at every stage, each pole, board and tie shows its own load" {
  for stage in stages { expect_loads_shown(stage) }
}

test "whatever the player does, each pole, board and tie shows its own load" (
  actions: List<Action>,
) {
  var job = copy stages[Sim.below(stages.size)]
  for action in actions {
    if job.is_finished() { break }
    job.act(action) catch _ { continue }
    expect_loads_shown(job)
  }
}

test "a crowded platform doesn't hide the next pole, or its load" {
  keys = each("w^ad>12$<w^w^w^", "w^adw>12$", "w^d>w<1$23$")
  for job in replay(wall, keys) { expect_loads_shown(job) }
}

fn row_after(keys: Str, row: Size) -> Text {
  job = replay(wall, keys).last() else panic("there's always a last job")
  text_of(picture(job, Highlight {})[row])
}

test "a stack loses its counts only where there's no room for them" {
  expect row_after("w^ad>1$<w^w^w^", 3).contains("┃10≡2‖4A")
  expect row_after("w^ad>12$<w^w^w^", 3).contains("┃10 ≡‖BA")
  expect row_after("w^d>w<1$23$", 3).contains("@ABC‖≡ ┃1")
}

test "the stacks at the two ends of a board don't hide each other" {
  // Ada and Ben both have poles and boards.
  expect row_after("w^d1$>2$<v", 3).contains("A‖≡ ≡‖B")
}

fn expect_collapse_marked(job: Job, collapse: Collapse) {
  rows = picture(job, Highlight.of(:collapse(collapse)))
  for spot in job.tower.open_spots() {
    expect (rows[2 * spot.lift][7 + 8 * spot.bay] == '×') == collapse.spots.has(spot)
  }

  for strain in job.site.strains() {
    expect label_of(rows, strain.member).ends_with("!!") == collapse.supports.has(strain.member)
  }

  expect collapse.spots.all(spot => job.tower.is_open(spot))
  expect collapse.supports.all(
    support => job.site.strains().any(strain => strain.member == support)
  )
}

test "at every stage, a refusal marks just what would fall and what would give way" {
  moves = Direction.all.flat_map(direction => [Action.move(direction), :fix_or_remove(direction)])
  action = each(moves + [:tie_or_untie])
  for stage in stages {
    var job = copy stage
    job.act(action) catch refusal {
      if refusal is :collapse(collapse) { expect_collapse_marked(job, collapse) }
    }
  }
}

test "whatever the player does, a refusal marks just what would fall and what would give way" (
  actions: List<Action>,
) {
  var job = copy stages[Sim.below(stages.size)]
  for action in actions {
    if job.is_finished() { break }
    job.act(action) catch refusal {
      if refusal is :collapse(collapse) { expect_collapse_marked(job, collapse) }
    }
  }
}
