import sim
import /test/walkthroughs { walkthroughs }
import ./helpers { Player, at, gatehouse, job_after, pole, replay, stages, wall }
import ./job { Action }
import ./original_towers { originals }
import ./tower { Direction }

test "the camera leaves the scaffolder only to show the reason for a refusal" {
  job = Job.new(wall)
  high = Highlight { breaking: [:piece(pole(2, 11))] }
  expect 1 <= camera_for(job, high, 20).row(11) < 20
  expect camera_for(job, Highlight { ..high, is_lasting: true }, 20).row(0) == 19
  expect camera_for(job, Highlight { breaking: [:piece(pole(2, 5))] }, 20).row(0) == 19
}

// Tall enough for the whole of any tower.
const full_height = 50

// The cells of a scene, by rows from the ground up.
fn picture(job: Job, highlight: Highlight) -> List<List<Char>> {
  var frame = Frame.new((width, full_height))
  draw(edit frame, job, highlight)
  frame.runs().reversed().map(runs => runs.map(run => run.text).join("").char_list())
}

fn text_of(cells: [Char]) -> Text { cells.map(cell => "{cell}").join("") }

fn is_label(cell: Char) -> Bool { cell.is_digit() or cell is '↑' | '!' }

// What's written from this cell outward, in the order in which it's read.
fn label_from(row: [Char], start: Int, step: Int) -> Text {
  var cells = List<Char>(), at = start
  while is_label(row[at]) {
    cells.push(row[at])
    at += step
  }

  // A digit just after a stack's mark is that stack's count.
  if step < 0 and row[at] is '‖' | '≡' { _ = cells.pop() }
  if step < 0 { cells.reverse() }
  text_of(cells)
}

// What a player would read as this member's load. A bay is 8 cells wide, and a lift 2 rows high.
fn label_of(rows: [List<Char>], member: Member) -> Text {
  match member {
    :tie(spot) => {
      cells = rows[2 * spot.lift][11 + 8 * spot.bay..15 + 8 * spot.bay]
      text_of(cells).trim_chars("[").trim_chars("]").trim()
    }
    :piece(span) if span.first.lift == span.second.lift => {
      label_from(rows[2 * span.first.lift], 11 + 8 * span.first.bay, 1)
    }
    :piece(span) => {
      (row, middle) = (rows[2 * span.first.lift + 1], 7 + 8 * span.first.bay)
      expect row[middle] == '┃'
      label_from(row, middle - 1, -1) + label_from(row, middle + 1, 1)
    }
  }
}

fn expect_loads_shown(job: Job) {
  rows = picture(job, Highlight {})
  for strain in job.site.strains() {
    arrow = if strain.is_hanging { "↑" } else { "" }
    expect label_of(rows, strain.member) == "{arrow}{strain.load}"
  }
}

test "at every stage, each pole, board and tie shows its own load" {
  for stage in stages { expect_loads_shown(stage) }
}

test "whatever the player does, each pole, board and tie shows its own load" (
  actions: List<Action>,
) {
  var job = copy stages[Sim.below(stages.size)]
  for action in actions {
    if job.is_finished() { break }
    job.act(action) catch _ { continue }
    expect_loads_shown(job)
  }
}

// The figures that are drawn in amber, least first.
fn amber_loads(job: Job) -> List<Int> {
  var frame = Frame.new((width, full_height))
  draw(edit frame, job, Highlight {})
  runs = frame.runs().flat_map(row => row.filter(run => run.style.color == amber))
  figures = runs.map(run => text_of(run.text.char_list().filter(cell => cell.is_digit())))
  figures.map(figure => figure.to_int() else panic("something else is amber")).sorted()
}

test "a tie's load turns amber when it couldn't take another person" {
  roomy = Player.on(gatehouse, ">w^w^w^ta2$").job()
  expect label_of(picture(roomy, Highlight {}), :tie(at(2, 3))) == "25"
  expect amber_loads(roomy).is_empty()

  tight = Player.on(gatehouse, ">w^w^w^a2t$w^w").job()
  expect label_of(picture(tight, Highlight {}), :tie(at(2, 3))) == "29"
  expect amber_loads(tight) == [29]
}

test "at every stage, a load is amber just when one more person would be too much" {
  for stage in stages {
    tight = stage.site.strains().filter(strain => strain.limit - strain.load < 5)
    expect amber_loads(stage) == tight.map(strain => strain.load).sorted()
  }
}

test "a crowded platform doesn't hide the next pole, or its load" {
  keys = each("w^ad>12$<w^w^w^", "w^adw>12$", "w^d>w<1$23$")
  for job in replay(wall, keys) { expect_loads_shown(job) }
}

fn row_after(keys: Str, row: Size) -> Text {
  text_of(picture(job_after(wall, keys), Highlight {})[row])
}

test "a stack loses its counts only where there's no room for them" {
  expect row_after("w^ad>1$<w^w^w^", 3).contains("┃10≡2‖4A")
  expect row_after("w^ad>12$<w^w^w^", 3).contains("┃10 ≡‖BA")
  expect row_after("w^d>w<1$23$", 3).contains("@ABC‖≡ ┃1")
}

test "the stacks at the two ends of a board don't hide each other" {
  // Ada and Ben both have poles and boards.
  expect row_after("w^d1$>2$<v", 3).contains("A‖≡ ≡‖B")
}

// Each spot's people and spares stand against its pole, apart from those of any other spot. A stack
// leaves out its counts, or a mark, only if there's no room.
fn expect_crowds_shown(job: Job) {
  (layout, rows) = (job.site.layout, picture(job, Highlight {}))
  boards = layout.pieces().filter(span => span.kind() == :board)
  for spot in job.tower.open_spots() {
    letters = people_at(layout, spot).map(((letter, _)) => letter)
    kinds = Kind.all.filter(kind => layout.spares_at(spot, kind) > 0)
    if spot.is_on_ground() or (letters.is_empty() and kinds.is_empty()) { continue }

    is_to_right =
      boards.any(span => span.first == spot) and not boards.any(span => span.second == spot)
    start = 8 * (spot.bay + Int(is_to_right))
    gap = text_of(rows[2 * spot.lift + 1][start..start + 7])
    shown = if is_to_right { gap.cut(' ').0 } else { last_word(gap) }

    marks = kinds.map(kind => "{spare_mark(kind)}")
    counted = kinds.map(kind => "{spare_mark(kind)}{layout.spares_at(spot, kind)}")
    stacks: List<List<Text>> = [counted, marks, marks.first_items(1), []]
    readings = stacks.map(stack => outward(letters + stack, is_to_right))
    expect readings.has(shown) and not shown.is_empty()

    if shown != readings[0] {
      expect gap.count(" ") <= max(gap.count("‖") + gap.count("≡"), 1)
    }

    if shown != readings[0] and shown != readings[1] { expect gap.count(" ") <= 1 }
  }
}

// What comes after the last blank, without the load of the pole on its left.
fn last_word(gap: Str) -> Text {
  cells = gap.char_list()
  var start = cells.size
  while start > 0 and cells[start - 1] != ' ' { start -= 1 }
  while start < cells.size and is_label(cells[start]) { start += 1 }
  text_of(cells[start..])
}

fn outward(items: [Text], is_to_right: Bool) -> Text {
  if is_to_right { items.join("") } else { items.reversed().join("") }
}

test "at every stage, each platform shows its own people and spares" {
  for stage in stages { expect_crowds_shown(stage) }
}

test "however a board is crowded, each end shows its own people and spares" {
  keys = each("w^d", "w^dw>w<", "w^adw")
  var job = job_after(wall, keys)

  // Each mate stays in the yard, or is called to the near end of the board, or to the far one.
  var actions = List<Action>()
  for mate in Mate.all {
    end = each("neither", "near", "far")
    if end == "near" { actions.push(:call(mate)) }
    if end == "far" { actions.extend([:move(:right), :call(mate), :move(:left)]) }
    actions.grow_by(6, :wait)
  }

  // A step onto a board that's full is refused.
  for action in actions + [:move(:right)] {
    job.act(action) catch _ { continue }
    expect_crowds_shown(job)
  }
}

fn expect_collapse_marked(job: Job, refusal: Refusal) {
  collapse = match refusal {
    :collapse(why) => why
    :too_heavy_to_stack(heavy) => heavy.collapse
    else => return
  }

  rows = picture(job, Highlight.of(refusal))
  for spot in job.tower.open_spots() {
    expect (rows[2 * spot.lift][7 + 8 * spot.bay] == '×') == collapse.spots.has(spot)
  }

  for strain in job.site.strains() {
    expect label_of(rows, strain.member).ends_with("!!") == collapse.supports.has(strain.member)
  }

  expect collapse.spots.all(spot => job.tower.is_open(spot))
  expect collapse.supports.all(
    support => job.site.strains().any(strain => strain.member == support)
  )
}

test "at every stage, a refusal marks just what would fall and what would give way" {
  moves = Direction.all.flat_map(direction => [Action.move(direction), :fix_or_remove(direction)])
  action = each(moves + [:tie_or_untie])
  for stage in stages {
    var job = copy stage
    job.act(action) catch refusal { expect_collapse_marked(job, refusal) }
  }
}

test "whatever the player does, a refusal marks just what would fall and what would give way" (
  actions: List<Action>,
) {
  var job = copy stages[Sim.below(stages.size)]
  for action in actions {
    if job.is_finished() { break }
    job.act(action) catch refusal { expect_collapse_marked(job, refusal) }
  }
}

// The lift that a member's mark is drawn at, or just above.
fn marked_lift(member: Member) -> Int {
  match member {
    :piece(span) => span.first.lift
    :tie(spot) => spot.lift
  }
}

fn fit_in_ten_lifts(lifts: [Int]) -> Bool { lifts.all(a => lifts.all(b => a - b < 10)) }

fn expect_supports_in_sight(job: Job, breaking: [Member], is_lasting: Bool) {
  var frame = Frame.new((width, 20))
  draw(edit frame, job, Highlight { breaking, is_lasting })
  (marks, shows_scaffolder) = (frame.text().count("!!"), frame.text().contains("@"))

  lifts = breaking.map(member => marked_lift(member))
  if fit_in_ten_lifts(lifts + [job.site.layout.scaffolder.lift]) {
    expect marks == breaking.size and shows_scaffolder
  } else if is_lasting {
    expect shows_scaffolder
  } else if fit_in_ten_lifts(lifts) {
    expect marks == breaking.size
  } else {
    expect marks == 1
  }
}

test "the smallest screen shows all of the supports that would give way, if they fit on it" {
  is_lasting = each(false, true)

  // All twelve poles are in one column, and the scaffolder climbs down it.
  keys = walkthroughs[0].lines()[0] + "v".repeat(12)
  for job in replay(originals[0].tower, keys).last_items(13) {
    members = job.site.strains().map(strain => strain.member)
    for first in members {
      for second in members {
        expect_supports_in_sight(job, Set.of([first, second]).keys(), is_lasting)
      }
    }
  }
}
