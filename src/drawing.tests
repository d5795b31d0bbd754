import ./original_towers { originals }

fn drawn(rows: Str, strokes: [Stroke]) -> Drawing {
  var drawing = Drawing.new(Tower.from_drawing(rows))
  for stroke in strokes { drawing.draw(stroke) }
  drawing
}

fn Drawing.shows(self, rows: Str, cursor: Int) -> Bool {
  @tower == Tower.from_drawing(rows) and @cursor == cursor
}

const hut = "..#\n...S\n...#"

test "the cursor starts at the clock's lift, and each stroke changes just its own" {
  expect drawn(hut, []).shows(hut, 2) and drawn(hut, [:down, :down, :up]).shows(hut, 1)
  expect drawn(hut, [:left]).shows(".#\n...S\n...#", 2)
  expect drawn(hut, [:down, :right]).shows("..#\n....S\n...#", 1)
  expect drawn(hut, [:switch_masonry, :down, :switch_masonry]).shows("..S\n...#\n...#", 1)
  expect drawn(hut, [:down, :insert]).shows("..#\n...S\n...S\n...#", 2)
  expect drawn(hut, [:down, :down, :insert]).shows("..#\n...S\n...#\n...#", 1)
  expect drawn(hut, [:remove]).shows("...S\n...#", 1)
  expect drawn(hut, [:down, :remove]).shows("..#\n...#", 0)
}

test "a stroke that would break a limit is refused, with that limit" {
  expect drawn(hut, [:up]) fails :above_clock
  expect drawn(hut, [:down, :down, :down]) fails :below_ground
  expect drawn(hut, [:left, :left]) fails :too_narrow
  expect drawn(hut, [:down, :right, :right]) fails :too_wide
  expect drawn(hut, [:down, :down, :left, :left]) fails :ground_too_narrow
  expect drawn(hut, [:down, :down, :switch_masonry]) fails :ground_is_rotten
  expect drawn(hut, [:down, :down, :remove]) fails :ground_stays
  expect drawn(hut, [:remove, :remove]) fails :too_short
  expect drawn(hut, List.filled(17, Stroke.insert)).tower.clock().lift == 19
  expect drawn(hut, List.filled(18, Stroke.insert)) fails :too_tall
}

test "each original tower is within the limits" {
  expect originals.all(original => Shape.of(original.tower) is not none)
}
