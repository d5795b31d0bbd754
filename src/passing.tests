import ./helpers { at, board, built, poles, standing }
import ./layout { Posting, yard }

// A column with Ada in the yard, and Ben and Col on boards at these lifts.
fn chain(ben: Int, col: Int) -> Layout {
  var layout = built(poles(1, 0, col) + [board(0, ben), board(0, col)])
  layout.mates[1] = Posting { at: at(1, ben), post: at(1, ben) }
  layout.mates[2] = Posting { at: at(1, col), post: at(1, col) }
  layout
}

fn after_passing(take layout: Layout, passing: Passing, turns: Int) -> Layout {
  var site = standing(layout)
  for _ in 0..turns { pass_spares(edit site, site.layout.parts, passing) }
  site.layout
}

fn stack(layout: Layout, spot: Spot) -> (Int, Int) {
  (layout.spares_at(spot, :pole), layout.spares_at(spot, :board))
}

test "a part goes up one reach in a turn" {
  first = after_passing(chain(3, 6), :upward, 1)
  expect stack(first, at(1, 3)) == (1, 0) and stack(first, at(1, 6)) == (0, 0)

  second = after_passing(first, :upward, 1)
  expect stack(second, at(1, 3)) == (1, 0) and stack(second, at(1, 6)) == (1, 0)
}

test "nothing is passed across a gap of four lifts" {
  layout = after_passing(chain(3, 7), :upward, 20)
  expect stack(layout, at(1, 3)) == (4, 2) and stack(layout, at(1, 7)) == (0, 0)
}

test "a part skips a mate if the next is within reach too" {
  expect stack(after_passing(chain(1, 3), :upward, 1), at(1, 3)) == (1, 0)
}

test "passing stops short of an overload" {
  site = standing(after_passing(chain(3, 6), :upward, 20))
  expect site.strains()[0].load == 39 and stack(site.layout, yard) != (0, 0)
}

test "spares can be held, or passed back down" {
  raised = after_passing(chain(3, 6), :upward, 4)
  expect after_passing(raised, :held, 5) == raised
  expect after_passing(raised, :downward, 9) == chain(3, 6)
}

test "a mate who's on the way to a post neither gives nor takes" {
  var layout = chain(3, 6)
  layout.mates[each(0, 1)].post = at(0, 3)
  expect after_passing(layout, :upward, 5) == layout
}

test "a part that the scaffolder has just handed over waits for the next turn" {
  start = chain(3, 6)
  layout = start.with_part_at(11, :stacked(at(1, 3)))
  var site = standing(layout)
  pass_spares(edit site, start.parts, :upward)
  expect stack(site.layout, at(1, 6)) == (0, 0)
}
