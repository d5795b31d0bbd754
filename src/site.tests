import ./helpers { at, board, built, pole, poles }
import ./layout { Posting }

fn loads_in(layout: Layout) -> List<Int> { Site.new(layout).strains().map(strain => strain.load) }

fn collapse_of(layout: Layout) -> Collapse {
  _ = Site.new(layout) catch collapse { return collapse }
  panic("it stands")
}

fn with_everyone_at(take layout: Layout, spot: Spot) -> Layout {
  Layout { ..layout, scaffolder: spot, mates: [Posting { at: spot, post: spot }; 3] }
}

test "every spot above the ground has a joint of its own" {
  spot = at(each(0..bay_count), each(1..=max_lift))
  expect loads.anchor < joint_at(spot) < joint_count and spot_of(joint_at(spot)) == spot
}

test "each pole carries all that's above its foot" {
  layout = Layout { ..built(poles(1, 0, 3) + [board(0, 2)]), scaffolder: at(1, 3) }
  expect loads_in(layout) == [12, 10, 6, 1]
}

test "spare parts and mates weigh on their platform" {
  var layout = built([pole(1, 0), board(0, 1)])
  layout.parts[5].place = :stacked(at(0, 1))
  layout.mates[2].at = at(0, 1)
  expect loads_in(layout) == [10, 8]
}

test "a section with no way to the ground or the wall is unsupported" {
  collapse = collapse_of(built(poles(1, 1, 3)))
  expect collapse.spots == [at(1, 1), at(1, 2), at(1, 3)]
  expect collapse.supports.is_empty() and collapse.weight == 4 and collapse.limit == 0
}

test "a tie holds the same section, and what's below it hangs" {
  strains = Site.new(built(poles(1, 1, 3), [at(1, 2)])).strains()
  expect strains == [
    Strain { member: :piece(pole(1, 1)), load: 1, limit: 18, is_hanging: true },
    Strain { member: :piece(pole(1, 2)), load: 1, limit: 40, is_hanging: false },
    Strain { member: :tie(at(1, 2)), load: 4, limit: 30, is_hanging: false },
  ]
}

test "a load that has hung up to a board goes down from there, though a tie above is nearer" {
  frame = built(poles(2, 0, 6) + [board(1, 4), pole(1, 3)], [at(2, 6)])
  strains = Site.new(Layout { ..frame, scaffolder: at(1, 3) }).strains()
  expect strains.filter(strain => strain.is_hanging).map(strain => strain.member)
    == [:piece(pole(1, 3))]
  expect strains.last() == Strain { member: :tie(at(2, 6)), load: 1, limit: 30, is_hanging: false }
}

test "nobody can hang from a bare tie" {
  collapse = collapse_of(Layout { ..built([], [at(1, 2)]), scaffolder: at(1, 2) })
  expect collapse.spots == [at(1, 2)] and collapse.supports.is_empty()
}

test "an overload doesn't hide what has no support at all" {
  collapse = collapse_of(with_everyone_at(built([pole(1, 1), pole(0, 5)], [at(1, 2)]), at(1, 1)))
  expect collapse == Collapse { spots: [at(0, 5), at(0, 6)], weight: 2, supports: [], limit: 0 }
}

test "a pole takes less hanging than standing" {
  expect loads_in(with_everyone_at(built([pole(1, 0)]), at(1, 1))) == [21]
  collapse = collapse_of(with_everyone_at(built([pole(1, 1)], [at(1, 2)]), at(1, 1)))
  expect collapse
    == Collapse { spots: [at(1, 1)], weight: 21, supports: [:piece(pole(1, 1))], limit: 18 }
}

test "a second tie takes what one can't" {
  collapse = collapse_of(with_everyone_at(built(poles(1, 1, 7), [at(1, 1)]), at(1, 7)))
  expect collapse.supports == [:tie(at(1, 1))] and collapse.weight == 32 and collapse.limit == 30

  strains =
    Site.new(with_everyone_at(built(poles(1, 1, 7), [at(1, 1), at(1, 4)]), at(1, 7))).strains()
  expect strains.filter(strain => strain.member is :tie(_)).sum(strain => strain.load) == 32
}

test "a board under a column has a limit of its own" {
  layout = with_everyone_at(built([pole(1, 0), board(0, 1)] + poles(0, 1, 3)), at(0, 3))
  collapse = collapse_of(layout)
  expect collapse.supports == [:piece(board(0, 1))] and collapse.weight == 25
}
