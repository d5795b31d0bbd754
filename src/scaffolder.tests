import ./helpers { at, board, built, pole, poles, wall }
import ./layout { Posting }

fn standing_at(spot: Spot, take layout: Layout) -> Layout { Layout { ..layout, scaffolder: spot } }

test "climbing needs a pole, and walking needs a board or the ground" {
  layout = standing_at(at(1, 1), built([pole(1, 0), board(0, 1)]))
  expect move(layout, wall, :down).layout.scaffolder == at(1, 0)
  expect move(layout, wall, :left).layout.scaffolder == at(0, 1)
  expect move(layout, wall, :up) fails :no_way(:up)
  expect move(layout, wall, :right) fails :no_way(:right)
  expect move(standing_at(at(2, 0), layout), wall, :right) fails :no_way(:right)
}

test "a step that would overload a pole is refused" {
  seven = standing_at(at(2, 9), built(poles(2, 2, 9), [at(2, 9)]))
  expect move(seven, wall, :down).layout.scaffolder == at(2, 8)

  eight = standing_at(at(2, 9), built(poles(2, 1, 9), [at(2, 9)]))
  expect move(eight, wall, :down) fails :collapse(Collapse { weight: 20, limit: 18, .. })
}

test "a piece comes from the yard, and goes back to it" {
  fixed = fix_or_remove(Layout.new(), wall, :up).layout
  expect fixed.pieces() == [pole(1, 0)] and fixed.spares_at(yard, :pole) == 11
  expect fix_or_remove(fixed, wall, :up).layout == Layout.new()
}

test "nothing is fixed into the wall, under the ground or along it" {
  expect fix_or_remove(Layout.new(), wall, each(:down, :left, :right)) fails :no_space
  expect fix_or_remove(standing_at(at(2, 1), built([pole(2, 0)])), wall, :right) fails :no_space
}

test "a mate hands over a part three lifts away, but not four" {
  expect fix_or_remove(standing_at(at(2, 3), built(poles(2, 0, 3))), wall, :up).layout.pieces().size
    == 4
  high = standing_at(at(2, 4), built(poles(2, 0, 5)))
  expect fix_or_remove(high, wall, :left) fails :no_spare(:board)
  expect fix_or_remove(high, wall, :up) fails :no_taker(:pole)
}

test "with nobody in reach, the scaffolder uses the stack underfoot" {
  high = standing_at(at(2, 4), built(poles(2, 0, 5) + [board(1, 4)]))
  removed = fix_or_remove(high, wall, :up).layout
  expect removed.spares_at(at(2, 4), :pole) == 1
  expect fix_or_remove(removed, wall, :up).layout == high
}

test "the foot can come out once there's a tie, and then the tie can't" {
  layout = standing_at(at(2, 1), built(poles(2, 0, 3)))
  expect fix_or_remove(layout, wall, :down) fails :collapse(Collapse { limit: 0, weight: 9, .. })

  tied = Layout { ..layout, ties: [at(2, 3)] }
  lifted = fix_or_remove(tied, wall, :down).layout
  expect lifted.pieces() == poles(2, 1, 3)
  expect tie_or_untie(standing_at(at(2, 3), lifted), wall) fails :collapse(_)
  expect tie_or_untie(standing_at(at(2, 3), tied), wall).layout.ties.is_empty()
}

test "the foot can come out once a board leads to another leg" {
  frame = built([pole(2, 0), pole(1, 0), board(1, 1)])
  expect fix_or_remove(standing_at(at(2, 1), frame), wall, :down).layout.pieces().size == 2
}

test "a board stays while it's someone's post, or has spares on it" {
  var layout = standing_at(at(2, 1), built([pole(2, 0), board(1, 1)]))
  if each(true, false) {
    layout.mates[0].post = at(2, 1)
  } else {
    layout.parts[5].place = :stacked(at(2, 1))
  }

  expect fix_or_remove(layout, wall, :left) fails :platform_in_use(Spot { bay: 2, lift: 1 })
}

test "a mate whose stack is full takes no more" {
  var layout = standing_at(at(2, 5), built(poles(2, 0, 6) + [board(1, 4)]))
  layout.mates[0] = Posting { at: at(2, 4), post: at(2, 4) }
  for index in 6..9 { layout.parts[index].place = :stacked(at(2, 4)) }
  expect fix_or_remove(layout, wall, :up).layout.spares_at(at(2, 4), :pole) == 4

  layout.parts[9].place = :stacked(at(2, 4))
  expect fix_or_remove(layout, wall, :up) fails :no_taker(:pole)
}

test "a stack that's too heavy is named for the first mate who's at their post there" {
  // All three mates and four spares are out on a board, which is at its limit.
  pieces = poles(2, 0, 6) + [board(1, 4), board(1, 5)]
  var layout = standing_at(at(2, 5), built(pieces, [at(2, 6)]))
  layout.mates = [Posting { at: at(1, 4), post: at(1, 4) }; 3]
  for index in 8..12 { layout.parts[index].place = :stacked(at(1, 4)) }
  expect fix_or_remove(layout, wall, :left) fails :too_heavy_to_stack(HeavyPart {
    kind: :board,
    keeper: some(:ada),
    collapse: Collapse { weight: 26, limit: 24, .. },
  })

  layout.mates[0].post = yard
  expect fix_or_remove(layout, wall, :left) fails :too_heavy_to_stack(HeavyPart {
    keeper: some(:ben),
    ..,
  })
}

test "a tie needs sound masonry, and there are three" {
  column = built(poles(2, 0, 12))
  expect tie_or_untie(standing_at(at(2, 2), column), wall) fails :unsound
  expect tie_or_untie(standing_at(at(2, 3), column), wall).layout.ties == [at(2, 3)]
  expect tie_or_untie(standing_at(at(1, 3), built(poles(1, 0, 3))), wall) fails :unsound
  expect tie_or_untie(standing_at(at(2, 0), Layout.new()), wall) fails :nothing_to_tie

  used = Layout { ..column, ties: [at(2, 3), at(2, 6), at(2, 9)] }
  expect tie_or_untie(standing_at(at(2, 12), used), wall) fails :no_ties_left
}

test "a mate is called only to a platform that they can get to" {
  layout = built([pole(2, 0), board(1, 1), pole(2, 1)] + [board(1, 3)], [at(2, 3)])
  expect call(standing_at(at(1, 1), layout), :ben).layout.posting(:ben)
    == Posting { at: yard, post: at(1, 1) }
  expect call(standing_at(yard, layout), :ben).layout.posting(:ben).is_at_post()
  expect call(standing_at(at(2, 2), layout), :ben) fails :not_a_platform
  expect call(standing_at(at(2, 3), layout), :ben) fails :cut_off(:ben)
}

test "a mate who's on the way to a post hands nothing over" {
  var layout = Layout.new()
  for edit mate in layout.mates { mate.post = at(2, 0) }
  expect fix_or_remove(layout, wall, :up) fails :no_spare(:pole)
}

test "the pole under a climbing mate stays" {
  var layout = standing_at(at(2, 0), built([pole(2, 0)]))
  layout.mates[0].at = at(2, 1)
  expect fix_or_remove(layout, wall, :up) fails :collapse(Collapse { weight: 5, limit: 0, .. })
}
