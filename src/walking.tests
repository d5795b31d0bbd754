import ./helpers { at, board, built, poles, standing }
import ./layout { Posting }
import ./tower { Spot }

test "a mate takes one step a turn, and stops at the post" {
  var layout = built(poles(1, 0, 2) + [board(1, 2)])
  layout.mates[1].post = at(2, 2)
  var site = standing(layout), path = List<Spot>()
  for _ in 0..5 {
    walk(edit site)
    path.push(site.layout.posting(:ben).at)
  }

  expect path == [at(1, 0), at(1, 1), at(1, 2), at(2, 2), at(2, 2)]
}

test "a mate waits where the way is gone" {
  var layout = built([board(1, 3)], [at(2, 3)])
  layout.mates[0].post = at(2, 3)
  var site = standing(layout)
  walk(edit site)
  expect site.layout == layout and holdup(layout, :ada) == :cut_off
}

test "when three mates make for a section that takes two, the third waits" {
  var layout = built(poles(2, 1, 3) + [board(1, 1), board(1, 3)], [at(2, 3)])
  layout.mates = [Posting { at: at(2, 3), post: at(2, 1) }; 3]
  var site = standing(layout)
  for _ in 0..4 { walk(edit site) }

  expect site.layout.mates.map(mate => mate.at) == [at(2, 1), at(2, 1), at(2, 3)]
  expect holdup(site.layout, :col) is some(:too_heavy(Collapse { weight: 20, limit: 18, .. }))
  expect holdup(site.layout, :ada) is none
}
