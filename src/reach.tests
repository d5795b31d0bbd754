import ./helpers { at }

test "reach is three lifts and two bays" {
  expect is_within_reach(at(0, 4), at(2, 7)) and is_within_reach(at(2, 7), at(0, 4))
  expect not is_within_reach(at(0, 4), at(0, each(0, 8)))
    and not is_within_reach(at(3, 4), at(0, 4))
}
