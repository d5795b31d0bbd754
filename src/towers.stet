// The towers that can be played.
import ./tower { Tower }

const gatehouse = Tower.from_drawing(
  "The Gatehouse",
  """
    ....#
    ....#
    ....S
    ....#
    ....#
    ...S
    ...#
    ...#
    ...S
    ...#
    ...#
    ...S
    ...#
    ...#
    ...#
    """,
)

const st_botolphs = Tower.from_drawing(
  "St Botolph's",
  """
    ..#
    ..#
    ..#
    ..#
    ..S
    ..#
    ...#
    ...#
    ...S
    ...#
    ...#
    ....#
    ....S
    ....#
    ....#
    ....#
    ....#
    """,
)

const old_crooked = Tower.from_drawing(
  "Old Crooked",
  """
    ....#
    ....#
    ....#
    ...#
    ...#
    ...S
    ...#
    ...#
    ..#
    ..#
    ..S
    ..#
    ...#
    ...#
    ...#
    ...S
    ....#
    ....#
    ....#
    ....#
    """,
)

// `par` is the turns that the walkthrough in the tests takes.
pub data Contract { tower: Tower, par: Size, brief: Text }

pub const contracts: List<Contract> = [
  Contract { tower: gatehouse, par: 155, brief: "Two poles short, with plenty of sound stone." },
  Contract { tower: st_botolphs, par: 181, brief: "Four poles short, and it leans out over you." },
  Contract { tower: old_crooked, par: 264, brief: "Seven poles short, and bent like a knee." },
]
