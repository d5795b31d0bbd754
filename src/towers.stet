// The towers that can be played.
import ./tower { Tower }

const gatehouse = Tower.from_drawing("""
  ....#
  ....#
  ....S
  ....#
  ....#
  ...S
  ...#
  ...#
  ...S
  ...#
  ...#
  ...S
  ...#
  ...#
  ...#
  """)

const st_botolphs = Tower.from_drawing("""
  ..#
  ..#
  ..#
  ..#
  ..S
  ..#
  ...#
  ...#
  ...S
  ...#
  ...#
  ....#
  ....S
  ....#
  ....#
  ....#
  ....#
  """)

const old_crooked = Tower.from_drawing("""
  ....#
  ....#
  ....#
  ...#
  ...#
  ...S
  ...#
  ...#
  ..#
  ..#
  ..S
  ..#
  ...#
  ...#
  ...#
  ...S
  ....#
  ....#
  ....#
  ....#
  """)

// `par` is the turns that the walkthrough in the tests takes.
pub data Contract { name: Text, tower: Tower, par: Size, brief: Text }

pub const contracts: List<Contract> = [
  Contract {
    name: "The Gatehouse",
    tower: gatehouse,
    par: 155,
    brief: "Two poles short, with plenty of sound stone.",
  },
  Contract {
    name: "St Botolph's",
    tower: st_botolphs,
    par: 181,
    brief: "Four poles short, and it leans out over you.",
  },
  Contract {
    name: "Old Crooked",
    tower: old_crooked,
    par: 264,
    brief: "Seven poles short, and bent like a knee.",
  },
]
