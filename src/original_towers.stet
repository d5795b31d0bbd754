// The three towers that come with the game. The player's own are in the book.
import ./tower { Tower }

const gatehouse = Tower.from_drawing("""
  ....#
  ....#
  ....S
  ....#
  ....#
  ...S
  ...#
  ...#
  ...S
  ...#
  ...#
  ...S
  ...#
  ...#
  ...#
  """)

const st_botolphs = Tower.from_drawing("""
  ..#
  ..#
  ..#
  ..#
  ..S
  ..#
  ...#
  ...#
  ...S
  ...#
  ...#
  ....#
  ....S
  ....#
  ....#
  ....#
  ....#
  """)

const old_crooked = Tower.from_drawing("""
  ....#
  ....#
  ....#
  ...#
  ...#
  ...S
  ...#
  ...#
  ..#
  ..#
  ..S
  ..#
  ...#
  ...#
  ...#
  ...S
  ....#
  ....#
  ....#
  ....#
  """)

// `par` is the turns that its walkthrough in test/walkthroughs.stet takes.
pub data Original { name: Text, tower: Tower, par: Size, brief: Text }

pub const originals: List<Original> = [
  Original {
    name: "The Gatehouse",
    tower: gatehouse,
    par: 155,
    brief: "Two poles short, with plenty of sound stone.",
  },
  Original {
    name: "St Botolph's",
    tower: st_botolphs,
    par: 181,
    brief: "Four poles short, and it leans out over you.",
  },
  Original {
    name: "Old Crooked",
    tower: old_crooked,
    par: 264,
    brief: "Seven poles short, and bent like a knee.",
  },
]
