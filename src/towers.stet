// The towers that can be played.
import ./tower { Tower }

pub const gatehouse = Tower.from_drawing(
  "The Gatehouse",
  """
    ....#
    ....#
    ....S
    ...#
    ...#
    ...S
    ...#
    ...#
    ...#
    """,
)
