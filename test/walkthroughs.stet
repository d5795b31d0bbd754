// The tests in src/ and the scripts here share this. A script can't import a .tests file.

// A way to finish each original tower. The first line of each gets everyone onto the scaffolding,
// the second takes out its foot and mends the clock, and the rest bring everyone down.
pub const walkthroughs: List<Text> = [
  """
    >w^w^w^a2t$ w^w^w^a3$ w^w^w^at1$ w^w^w^d
    vvvvvvvvvvv s^s^ ^^^^^^^^^>t2$ w^w^m
    vwvw <vvvvvvvvv2$ vsvsv123$
    """,
  """
    >w^w^w^a2$ w^d>t<w^w^a3$ w^w^tw^a<1$ w^w^w^ta
    vvv>vvvvv2 va vvs^s^s^s$ ^^^^^<^^^2$ w^w^w^w^m
    vwvwvwvw vvv>vvvvv2$ svsvsvsv123$
    """,
  """
    >w^w^w^a2$ w^taw^w^a<3$ w^w^w^ta1$ w^w^w^d
    vvvvvv>vv2va vvs^s^s^s ^^<^^^^^^2$ >w^w^tw^a3 vvv<vvvvvv>s<d^s^s ^^^^>^^^w^w^d>w^w^m
    vwvw<dvwvw vvv<vvvvsvsvd>3s$ <^^^^^^>^^^avwtvwvw
    <vvvvvv>vv2$ svsvsvsv123$
    """,
]
