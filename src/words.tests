import ./helpers { at, board, pole }

fn said(supports: [Member]) -> Text {
  refusal(:collapse(Collapse { spots: [at(1, 4)], weight: 99, supports, limit: 77 }))
}

test "an overload gives its weight, its supports and their limit" {
  expect said([:piece(pole(1, 3))])
    == "Overloaded! What's marked × would put 99 on the pole under lift 4, which can take 77."
  expect said([:piece(pole(1, 4)), :tie(at(1, 4))])
    .contains("99 on the pole hanging from lift 5 and the tie at lift 4, which can take 77.")
  expect said([:piece(board(0, 4))]).contains("99 on the board at lift 4,")
  expect said([:piece(pole(1, 3)), :piece(pole(1, 4)), :tie(at(1, 4))])
    .contains("99 on the 3 supports marked !!, which can take 77.")
}

test "what has no supports is unsupported" {
  expect said([]).starts_with("Unsupported! What's marked × weighs 99,")
}

test "an overload is given in full up to 150 characters, and then by its figures alone" {
  why = Collapse { spots: [at(1, 4)], weight: 99, supports: [:tie(at(1, 4))], limit: 77 }
  trouble = "x".repeat(150 - ". {collapse(why)}".char_count())
  expect with_overload(trouble, why) == "{trouble}. {collapse(why)}"
  expect with_overload(trouble + "x", why)
    == "{trouble}x: 99 on the tie at lift 4, which can take 77."
}
