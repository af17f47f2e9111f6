test "the text around links is plain" {
  text = "é #a, #b!"
  pieces = fill_gaps(text, [Piece.of(:hashtag, text, 3, 5), Piece.of(:hashtag, text, 7, 9)])
  expect pieces == [
    Piece { kind: :plain, start: 0, end: 3, text: "é " },
    Piece { kind: :hashtag, start: 3, end: 5, text: "#a" },
    Piece { kind: :plain, start: 5, end: 7, text: ", " },
    Piece { kind: :hashtag, start: 7, end: 9, text: "#b" },
    Piece { kind: :plain, start: 9, end: 10, text: "!" },
  ]
}

test "no piece is empty" {
  expect fill_gaps("", []).is_empty()

  links = [Piece.of(:hashtag, "#a@b", 0, 2), Piece.of(:mention, "#a@b", 2, 4)]
  expect fill_gaps("#a@b", links) == links
}
