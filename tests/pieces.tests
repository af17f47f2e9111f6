// How a text is cut into pieces.
import linkify { Piece }
import ./helpers { usual_scanner }

test "the text around links is plain" {
  expect usual_scanner.scan("é #a, #b!") == [
    Piece { kind: :plain, start: 0, end: 3, text: "é " },
    Piece { kind: :hashtag, start: 3, end: 5, text: "#a" },
    Piece { kind: :plain, start: 5, end: 7, text: ", " },
    Piece { kind: :hashtag, start: 7, end: 9, text: "#b" },
    Piece { kind: :plain, start: 9, end: 10, text: "!" },
  ]
}

test "no piece is empty" {
  expect usual_scanner.scan("").is_empty()
  expect usual_scanner.scan("#京@b") == [
    Piece { kind: :hashtag, start: 0, end: 4, text: "#京" },
    Piece { kind: :mention, start: 4, end: 6, text: "@b" },
  ]
}
