// Cuts a text into pieces, once its links have been found.

// `marked` is a name after one of the caller's own marker characters, and holds that character.
pub type Kind = plain | web | email | mention | hashtag | marked(Char)

// `start` and `end` are byte offsets in the scanned text, and `text` borrows the part between them.
pub data Piece { kind: Kind, start: Size, end: Size, text: Str }

// Returns the links, with a plain piece for each gap around them. The links have to be in order.
pub fn fill_gaps(text: Str, links: [Piece]) -> List<Piece> {
  var pieces = List<Piece>(), done = 0
  for link in links {
    if done < link.start { pieces.push(Piece.of(:plain, text, done, link.start)) }
    pieces.push(link)
    done = link.end
  }

  if done < text.size { pieces.push(Piece.of(:plain, text, done, text.size)) }
  pieces
}

internal fn Piece.of(kind: Kind, text: Str, start: Size, end: Size) -> Piece {
  Piece { kind, start, end, text: text[start..end] }
}
