// Cuts a text into pieces, once its links have been found.

// `marked` is a name after one of the caller's own marker characters, and holds that character.
pub type Kind = plain | web | email | mention | hashtag | marked(Char)

// `start` and `end` are byte offsets in the scanned text, and `text` borrows the part between them.
// `has_scheme` is true of `https://example.com`, and not of `example.com`.
pub data Piece { kind: Kind, start: Size, end: Size, text: Str, has_scheme: Bool = false }

// A mailbox's name may also have `%` and `&`, which mean something else in a URL.
const mailto_chars = ascii_set_where(c => c.is_letter() or c.is_digit() or "@._+-'".has(c))

// Returns where a web or email link leads. If it has no scheme, it's given `https://` or `mailto:`.
// This isn't escaped for HTML.
pub fn Piece.url(self) -> Text? {
  match @kind {
    :web | :email if @has_scheme => "{@text}"
    :web => "https://{@text}"
    :email => "mailto:{@text.percent_encode(mailto_chars)}"
    :plain | :mention | :hashtag | :marked(_) => none
  }
}

// Returns what follows the marker of a mention, a hashtag or a marked name.
pub fn Piece.name(self) -> Str? {
  match @kind {
    :mention => @text.strip_prefix("@")
    :hashtag => @text.strip_prefix("#")
    :marked(marker) => @text.slice(marker.utf8_size(), @text.size)
    :plain | :web | :email => none
  }
}

// Returns the links, with a plain piece for each gap around them.
pub fn fill_gaps(text: Str, links: [Piece]) -> List<Piece> {
  require every link in links {
    link.start < link.end and text.slice(link.start, link.end) == link.text
  }

  require every i in 1..links.size { links[i - 1].end <= links[i].start }

  var pieces = List<Piece>(), done = 0
  for link in links {
    if done < link.start { pieces.push(Piece.of(:plain, text, done, link.start)) }
    pieces.push(link)
    done = link.end
  }

  if done < text.size { pieces.push(Piece.of(:plain, text, done, text.size)) }
  pieces
}

internal fn Piece.of(kind: Kind, text: Str, start: Size, end: Size) -> Piece {
  require start <= end, text.is_boundary(start), text.is_boundary(end)

  Piece { kind, start, end, text: text[start..end] }
}
