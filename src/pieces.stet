// Cuts a text into pieces, once its links have been found.
import ./terms/urls

// `marked` is a name after one of the caller's own marker characters, and holds that character.
// `code` only comes with chat formatting.
pub type Kind = plain | web | email | mention | hashtag | marked(Char) | code

// `start` and `end` are byte offsets in the scanned text, and `text` borrows the part between them.
// `has_scheme` is true of `https://example.com`, and not of `example.com`. `has_label` is true of a
// link that's written as `[label](address)`.
pub data Piece {
  kind: Kind,
  start: Size,
  end: Size,
  text: Str,
  has_scheme: Bool = false,
  has_label: Bool = false,
}

// A mailbox's name may also have `%` and `&`, which mean something else in a URL.
const mailto_chars = ascii_set_where(c => c.is_letter() or c.is_digit() or "@._+-'".has(c))

// Returns where a web or email link leads. If it has no scheme, it's given `https://` or `mailto:`,
// and a mailbox's `’` becomes the `'` that it stands for. This isn't escaped for HTML.
pub fn Piece.url(self) -> Text? {
  claim (result is not none) == (@kind is :web | :email)
  claim if result is some(url) {
    url.bytes
      == if @has_scheme {
        @address().bytes
      } else if @kind == :web {
        "https://".bytes + @address().bytes
      } else {
        "mailto:".bytes + @address().bytes.replace("’", "'").percent_encoded(mailto_chars, false)
      }
  }

  claim if result is some(url) and not @has_scheme {
    urls.has_scheme(url) and urls.scheme_of(url) == if @kind == :web { "https" } else { "mailto" }
  }

  // An address without a scheme can't name a second recipient, or set a header.
  claim if result is some(url) and not @has_scheme and @kind == :email {
    url.bytes[7..].percent_decoded(false) == some(@address().bytes.replace("’", "'"))
      and every byte in url.bytes { byte is not ',' | ';' | '?' | '&' | '#' }
  }

  match @kind {
    :web | :email if @has_scheme => "{@address()}"
    :web => "https://{@address()}"
    :email => "mailto:{@address().replace("’", "'").percent_encode(mailto_chars)}"
    :plain | :mention | :hashtag | :marked(_) | :code => none
  }
}

// Returns a link's address as it was written, without any label and the brackets around it.
pub fn Piece.address(self) -> Str {
  claim if not @has_label { result == @text }

  if @has_label and @text.cut(']').1 is some(rest) {
    rest.trim_prefix("(").trim_suffix(")")
  } else {
    @text
  }
}

// Returns what follows the marker of a mention, a hashtag or a marked name.
pub fn Piece.name(self) -> Str? {
  match @kind {
    :mention => @text.strip_prefix("@")
    :hashtag => @text.strip_prefix("#")
    :marked(marker) => @text.slice(marker.utf8_size(), @text.size)
    :plain | :web | :email | :code => none
  }
}

// Returns what a viewer should show: a link's label, the code between its backticks, or else the
// piece's own text. This isn't escaped for HTML.
pub fn Piece.shown_text(self) -> Str {
  claim if not @has_label and @kind != :code { result == @text }

  if @has_label { return @text.cut(']').0.trim_prefix("[") }
  if @kind == :code { @text.trim_chars("`") } else { @text }
}

// Returns all of `upper`, and those of `lower` that overlap none of them, in order.
pub fn overlay(text: Str, upper: [Piece], lower: [Piece]) -> List<Piece> {
  proved require are_in_order(upper, text, 0, text.size), are_in_order(lower, text, 0, text.size)
  claim are_in_order(result, text, 0, text.size)
  claim every piece in result { upper.has(piece) or lower.has(piece) }
  claim every piece in upper { result.has(piece) }
  claim every piece in lower {
    result.has(piece) or any over in upper { over.overlaps(piece) }
  }

  var merged = List<Piece>(), next = 0
  for piece in lower {
    while next < upper.size and upper[next].end <= piece.start {
      invariant if merged.last() is some(last) {
        (next == upper.size or last.end <= upper[next].start) and last.end <= piece.start
      }

      merged.push(upper[next])
      next += 1
    }

    if next == upper.size or piece.end <= upper[next].start { merged.push(piece) }
  }

  merged.extend(upper[next..])
  merged
}

// Returns the links, with a plain piece for each gap around them.
pub fn fill_gaps(text: Str, links: [Piece]) -> List<Piece> {
  proved require are_in_order(links, text, 0, text.size)
  claim covers(result, text, text.size)
  claim every piece in result {
    (piece.kind == :plain and not piece.has_label) or links.has(piece)
  }

  claim every link in links { result.has(link) }

  var pieces = List<Piece>(), done = 0
  for index, link in links {
    invariant done == if index == 0 { 0 } else { links[index - 1].end }
    invariant covers(pieces, text, done)

    if done < link.start { pieces.push(Piece.of(:plain, text, done, link.start)) }
    pieces.push(link)
    done = link.end
  }

  if done < text.size { pieces.push(Piece.of(:plain, text, done, text.size)) }
  pieces
}

internal fn Piece.of(kind: Kind, text: Str, start: Size, end: Size) -> Piece {
  require start <= end, text.is_boundary(start), text.is_boundary(end)

  Piece { kind, start, end, text: text[start..end] }
}

// Only chat formatting makes such a piece.
pub spec fn Piece.is_formatted(self) -> Bool { @kind == :code or @has_label }

pub spec fn Piece.holds(self, start: Int, end: Int) -> Bool { @start <= start and end <= @end }

pub spec fn Piece.overlaps(self, other: Piece) -> Bool { @start < other.end and other.start < @end }

// The piece isn't empty, and its text is what lies between its offsets.
internal spec fn Piece.is_part_of(self, text: Str) -> Bool {
  @start < @end
    and text.is_boundary(@start)
    and text.is_boundary(@end)
    and @text.bytes == text.bytes[@start..@end]
}

// The pieces are parts of `text` between `start` and `limit`, and each ends before the next begins.
pub spec fn are_in_order(pieces: [Piece], text: Str, start: Int, limit: Int) -> Bool {
  (every piece in pieces {
    piece.is_part_of(text) and start <= piece.start and piece.end <= limit
  }) and every i in 1..pieces.size { pieces[i - 1].end <= pieces[i].start }
}

// So each ends before all that come later.
pub proof fn are_apart(pieces: [Piece], text: Str) {
  require are_in_order(pieces, text, 0, text.size)
  claim every i in 0..pieces.size {
    every j in 0..i { pieces[j].end <= pieces[i].start }
  }
}

// Joined in order, the pieces are `text` up to `end`, and each begins where the one before it ends.
pub spec fn covers(pieces: [Piece], text: Str, end: Int) -> Bool {
  0 <= end <= text.size
    and pieces.flat_map(piece => piece.text.bytes) == text.bytes[..end]
    and (every piece in pieces { piece.is_part_of(text) })
    and (every i in 1..pieces.size { pieces[i - 1].end == pieces[i].start })
    and if pieces.size == 0 {
      end == 0
    } else {
      pieces[0].start == 0 and pieces[pieces.size - 1].end == end
    }
}
