// The terms in which the claims about code and labelled links are written. They come from the
// ticket, and use none of the code that finds those.
import ./pieces { Piece }

// From `start` to `end` there are only backticks, with no other on either side.
pub spec fn is_run(text: [u8], start: Int, end: Int) -> Bool {
  0 <= start < end <= text.size
    and text.get(start - 1) != '`'
    and text.get(end) != '`'
    and every i in start..end { text[i] == '`' }
}

// A run begins at `start`, and one of the same size ends at `end`, near enough to close it.
pub spec fn can_close(text: [u8], start: Int, end: Int) -> Bool {
  if not (0 <= start < end <= text.size) { return false }
  size = text.skip(start, "`") - start
  is_run(text, start, start + size)
    and is_run(text, end - size, end)
    and start + size < end - size
    and (size >= 3 or every i in start + size..end - size { text[i] is not '\n' | '\r' })
}

// The run at `start` is closed by the first that can close it.
pub spec fn is_code(text: [u8], start: Int, end: Int) -> Bool {
  can_close(text, start, end)
    and every earlier in start..end { not can_close(text, start, earlier) }
}

// Each run before `limit` that could be closed opens code, or is inside some.
pub spec fn misses_no_code(reported: [Piece], text: [u8], limit: Int) -> Bool {
  every start in 0..limit {
    every end in start..=text.size {
      if can_close(text, start, end) {
        any piece in reported { piece.kind == :code and piece.start <= start < piece.end }
      }
    }
  }
}
