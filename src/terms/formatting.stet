// The terms in which the claims about code and labelled links are written. They come from the
// rules in README.md and NOTES.md, and use none of the code that finds those.
import ../chars
import ../pieces { Piece }
import ./urls

// From `start` to `end` there are only backticks, with no other on either side.
pub spec fn is_run(text: [u8], start: Int, end: Int) -> Bool {
  0 <= start < end <= text.size
    and text.get(start - 1) != '`'
    and text.get(end) != '`'
    and every i in start..end { text[i] == '`' }
}

// A run begins at `start`, and one of the same size ends at `end`, near enough to close it.
pub spec fn can_close(text: [u8], start: Int, end: Int) -> Bool {
  if not (0 <= start < end <= text.size) { return false }
  size = text.skip(start, "`") - start
  is_run(text, start, start + size)
    and is_run(text, end - size, end)
    and start + size < end - size
    and (size >= 3 or every i in start + size..end - size { text[i] is not '\n' | '\r' })
}

// The run at `start` is closed by the first that can close it.
pub spec fn is_code(text: [u8], start: Int, end: Int) -> Bool {
  can_close(text, start, end)
    and every earlier in start..end { not can_close(text, start, earlier) }
}

// The piece shows what's left without its opening run, and as many bytes at its end.
pub spec fn shows_inside(piece: Piece, text: Str) -> Bool {
  if not piece.is_part_of(text) { return false }
  size = text.skip(piece.start, "`") - piece.start
  piece.start + size < piece.end - size
    and piece.shown_text().bytes == text.bytes[piece.start + size..piece.end - size]
}

pub proof fn trims_to_inside(piece: Piece, text: Str) {
  require piece.kind == :code, not piece.has_label, piece.is_part_of(text)
  require can_close(text, piece.start, piece.end)
  claim shows_inside(piece, text)
}

// Each run before `limit` that could be closed opens code, or is inside some.
pub spec fn misses_no_code(reported: [Piece], text: [u8], limit: Int) -> Bool {
  opaque

  every start in 0..limit {
    every end in start..=text.size {
      if can_close(text, start, end) {
        any piece in reported { piece.kind == :code and piece.start <= start < piece.end }
      }
    }
  }
}

// `piece` is `link` in round brackets, after a label in square ones, and leads where `link` does.
pub spec fn is_labelled(piece: Piece, link: Piece, text: Str) -> Bool {
  link.kind is :web | :email
    and piece.has_label
    and piece.kind == link.kind
    and piece.has_scheme == link.has_scheme
    and piece.start + 3 < link.start < link.end
    and piece.end == link.end + 1
    and piece.is_part_of(text)
    and text[piece.start] == '['
    and appears_at(text, "](", link.start - 2)
    and text[link.end] == ')'
    and piece.shown_text().bytes == text.bytes[piece.start + 1..link.start - 2]
    and piece.address().bytes == link.text.bytes
}

// The label stands for the address, or else it has none of the signs of one.
pub spec fn has_honest_label(piece: Piece) -> Bool {
  stands_for(piece.shown_text(), piece, false) or not has_address_sign(piece.shown_text())
}

// The label is the link's address, or that shortened. If it shows a host or a mailbox, as a label
// that `has_link` does, the link goes there.
pub spec fn stands_for(label: [u8], link: Piece, has_link: Bool) -> Bool {
  address = link.address()
  kept = without_dots(label)
  label == address.bytes
    or (is_start_of(kept, address)
      and if has_other_scheme(link) {
        kept == address.bytes
      } else if shows_place(kept) or has_link {
        if link.kind == :email {
          shows_all_but_message(kept, address)
        } else {
          urls.site_of(kept) == urls.site_of(address)
        }
      })
}

// The link was written with a scheme, and it isn't `http`, `https` or `mailto`.
pub spec fn has_other_scheme(link: Piece) -> Bool {
  link.has_scheme
    and not urls.has_word(link.address(), "http://", 0)
    and not urls.has_word(link.address(), "https://", 0)
    and not urls.has_word(link.address(), "mailto:", 0)
}

pub spec fn without_dots(label: [u8]) -> [u8] {
  opaque

  end = label.size - 3
  if appears_at(label, "…", end) or appears_at(label, "...", end) { label[..end] } else { label }
}

// Leaves off any `http://`, `https://` or `mailto:`.
pub spec fn without_scheme(address: [u8]) -> [u8] {
  opaque

  if urls.has_word(address, "https://", 0) { return address[8..] }
  if urls.has_word(address, "http://", 0) or urls.has_word(address, "mailto:", 0) {
    return address[7..]
  }

  address
}

// The address begins with `kept`, with or without its scheme.
pub spec fn is_start_of(kept: [u8], address: [u8]) -> Bool {
  appears_at(address, kept, 0) or appears_at(without_scheme(address), kept, 0)
}

// The address begins with `kept`, with or without its scheme, and the rest is a subject or a body.
pub spec fn shows_all_but_message(kept: [u8], address: [u8]) -> Bool {
  cuts_only_message(kept, address) or cuts_only_message(kept, without_scheme(address))
}

pub spec fn cuts_only_message(kept: [u8], address: [u8]) -> Bool {
  appears_at(address, kept, 0)
    and every i in kept.size..address.size { not urls.is_outside_message(address, i) }
}

// Something follows an at sign or `://`, or something but a digit follows a period.
pub spec fn shows_place(kept: [u8]) -> Bool {
  any i in 1..kept.size {
    kept[i - 1] == '@'
      or appears_at(kept, "://", i - 3)
      or (kept[i - 1] == '.' and not kept[i].is_digit())
  }
}

pub spec fn has_address_sign(label: [u8]) -> Bool {
  label.has('@') or any i in 1..label.size {
    (label[i - 1] == ':' and label[i] != ' ')
      or (label[i - 1] == '.' and label[i] != ' ' and label[i] != '.' and not label[i].is_digit())
  }
}

pub spec fn has_no_backtick(text: [u8], start: Int, end: Int) -> Bool {
  every i in start..end { text.get(i) != '`' }
}

pub spec fn has_no_direction_control(text: Str, start: Int, end: Int) -> Bool {
  every i in start..end {
    if text.is_boundary(i) {
      Int(chars.at(text, i)) is not 0x202a..=0x202e | 0x2066..=0x2069
    }
  }
}
