// Finds the links that are written as `[label](address)`.
import ./chars
import ./pieces { Piece }
import ./shortened
import ./terms/formatting
import ./terms/rules

// Returns the labelled links, in order. `links` are the links and marks of the text as it's read
// without chat formatting, so a label never makes a link of an address that was refused.
pub fn find(text: Str, links: [Piece]) -> List<Piece> {
  from text
  proved require pieces.are_in_order(links, text, 0, text.size)
  proved require every link in links { is_bare(link, text) }
  claim pieces.are_in_order(result, text, 0, text.size)
  claim every piece in result { is_sound(piece, text, links) }

  var found = List<Piece>()
  for index in 0..links.size {
    invariant pieces.are_in_order(found, text, 0, text.size)
    invariant every piece in found { is_sound(piece, text, links) }
    invariant if found.last() is some(last) {
      any i in 0..index { formatting.is_labelled(last, links[i], text) }
    }

    if with_label(text, links, index) is some(piece) {
      // The last one's `]` isn't in this label, and its address doesn't have this `[`.
      prove if found.last() is some(last) {
        every i in 0..index {
          if formatting.is_labelled(last, links[i], text) { last.end <= piece.start }
        }
      } by {
        pieces.are_apart(links, text)
      }

      found.push(piece)
    }
  }

  found
}

// Returns the link at `index` with its label and brackets, if it has them.
fn with_label(text: Str, links: [Piece], index: Size) -> Piece? {
  from text
  proved require index < links.size, pieces.are_in_order(links, text, 0, text.size)
  proved require every link in links { is_bare(link, text) }
  claim if result is some(piece) {
    formatting.is_labelled(piece, links[index], text)
      and is_sound(piece, text, links)
      and every i in piece.start..links[index].start - 2 { text[i] != ']' }
  }

  proof pieces.are_apart(links, text)
  link = links[index]
  if link.kind is not :web | :email or text.get(link.end) != ')' { return none }
  head = try text[..link.start].strip_suffix("](")

  // Stopping at `]` too means that no two searches read the same text.
  start = try head.bytes.find_last_where(byte => byte is '[' | ']')
  if text[start] != '[' { return none }
  label = head[start + 1..]
  if not is_well_formed(text, start + 1, head.size) { return none }

  // The `[` may be part of another link, as in `https://[1](a.com)`.
  earlier = links[..index]
  first_inside = (earlier.find_last_where(other => other.start <= start) else -1) + 1
  if first_inside > 0 and earlier[first_inside - 1].end > start { return none }

  // A link can lack the signs of an address if its ending begins with a digit.
  has_link = earlier[first_inside..].any(other => other.kind is :web | :email)
  if (has_link or could_pass_for_address(label)) and label != link.text {
    if not shortened.stands_for(label, link, has_link) { return none }
  }

  proof brackets_balance(text, start, head.size, link.end)
  whole = Piece.of(link.kind, text, start, link.end + 1)
  piece = Piece { ..whole, has_scheme: link.has_scheme, has_label: true }

  // The other links lie before the piece, in its label or after it.
  prove piece.shown_text() == label and piece.address() == link.text
  prove every i in 0..first_inside { links[i].end <= start }
  prove every i in first_inside..index {
    start < links[i].start
      and links[i].end <= link.start
      and if links[i].kind is :web | :email { has_link }
  }

  prove every i in index + 1..links.size { link.end < links[i].start } by {
    // No link begins with `)`.
    prove rules.depths(text, link.end, link.end + 1).0 == -1
  }

  piece
}

// A label has a letter or a digit, is drawn in order on one line, and leaves its link's brackets
// balanced.
fn is_well_formed(text: Str, start: Size, end: Size) -> Bool {
  require start <= end, text.is_boundary(start), text.is_boundary(end)
  claim if result {
    start < end
      and rules.is_balanced(text, start, end)
      and formatting.has_no_backtick(text, start, end)
      and formatting.has_no_direction_control(text, start, end)
  }

  var at = start, round = 0, curly = 0, has_word = false
  while at < end {
    invariant rules.depths(text, start, at) == (round, 0, curly)
    invariant formatting.has_no_backtick(text, start, at)
    invariant formatting.has_no_direction_control(text, start, at)

    c = chars.at(text, at)
    match c {
      '(' => round += 1
      ')' => round -= 1
      '{' => curly += 1
      '}' => curly -= 1
      '\n' | '\r' | '`' => return false
      // Controls of direction could draw a label's final period in its middle.
      '\u{202a}'..='\u{202e}' | '\u{2066}'..='\u{2069}' => return false
      else => {
        if chars.is_bracket(c) { return false }
        proof rules.pass_char(text, start, at)
      }
    }

    if round < 0 or curly < 0 { return false }
    if chars.is_letter_or_digit(c) { has_word = true }
    at += c.utf8_size()
  }

  has_word and round == 0 and curly == 0
}

// This ignores the settings, since a reader doesn't know which schemes and endings are accepted.
fn could_pass_for_address(label: Str) -> Bool {
  claim result == formatting.has_address_sign(label)

  for at, byte in label.bytes {
    next = label.get(at + 1) else ' '
    is_sign = match byte {
      '@' => true
      ':' => next != ' '
      '.' => next is not ' ' | '0'..='9' | '.'
      else => false
    }

    if is_sign { return true }
  }

  false
}

// A link or a mark as it's read without chat formatting.
pub spec fn is_bare(link: Piece, text: Str) -> Bool {
  link.kind is not :plain | :code
    and not link.has_label
    and rules.is_clean(text, link.start, link.end)
    and if link.kind is :web | :email { formatting.has_no_backtick(text, link.start, link.end) }
}

// `piece` is one of `links` with a label. It cuts none of them in two, and hides no other web or
// email link unless its label stands for its address.
pub spec fn is_sound(piece: Piece, text: Str, links: [Piece]) -> Bool {
  (any link in links { formatting.is_labelled(piece, link, text) })
    and formatting.has_honest_label(piece)
    and formatting.has_no_direction_control(
      text,
      piece.start + 1,
      piece.start + 1 + piece.shown_text().size,
    )
    and rules.is_clean(text, piece.start, piece.end)
    and formatting.has_no_backtick(text, piece.start, piece.end)
    and every link in links {
      if link.kind is :web | :email and piece.overlaps(link) {
        piece.holds(link.start, link.end)
          and (formatting.is_labelled(piece, link, text)
            or formatting.stands_for(piece.shown_text(), piece, true))
      }
    }
}

// `[` is at `start`, `](` at `middle` and `)` at `end`.
proof fn brackets_balance(text: Str, start: Size, middle: Size, end: Size) {
  require start < middle, middle + 2 <= end < text.size
  require text[start] == '[', appears_at(text, "](", middle), text[end] == ')'
  require rules.is_balanced(text, start + 1, middle), rules.is_balanced(text, middle + 2, end)
  claim rules.is_balanced(text, start, end + 1)

  rules.enclose(text, start, middle)
  rules.enclose(text, middle + 1, end)
  rules.join(text, start, middle + 1, end + 1)
}
