// Finds the links that are written as `[label](address)`.
import unicode
import ./chars
import ./pieces { Piece }

// Returns the labelled links, in order. `links` are the links and marks of the text as it's read
// without chat formatting, so a label never makes a link of an address that was refused.
pub fn find(text: Str, links: [Piece]) -> List<Piece> {
  from text

  var found = List<Piece>()
  for index, link in links {
    if with_label(text, link, links[..index]) is some(piece) { found.push(piece) }
  }

  found
}

// Returns `link` with its label and brackets, if it has them. `earlier` has the links before it.
fn with_label(text: Str, link: Piece, earlier: [Piece]) -> Piece? {
  from text

  if link.kind is not :web | :email or text.get(link.end) != ')' { return none }
  head = try text[..link.start].strip_suffix("](")

  // Stopping at `]` too means that no two searches read the same text.
  start = try head.bytes.find_last_where(byte => byte is '[' | ']')
  if text[start] != '[' { return none }
  label = head[start + 1..]
  if not is_well_formed(label) { return none }

  // The `[` may be part of another link, as in `https://[1](a.com)`.
  first_inside = (earlier.find_last_where(other => other.start <= start) else -1) + 1
  if first_inside > 0 and earlier[first_inside - 1].end > start { return none }

  // A link can lack the signs of an address if its ending begins with a digit.
  has_link = earlier[first_inside..].any(other => other.kind is :web | :email)
  if (has_link or could_pass_for_address(label)) and label != link.text { return none }

  whole = Piece.of(link.kind, text, start, link.end + 1)
  Piece { ..whole, has_scheme: link.has_scheme, has_label: true }
}

// A label has a letter or a digit, stays on one line, and leaves its link's brackets balanced.
fn is_well_formed(label: Str) -> Bool {
  var round = 0, curly = 0, has_word = false
  for c in label.chars {
    match c {
      '(' => round += 1
      ')' => round -= 1
      '{' => curly += 1
      '}' => curly -= 1
      '\n' | '\r' | '`' => return false
      else => if chars.is_bracket(c) { return false }
    }

    if round < 0 or curly < 0 { return false }
    if is_letter_or_digit(c) { has_word = true }
  }

  has_word and round == 0 and curly == 0
}

fn is_letter_or_digit(c: Char) -> Bool {
  chars.is_word(c) and unicode.category(c) is not :nonspacing_mark | :spacing_mark
}

// This ignores the settings, since a reader doesn't know which schemes and endings are accepted.
fn could_pass_for_address(label: Str) -> Bool {
  for at, byte in label.bytes {
    next = label.get(at + 1) else ' '
    is_sign = match byte {
      '@' => true
      ':' => next != ' '
      '.' => next is not ' ' | '0'..='9' | '.'
      else => false
    }

    if is_sign { return true }
  }

  false
}
