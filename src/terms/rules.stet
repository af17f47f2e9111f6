// The terms in which the claims about a link's brackets and punctuation are written. They come from
// the spec, and use none of the scanner's own tables.
import unicode
import ../chars

// What every link is, of any kind.
pub spec fn is_clean(text: Str, start: Int, end: Int) -> Bool {
  is_balanced(text, start, end)
    and text.is_boundary(end)
    and not is_sentence_sign(chars.before(text, end))
}

// Spaces, signs of emphasis, dashes, and the periods, commas and quotes of any script.
pub spec fn is_sentence_sign(c: Char) -> Bool {
  if Int(c) < 128 {
    return c <= ' ' or c is '.' | ',' | ':' | ';' | '!' | '?' | '\'' | '"' | '*' | '~' | '|' | '^'
  }

  c is '–' | '—'
    or unicode.category(c) is :other_punctuation | :initial_punctuation | :final_punctuation
      | :space_separator
}

// A link that begins at `start` has no reason to stop at `at`.
pub spec fn goes_on(text: Str, start: Int, at: Int) -> Bool {
  if not (0 <= at < text.size and text.is_boundary(at)) { return false }
  (round, square, curly) = depths(text, start, at)
  match chars.at(text, at) {
    ')' => round > 0
    ']' => square > 0
    '}' => curly > 0
    '\'' => at + 1 < text.size and (text[at + 1].is_letter() or text[at + 1].is_digit())
    '(' | '[' | '{' | '.' | ',' | ':' | ';' | '!' | '?' | '*' | '~' | '|' | '^' => true
    else => can_end_link(chars.at(text, at))
  }
}

// A link that begins at `start` may end at `end`, with no bracket open and no punctuation to trim.
pub spec fn can_end_at(text: Str, start: Int, end: Int) -> Bool {
  text.is_boundary(end)
    and depths(text, start, end) == (0, 0, 0)
    and can_end_link(chars.before(text, end))
}

pub spec fn can_end_link(c: Char) -> Bool {
  chars.is_word(c)
    or c is '/' | '-' | '_' | '=' | '+' | '#' | '$' | '%' | '&' | '@' | ')' | ']' | '}'
}

// Each closing bracket between `start` and `end` has an opening one of its own there, before it,
// and none is left open.
pub spec fn is_balanced(text: Str, start: Int, end: Int) -> Bool {
  closes_only_its_own(text, start, end) and depths(text, start, end) == (0, 0, 0)
}

pub spec fn closes_only_its_own(text: Str, start: Int, end: Int) -> Bool {
  (every at in start..=end {
    (round, square, curly) = depths(text, start, at)
    round >= 0 and square >= 0 and curly >= 0
  })
    and every at in start..end {
      if text.is_boundary(at) { not is_other_closer(chars.at(text, at)) }
    }
}

// How many more round, square and curly brackets open than close between `start` and `end`.
pub spec fn depths(text: [u8], start: Int, end: Int) -> (Int, Int, Int) {
  decreases max(end - start, 0)

  if end <= start { return (0, 0, 0) }
  (round, square, curly) = depths(text, start, end - 1)
  last = text.get(end - 1) else ' '
  (round + step(last, '(', ')'), square + step(last, '[', ']'), curly + step(last, '{', '}'))
}

spec fn step(byte: u8, opener: u8, closer: u8) -> Int {
  if byte == opener { 1 } else if byte == closer { -1 } else { 0 }
}

// The closing brackets that no link has at all.
pub spec fn is_other_closer(c: Char) -> Bool {
  c is '>' | '»' | '›' or (Int(c) >= 128 and unicode.category(c) == :close_punctuation)
}

pub spec fn is_bracket(c: Char) -> Bool {
  c is '(' | ')' | '[' | ']' | '{' | '}' or is_other_closer(c)
}

// A character that isn't a bracket changes no depth, however many bytes it has.
pub proof fn pass_char(text: Str, start: Size, at: Size) {
  require start <= at < text.size, text.is_boundary(at)
  require closes_only_its_own(text, start, at), not is_bracket(chars.at(text, at))
  claim closes_only_its_own(text, start, at + chars.at(text, at).utf8_size())
  claim depths(text, start, at + chars.at(text, at).utf8_size()) == depths(text, start, at)

  prove depths(text, start, at + 1) == depths(text, start, at)
}

// A pair of brackets, at `start` and `end`, doesn't unbalance what's between them.
pub proof fn enclose(text: Str, start: Size, end: Size) {
  require start < end < text.size, is_balanced(text, start + 1, end)
  require (text[start], text[end]) is ('(', ')') | ('[', ']')
  claim is_balanced(text, start, end + 1)

  prove every at in start + 1..=end {
    (round, square, curly) = depths(text, start + 1, at)
    depths(text, start, at)
      == (round + step(text[start], '(', ')'), square + step(text[start], '[', ']'), curly)
  }
}

// Two balanced stretches that touch are balanced together.
pub proof fn join(text: Str, start: Size, middle: Size, end: Size) {
  require start <= middle <= end <= text.size
  require is_balanced(text, start, middle), is_balanced(text, middle, end)
  claim is_balanced(text, start, end)

  prove every at in middle..=end { depths(text, start, at) == depths(text, middle, at) }
}

// Bytes that aren't brackets change no depth, however many there are.
pub proof fn pass_bytes(text: [u8], start: Size, at: Size, end: Size) {
  require start <= at <= end <= text.size
  require every i in at..end { text[i] is not '(' | ')' | '[' | ']' | '{' | '}' }
  claim depths(text, start, end) == depths(text, start, at)
}
