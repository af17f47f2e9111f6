// Reads a text by byte offset, and says what each character means to a link.
import unicode
import ./terms/rules

// Arabic draws this stroke after a letter that would join the next one.
const tatweel = '\u{640}'

// Returns the character that starts at `offset`. The end of the text reads as a space.
pub fn at(text: Str, offset: Size) -> Char {
  require text.is_boundary(offset)
  claim if offset < text.size {
    utf8_whole(text, offset) and Int(result) == utf8_point(text, offset)
  } else {
    result == ' '
  }

  claim if offset < text.size {
    result.utf8_size() == utf8_width(text[offset]) and text.is_boundary(offset + result.utf8_size())
  }

  var rest = text[offset..]
  rest.next_char() else ' '
}

// Returns the character that ends at `offset`. The start of the text reads as a space.
pub fn before(text: Str, offset: Size) -> Char {
  require text.is_boundary(offset)
  claim if offset > 0 {
    text.is_boundary(offset - result.utf8_size())
      and result == at(text, offset - result.utf8_size())
  } else {
    result == ' '
  }

  var head = text[..offset]
  head.next_back() else ' '
}

// Whether `c` is a letter, a digit or an accent, in any script.
pub fn is_word(c: Char) -> Bool {
  claim if Int(c) < 128 { result == (u8(Int(c)).is_letter() or u8(Int(c)).is_digit()) }

  if Int(c) < 128 { return c is 'a'..='z' | 'A'..='Z' | '0'..='9' }
  match unicode.category(c) {
    :uppercase_letter | :lowercase_letter | :titlecase_letter | :modifier_letter => true
    :decimal_number | :letter_number | :spacing_mark => true
    // These two also have invisible characters, such as the one that turns a sign into an emoji.
    :other_letter | :nonspacing_mark => not unicode.is_default_ignorable(c)
    else => false
  }
}

// A mark's name is made of these, and an address may begin at any of them.
pub fn is_word_or_underscore(c: Char) -> Bool {
  claim if result { not rules.is_sentence_sign(c) and not rules.is_bracket(c) }

  is_word(c) or c == '_'
}

pub fn is_letter_or_digit(c: Char) -> Bool { is_word(c) and not is_accent(c) }

fn is_accent(c: Char) -> Bool { unicode.category(c) is :nonspacing_mark | :spacing_mark }

// Whether `c` is a letter, a digit or an accent, in a script that has spaces.
pub fn is_spaced_word(c: Char) -> Bool { is_word(c) and not is_unspaced(c) }

// Whether `c` is a letter in such a script. Here digits and accents don't count.
fn is_spaced_letter(c: Char) -> Bool { unicode.is_letter(c) and not is_unspaced(c) }

// Whether `c` is an emoji or another sign outside ASCII, such as `€` or `²`, that isn't the
// punctuation of a sentence.
pub fn is_symbol(c: Char) -> Bool {
  if Int(c) < 128 { return false }
  match unicode.category(c) {
    :math_symbol | :currency_symbol | :modifier_symbol | :other_symbol => true
    :other_number | :enclosing_mark | :connector_punctuation => true
    else => c is '\u{fe0e}' | '\u{fe0f}'  // These choose whether a sign is drawn as an emoji.
  }
}

// Whether `c` is an opening or closing bracket of any kind.
pub fn is_bracket(c: Char) -> Bool {
  c is '(' | ')' | '[' | ']' | '{' | '}' | '<' | '>' | '«' | '»' | '‹' | '›'
    or unicode.category(c) is :open_punctuation | :close_punctuation
}

// Whether `c` is one of the signs outside ASCII that some language writes inside a word: the middle
// dots of Catalan and Japanese, Hebrew's geresh and gershayim, Tibetan's tsheg, and the invisible
// joiners of Persian and the Indic scripts.
pub fn is_word_joiner(c: Char) -> Bool {
  c is '·' | '・' | '\u{5f3}' | '\u{5f4}' | '\u{f0b}' | '\u{200c}' | '\u{200d}'
}

// Whether two characters that touch are in different words. Chinese, Japanese and Thai have no
// spaces, and Korean attaches its particles, so there the only sign of an address is that ASCII
// begins or ends. A period still joins them, as in 例え.jp.
fn is_word_break(left: Char, right: Char) -> Bool {
  if Int(right) < 128 {
    is_unspaced(left) and right != '.'
  } else {
    Int(left) < 128 and is_word(left) and is_unspaced(right)
  }
}

// Whether `c` is in a script whose words can touch an address or a marker.
pub fn is_unspaced(c: Char) -> Bool {
  if Int(c) < 128 { return false }

  // Unicode gives no script to Japanese's long vowel, or to its half-width voicing marks.
  c is 'ー' | 'ｰ' | '\u{ff9e}' | '\u{ff9f}'
    or unicode.script(c) is :han | :hiragana | :katakana | :hangul | :thai | :lao | :khmer
      | :myanmar
}

// Whether the character that ends at `offset` is in such a script, or is a voicing mark on one.
pub fn follows_unspaced(text: Str, offset: Size) -> Bool {
  require text.is_boundary(offset)

  var head = text[..offset]
  while head.next_back() is some(c) {
    if not is_voicing_mark(c) { return is_unspaced(c) }
  }

  false
}

// Decomposed Japanese writes `で` as `て` and one of these.
fn is_voicing_mark(c: Char) -> Bool { c is '\u{3099}' | '\u{309a}' }

// Returns how much of `name` is a Hebrew or Arabic word, such as "to" or "and", that's written onto
// a Latin one. It may end with a hyphen.
pub fn prefix_size(name: Str) -> Size {
  claim name.is_boundary(result)
  claim result == 0 or (result < name.size and name[0] >= 128 and name[result].is_letter())
  claim every i in 0..result { name[i] >= 128 or name[i] == '-' }

  var end = 0, has_letter = false
  while end < name.size and name[end] >= 128 {
    c = at(name, end)
    if unicode.is_letter(c) and unicode.script(c) is :hebrew | :arabic {
      has_letter = true
    } else if c != tatweel and not (has_letter and is_accent(c)) {
      break
    }

    end += c.utf8_size()
  }

  if name.get(end) == '-' { end += 1 }
  if has_letter and name.get(end) is some(next) and next.is_letter() { end } else { 0 }
}

// Whether `sign` is at `offset`, with a letter on each side. Next to a script without spaces it's a
// closing quote, as in `‘京’ann`.
pub fn is_apostrophe(text: Str, offset: Size, sign: Char) -> Bool {
  require text.is_boundary(offset), sign is '\'' | '’'
  claim if result { at(text, offset) == sign }

  if at(text, offset) != sign { return false }

  // The letter before it may have accents.
  var head = text[..offset], left = ' '
  while head.next_back() is some(c) {
    left = c
    if not is_accent(c) { break }
  }

  is_spaced_letter(left) and is_spaced_letter(at(text, offset + sign.utf8_size()))
}

// Phones turn `'` into `’`, so that joins the parts of a mailbox's or a user's name too.
pub fn is_curly_apostrophe(text: Str, offset: Size) -> Bool {
  require text.is_boundary(offset)

  is_apostrophe(text, offset, '’')
}

// Returns the end of the word at `start`, which may have `signs` in it. Two periods end it, since
// they're an ellipsis.
pub fn word_end(text: Str, start: Size, signs: AsciiSet) -> Size {
  require text.is_boundary(start)
  claim start <= result and text.is_boundary(result)
  claim if start < text.size and is_word(at(text, start)) { result > start }
  claim is_run(text, start, result, signs)
  claim not word_goes_on(text, start, result, signs)

  var end = start, previous = ' '
  while end < text.size {
    c = at(text, end)
    if not (is_word(c) or signs.has(text[end])) { break }
    if is_word_break(previous, c) or (c == '.' and text.get(end + 1) == '.') { break }
    end += c.utf8_size()

    // A voicing mark has no script of its own, so the kana under it decides on the next break.
    if not (is_voicing_mark(c) and is_unspaced(previous)) { previous = c }
  }

  end
}

// Returns where letters, digits, accents and `signs` end. Unlike a word, they may mix any scripts.
pub fn run_end(text: Str, start: Size, signs: AsciiSet) -> Size {
  require text.is_boundary(start)
  claim start <= result and text.is_boundary(result)
  claim is_run(text, start, result, signs)
  claim not (text.get(result) is some(byte)
    and (byte.is_letter() or byte.is_digit() or signs.has(byte)))

  var end = start
  while end < text.size {
    c = at(text, end)
    if not (is_word(c) or signs.has(text[end])) { break }
    end += c.utf8_size()
  }

  end
}

// Returns where a name of several parts ends, given where its first part does. One character joins
// each part to the next, wherever `is_joiner` says so.
pub inline fn past_joiners(
  text: Str,
  first_end: Size,
  is_joiner: fn(Str, Size) -> Bool,
  part_end: fn(Str, Size) -> Size,
) -> Size {
  require text.is_boundary(first_end)

  var end = first_end
  while is_joiner(text, end) {
    // Each `part_end` has to stop between two characters.
    invariant text.is_boundary(end)
    decreases text.size - end

    end = part_end(text, end + at(text, end).utf8_size())
  }

  end
}

// Between `start` and `end` there are only letters, digits, accents and `signs`.
pub spec fn is_run(text: Str, start: Int, end: Int, signs: AsciiSet) -> Bool {
  0 <= start <= end <= text.size and every i in start..end {
    if text.is_boundary(i) { is_word(at(text, i)) or signs.has(text[i]) }
  }
}

// In ASCII, a word takes in every letter, digit and sign, up to an ellipsis.
pub spec fn word_goes_on(text: [u8], start: Size, end: Size, signs: AsciiSet) -> Bool {
  byte = text.get(end) else return false
  (end <= start or text[end - 1] < 128)
    and (byte.is_letter() or byte.is_digit() or signs.has(byte))
    and not (byte == '.' and text.get(end + 1) == '.')
}
