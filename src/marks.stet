// Finds mentions, hashtags and the names after a caller's own markers.
import unicode
import ./chars
import ./pieces { Kind, Piece }
import ./prose { Prose }
import ./settings { Settings }
import ./terms/rules

// Returns the marks that lie wholly between `before.start` and `limit`, in order.
pub fn find(text: Str, before: Prose, limit: Size, settings: Settings) -> List<Piece> {
  from text
  require text.is_boundary(before.start), text.is_boundary(limit)
  claim pieces.are_in_order(result, text, before.start, limit)
  claim every mark in result { rules.is_clean(text, mark.start, mark.end) }
  claim every mark in result {
    mark.kind is :mention | :hashtag | :marked(_) and not mark.has_label
  }

  var marks = List<Piece>(), at = before.start, prose = before
  while at < limit {
    invariant pieces.are_in_order(marks, text, before.start, at)

    marker = chars.at(text, at)
    name = at + marker.utf8_size()
    prose.pass_char(marker)
    if kind_of(marker, settings) is some(kind) and can_begin(marker, text, at, prose) {
      proof rules.pass_char(text, at, at)
      end = name_end(text, name, limit, kind)

      // The marker is no bracket and the name has none, so together they make a clean link.
      proof rules.join(text, at, name, end)
      if has_letter(text[name..end]) { marks.push(Piece.of(kind, text, at, end)) }
      at = end
    } else {
      at = name
    }
  }

  marks
}

// Whether a marker just before `start` begins a mark, whose name can't go past `limit`.
pub fn has_name_at(text: Str, start: Size, limit: Size, prose: Prose, settings: Settings) -> Bool {
  require 0 < start <= limit, text.is_boundary(start), text.is_boundary(limit)

  marker = chars.before(text, start)
  kind = kind_of(marker, settings) else return false
  can_begin(marker, text, start - marker.utf8_size(), prose)
    and has_letter(text[start..name_end(text, start, limit, kind)])
}

fn kind_of(marker: Char, settings: Settings) -> Kind? {
  match marker {
    '@' => :mention
    '#' => :hashtag
    else => if settings.has_marker(marker) { :marked(marker) } else { none }
  }
}

// A marker has to begin a word. It doesn't in `C#m`, `##heading`, `&#x27;`, `color=#fff` or `\@a`.
fn can_begin(marker: Char, text: Str, at: Size, prose: Prose) -> Bool {
  require text.is_boundary(at)

  previous = chars.before(text, at)

  // An address may go on even past a sentence's punctuation, as `https://a.jp/京（b）/#top` does.
  if prose.touches_address and previous == '/' { return false }
  if chars.is_word_or_underscore(previous) { return chars.follows_unspaced(text, at) }
  previous != marker and previous is not '&' | '=' | '\\'
}

// A name is words with single joiners between them.
fn name_end(text: Str, start: Size, limit: Size, kind: Kind) -> Size {
  require start <= limit, text.is_boundary(start), text.is_boundary(limit)
  claim start <= result <= limit and text.is_boundary(result)
  claim rules.is_balanced(text, start, result)
  claim result == start or not rules.is_sentence_sign(chars.before(text, result))

  var at = start, end = start
  while at < limit {
    invariant start <= end <= at <= limit and text.is_boundary(at) and text.is_boundary(end)
    invariant rules.is_balanced(text, start, at) and rules.is_balanced(text, start, end)
    invariant end == start or chars.is_word_or_underscore(chars.before(text, end))

    c = chars.at(text, at)
    if chars.is_word_or_underscore(c) {
      end = at + c.utf8_size()
    } else if at == start or at > end or not is_joiner(c, kind) {
      break
    }

    proof rules.pass_char(text, start, at)
    at += c.utf8_size()
  }

  end
}

// People are named `ann.lee` and `ann-lee`, but a hashtag is one word.
fn is_joiner(c: Char, kind: Kind) -> Bool {
  chars.is_word_joiner(c) or (kind != :hashtag and c is '.' | '-')
}

// `#1` and `$5.99` are numbers, and not names.
fn has_letter(name: Str) -> Bool {
  claim if result { name.size > 0 }

  for c in name.chars {
    if unicode.is_letter(c) { return true }
  }

  false
}
