// Reads a host's name and its port. Where one isn't there, it ends at `start`.
import unicode
import ./chars
import ./terms/urls
import ./terms/written

const label_signs = ascii_set("-_")
const digits = ascii_set("0123456789")

// Reads labels with single periods between them, such as `www.example.com` or `10.0.0.1`.
pub fn name_end(text: Str, start: Size) -> Size {
  require text.is_boundary(start)
  claim start <= result and text.is_boundary(result)
  claim if chars.is_word(chars.at(text, start)) { result > start }
  claim is_host_name(text, start, result)
  claim every end in start..=text.size {
    if written.is_host(text, start, end) { end <= result }
  }

  claim if written.host_end(text, start) is some(end) { result == end }

  var end = label_end(text, start)
  while end > start {
    invariant is_host_name(text, start, end)
    invariant end == start or ends_label(text, end)

    label = next_label(text, end) else break
    next = label_end(text, label)

    // Only the last label has to begin with a letter or a digit, so `a.com.--Ann` is just `a.com`.
    if text[label - 1] != '.' and next_label(text, next) is none { break }
    end = next
  }

  prove end == start
    or not (written.is_in_host(text, end - 1)
      and text[end - 1] < 128
      and written.is_in_host(text, end))

  end
}

// Reads a name whose first label may mix scripts, as in 日本語abc.jp, so long as another follows
// it.
pub fn mixed_name_end(text: Str, start: Size) -> Size {
  require text.is_boundary(start)
  claim start <= result and text.is_boundary(result)
  claim if written.host_end(text, start) is some(end) { result == end }
  claim if result > start { text[start] is not '/' | '\\' | '?' | '#' }

  first_end = chars.run_end(text, start, label_signs)
  if first_end > start and next_label(text, first_end) is some(label) {
    end = name_end(text, label)
    if label == first_end + 1 or text[label..end].has('.') {
      return without_dash(text, first_end, end)
    }
  }

  name_end(text, start)
}

// Returns where the first letter or digit of the next label is, given where the last one of this
// label ends. Signs may stand on either side of the period, as in `ann-.a.com` and `s1._key.a.com`.
fn next_label(text: Str, end: Size) -> Size? {
  require text.is_boundary(end)

  period = text.skip(end, label_signs)
  if text.get(period) != '.' { return none }
  label = text.skip(period + 1, label_signs)
  if chars.is_word(chars.at(text, label)) { label } else { none }
}

// Returns the form in which names are compared. Case isn't folded, since that turns `ß` into `ss`
// and `ς` into `σ`, and a browser reads those as different domains.
pub fn name_key(name: Str) -> Text {
  claim urls.has_key(name, result)

  unicode.lower_simple(unicode.nfd(name))
}

// Reads `:8080`, but not the `:10` of `example.com:10am`. A name may end with a period before it.
pub fn port_end(text: Str, start: Size) -> Size {
  require text.is_boundary(start)
  claim start <= result and text.is_boundary(result)
  claim result == start or is_port(text, start, result)
  claim if written.path_after_port(text, start) is some(path) { result == path }

  colon = if text.get(start) == '.' { start + 1 } else { start }
  if text.get(colon) != ':' { return start }
  end = text.skip(colon + 1, digits)
  if end > colon + 1 and label_end(text, colon + 1) == end { end } else { start }
}

// Returns where a name ends, less any dash and the prose after it. Two hyphens in its last label
// are a dash, unless the label is encoded.
pub fn without_dash(text: Str, start: Size, end: Size) -> Size {
  require start <= end, text.is_boundary(start), text.is_boundary(end)
  claim start <= result <= end and text.is_boundary(result)
  claim if every i in start..end { written.is_in_host(text, i) } { result == end }

  period = text[start..end].find_last('.') else return end
  label = text[start + period + 1..end]
  if is_encoded(label) { return end }
  if label.find_bytes("--") is some(dash) { start + period + 1 + dash } else { end }
}

// Whether `label` is the ASCII form of one in another script, as `xn--p1ai` is of `рф`.
pub fn is_encoded(label: Str) -> Bool { label.first_bytes(4).equals_no_case_ascii("xn--") }

// Reads a label from its first letter or digit to its last.
fn label_end(text: Str, start: Size) -> Size {
  require text.is_boundary(start)
  claim start <= result and text.is_boundary(result)
  claim if chars.is_word(chars.at(text, start)) { result > start }
  claim chars.is_run(text, start, result, label_signs)
  claim result == start or chars.is_word(chars.at(text, start))
  claim result == start or ends_label(text, result)

  if not chars.is_word(chars.at(text, start)) { return start }
  start + text[start..chars.word_end(text, start, label_signs)].trim_end_chars(label_signs).size
}

// Between `start` and `end` there are only labels, and each period is followed by one.
pub spec fn is_host_name(text: Str, start: Int, end: Int) -> Bool {
  0 <= start <= end <= text.size
    and (every i in start..end {
      if text.is_boundary(i) {
        chars.is_word(chars.at(text, i)) or text[i] is '.' | '-' | '_'
      }
    })
    and every i in start..end {
      if text[i] == '.' { i + 1 < end and text[i + 1] != '.' }
    }
}

pub spec fn is_port(text: Str, start: Int, end: Int) -> Bool {
  if not (0 <= start and start + 1 < end <= text.size) { return false }
  colon = if text[start] == '.' { start + 1 } else { start }
  text[colon] == ':' and colon + 1 < end and every i in colon + 1..end { text[i].is_digit() }
}

// A label's last character is before `end`, and in ASCII no more of the label follows.
spec fn ends_label(text: Str, end: Int) -> Bool {
  last = text.get(end - 1) else return false
  last is not '.' | '-' | '_'
    and (last >= 128 or text.get(end) == '.' or not written.is_in_host(text, end))
}
