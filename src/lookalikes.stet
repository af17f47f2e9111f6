// Tells a mark from a web address where the two look alike, as in `$BRK.B/$SPY`.
import ./addresses { Address }
import ./chars
import ./hosts
import ./marks
import ./prose { Prose }
import ./settings { Settings }
import ./terms/written

const opening_signs = ascii_set("([\{'*~")
const gaps = ascii_set_where(c => c <= ' ' or "\"<>`".has(c))

// Whether the refused host from `start` to `end`, which has a path, is really the name of a mark.
// `found` has the addresses before it.
pub fn is_mark(
  text: Str,
  start: Size,
  end: Size,
  found: [Address],
  edit prose: Prose,
  settings: Settings,
) -> Bool {
  require start <= end, text.is_boundary(start), text.is_boundary(end)
  proved require addresses.are_in_order(found, text, start)
  claim if result { not is_written_site(text, start, end) }

  if chars.before(text, start) == '@' { return true }
  if start == 0 or not marks.has_name_at(text, start, end, prose, settings) { return false }

  // If `/` is a marker, a host with an accepted ending may have been refused as a file's name.
  if is_usual_site(text, start, end) or settings.accepts_host(text[start..end]) { return false }

  // No mark begins here if an earlier address would go on through it, as in `a.com:€b.xyz/c`.
  while prose.tails_passed < found.size { prose.pass_tail(text, found) }
  prose.start < start
}

// Whether a host and its path are in the usual form. A marker before that, such as the `*` in
// `*a.xyz/#top*`, is emphasis or a quote.
fn is_usual_site(text: Str, start: Size, end: Size) -> Bool {
  require start <= end, text.is_boundary(start), text.is_boundary(end)
  claim if is_written_site(text, start, end) { result }

  before = text[..start].trim_end_chars(opening_signs)
  if not before.is_empty() and not gaps.has(before[before.size - 1]) { return false }

  for i in start..end {
    is_joiner = text[i] is '.' | '-' and is_alphanumeric(text, i + 1)
    if not is_alphanumeric(text, i) and not is_joiner { return false }
  }

  if text.get(end) == '.' { return false }
  path = hosts.port_end(text, end)
  match text.get(path) else ' ' {
    '/' | '#' => true
    '?' => is_alphanumeric(text, path + 1)
    else => false
  }
}

fn is_alphanumeric(text: Str, at: Int) -> Bool {
  text.get(at) is some(byte) and (byte.is_letter() or byte.is_digit())
}

spec fn is_written_site(text: Str, start: Size, end: Size) -> Bool {
  written.host_end(text, start) == end
    and written.has_host_and_path(text, start)
    and written.stands_apart(text, start)
}
