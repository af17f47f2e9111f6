// Tells a marked name from a host, since `$BRK.B/$SPY` has the shape of a web address.
import ./addresses { Address }
import ./chars
import ./hosts
import ./marks
import ./settings { Settings }
import ./written

const opening_signs = ascii_set("([\{'*~")
const gaps = ascii_set_where(c => c <= ' ' or "\"<>`".has(c))

// Follows the search for addresses, to know where marks will be looked for. None begins before
// `start`. `last` is the latest address, until its tail has been read.
pub type Prose { start: Size = 0, last: Address? = none, touches_address: Bool = false }

pub fn Prose.new() -> Prose { Prose {} }

pub fn Prose.pass_space(edit self) { @touches_address = false }

pub fn Prose.pass_address(edit self, text: Str, address: Address) {
  from address

  proved require @is_before(text, address.start)

  @pass_tail(text, address.start)
  @last = address
  @touches_address = true
}

// Whether the refused host from `start` to `end`, which has a path, is really the name of a mark.
pub fn Prose.has_name(edit self, text: Str, start: Size, end: Size, settings: Settings) -> Bool {
  require start <= end, text.is_boundary(start), text.is_boundary(end)
  proved require @is_before(text, start)
  claim @is_before(text, start)
  claim if result { not is_written_site(text, start, end) }

  if chars.before(text, start) == '@' { return true }
  if start == 0 or not marks.is_name(text, start, end, @touches_address, settings) { return false }

  // If `/` is a marker, a host with an accepted ending may have been refused as a file's name.
  if is_usual_site(text, start, end) or settings.accepts_host(text[start..end]) { return false }

  // No mark begins here if the last address would go on through it, as in `a.com:€b.xyz/c`.
  @pass_tail(text, text.size)
  @start < start
}

fn Prose.pass_tail(edit self, text: Str, next: Size) {
  proved require @is_before(text, next)

  if @last.take() is some(last) and last.reach >= @start { @start = last.tail_end(text, next) }
}

// Whether a host and its path are in the usual form. A marker before that, such as the `*` in
// `*a.xyz/#top*`, is emphasis or a quote.
fn is_usual_site(text: Str, start: Size, end: Size) -> Bool {
  require start <= end, text.is_boundary(start), text.is_boundary(end)
  claim if is_written_site(text, start, end) { result }

  before = text[..start].trim_end_chars(opening_signs)
  if not before.is_empty() and not gaps.has(before[before.size - 1]) { return false }

  for i in start..end {
    is_joiner = text[i] is '.' | '-' and is_alphanumeric(text, i + 1)
    if not is_alphanumeric(text, i) and not is_joiner { return false }
  }

  if text.get(end) == '.' { return false }
  path = hosts.port_end(text, end)
  match text.get(path) else ' ' {
    '/' | '#' => true
    '?' => is_alphanumeric(text, path + 1)
    else => false
  }
}

fn is_alphanumeric(text: Str, at: Int) -> Bool {
  text.get(at) is some(byte) and (byte.is_letter() or byte.is_digit())
}

// The search has come to `at`, which is past the last address.
pub spec fn Prose.is_before(self, text: Str, at: Int) -> Bool {
  text.is_boundary(at)
    and if @last is some(last) { last.reach <= at and text.is_boundary(last.reach) }
}

pub spec fn is_written_site(text: Str, start: Size, end: Size) -> Bool {
  written.host_end(text, start) == end
    and written.has_host_and_path(text, start)
    and written.stands_apart(text, start)
}
