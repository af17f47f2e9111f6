// Says what an address in its usual form is, from the text alone, so that the claims about finding
// addresses don't rest on the code that finds them. The scanner reads more forms than these.
import ../settings { Settings }
import ./rules
import ./urls

const alphanumerics = ascii_set_where(c => c.is_letter() or c.is_digit())
const digits = ascii_set_where(c => c.is_digit())
const host_chars = ascii_set_where(c => c.is_letter() or c.is_digit() or c is '.' | '-')
const user_chars = ascii_set_where(c => c.is_letter() or c.is_digit() or "._-:%".has(c))
const mailbox_chars = ascii_set_where(c => c.is_letter() or c.is_digit() or "._+-'%&".has(c))

// The text from `start` to `end` is a web address or an email address, or the first part of one.
pub spec fn is_address(text: Str, start: Int, end: Int) -> Bool {
  opaque

  0 <= start < end <= text.size
    and begins_word(text, start)
    and has_form(text, start, end)
    and every at in start..end {
      if text.is_boundary(at) { rules.goes_on(text, start, at) }
    }
}

// The text from `start` to `end` is an accepted address, and a link may end there.
pub spec fn is_link(text: Str, start: Size, end: Int, settings: Settings) -> Bool {
  is_address(text, start, end)
    and rules.can_end_at(text, start, end)
    and is_accepted(text, start, end, settings)
}

pub spec fn has_form(text: [u8], start: Size, end: Int) -> Bool {
  has_scheme_and_path(text, start) or has_host_and_path(text, start) or is_email(text, start, end)
}

// `https://example.com/`, with any scheme. It may have a user's name and a port.
pub spec fn has_scheme_and_path(text: [u8], start: Size) -> Bool {
  colon = scheme_end(text, start)
  appears_at(text, "://", colon) and path_after_user(text, colon + 3) is not none
}

// `example.com/` or `localhost:80/`, with any ending.
pub spec fn has_host_and_path(text: [u8], start: Size) -> Bool {
  end = host_end(text, start) else return false
  path = path_after_port(text, end) else return false
  path > end or any i in start..end { text[i] == '.' }
}

// `ann@example.com`, with any ending.
pub spec fn is_email(text: [u8], start: Size, end: Int) -> Bool {
  sign = mailbox_end(text, start) else return false
  is_host(text, sign + 1, end) and any period in sign + 1..end {
    text[period] == '.' and every i in period + 1..end { alphanumerics.has(text[i]) }
  }
}

// The address has a scheme or an ending that's accepted, and `end` is past the start of its path or
// at the end of its email domain. Only endings of one label are counted. An `http` or `https`
// address also has to go without a user's name.
pub spec fn is_accepted(text: Str, start: Size, end: Int, settings: Settings) -> Bool {
  opaque

  if has_scheme_and_path(text, start) {
    colon = scheme_end(text, start)
    path_after_user(text, colon + 3) is some(path)
      and path < end
      and settings.has_scheme(text.bytes[start..colon])
      and if urls.is_http(text.bytes[start..colon].lower_ascii()) {
        every i in colon + 3..path { text[i] != '@' }
      }
  } else if host_end(text, start) is some(name_end) {
    path_after_port(text, name_end) is some(path)
      and path < end
      and settings.has_last_label(text.bytes[start..name_end])
  } else {
    sign = mailbox_end(text, start) else return false
    sign < end <= text.size
      and ends_name(text, end)
      and settings.has_last_label(text.bytes[sign + 1..end])
  }
}

// Nothing that could be more of a host's name follows `end`.
pub spec fn ends_name(text: [u8], end: Int) -> Bool {
  next = text.get(if text.get(end) == '.' { end + 1 } else { end }) else return true
  not urls.is_host_byte(next)
}

pub spec fn scheme_end(text: [u8], start: Size) -> Int { run_end(text, start, alphanumerics) }

// Where the at sign after a mailbox's name is.
pub spec fn mailbox_end(text: [u8], start: Size) -> Int? {
  sign = run_end(text, start, mailbox_chars)
  if sign == start or text.get(sign) != '@' or text[sign - 1] is '.' | '\'' | '&' { return none }
  if any i in start..sign { text[i] == '.' and text[i + 1] == '.' } { return none }
  sign
}

// Where the path begins in `ann:secret@example.com:80/`, which needs only its host.
pub spec fn path_after_user(text: [u8], start: Int) -> Int? {
  sign = run_end(text, start, user_chars)
  host = if text.get(sign) == '@' { sign + 1 } else { start }
  path_after_port(text, try host_end(text, host))
}

// Where the path, the query or the fragment begins, given where the host ends.
pub spec fn path_after_port(text: [u8], start: Int) -> Int? {
  has_port = text.get(start) == ':' and text.get(start + 1) is some(next) and next.is_digit()
  path = if has_port { run_end(text, start + 1, digits) } else { start }
  match try text.get(path) {
    '/' | '#' => path
    '?' if is_alphanumeric(text, path + 1) => path
    else => none
  }
}

// Where a host ends, if a port or a path follows it.
pub spec fn host_end(text: [u8], start: Int) -> Int? {
  end = run_end(text, start, host_chars)
  if is_host(text, start, end) and (try text.get(end)) is ':' | '/' | '?' | '#' {
    end
  } else {
    none
  }
}

// ASCII letters and digits, with single periods and hyphens between them.
pub spec fn is_host(text: [u8], start: Int, end: Int) -> Bool {
  start < end
    and is_alphanumeric(text, start)
    and is_alphanumeric(text, end - 1)
    and every i in start..end { is_in_host(text, i) }
}

pub spec fn is_in_host(text: [u8], at: Int) -> Bool {
  is_alphanumeric(text, at)
    or (text.get(at) is some(sign) and sign is '.' | '-' and is_alphanumeric(text, at + 1))
}

pub spec fn begins_word(text: [u8], start: Int) -> Bool {
  is_alphanumeric(text, start) and stands_apart(text, start)
}

// Only opening signs lie between `start` and a gap before it, or the start of the text.
pub spec fn stands_apart(text: [u8], start: Int) -> Bool {
  decreases max(start, 0)

  byte = text.get(start - 1) else return start == 0
  is_gap(byte) or (is_opening_sign(byte) and stands_apart(text, start - 1))
}

pub spec fn is_gap(byte: u8) -> Bool { byte <= ' ' or byte is '"' | '<' | '>' | '`' }

pub spec fn is_opening_sign(byte: u8) -> Bool { byte is '(' | '[' | '{' | '\'' | '*' | '~' }

pub spec fn is_alphanumeric(text: [u8], at: Int) -> Bool {
  text.get(at) is some(byte) and (byte.is_letter() or byte.is_digit())
}

spec fn run_end(text: [u8], start: Int, set: AsciiSet) -> Int {
  if 0 <= start <= text.size { text.skip(start, set) } else { start }
}
