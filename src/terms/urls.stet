// The terms in which the claims about where a click goes are written. They read a URL as a browser
// does, and use none of the scanner's own code.
import unicode

// What comes before the first colon, in lowercase.
pub spec fn scheme_of(url: [u8]) -> [u8] {
  opaque

  url[..colon_in(url)].lower_ascii()
}

// Where the first colon is, or else the end.
pub spec fn colon_in(url: [u8]) -> Int { url.find_where(byte => byte == ':') else url.size }

// A browser reads the scheme as it's written. There's no space or tab in it for the browser to
// drop, and it can't be taken for the start of a path.
pub spec fn has_scheme(url: [u8]) -> Bool { colon_in(url) < url.size and is_scheme(scheme_of(url)) }

pub spec fn is_scheme(name: [u8]) -> Bool {
  name.size > 0
    and name[0] is 'a'..='z'
    and every byte in name { byte is 'a'..='z' | '0'..='9' | '+' | '-' | '.' }
}

pub spec fn is_http(scheme: [u8]) -> Bool { scheme == "http" or scheme == "https" }

// The host comes right after `://`. No user's name stands there, and nor does another slash, which
// a browser would skip.
pub spec fn shows_host(url: [u8]) -> Bool {
  opaque

  colon = colon_in(url)
  appears_at(url, "://", colon) and path_in(url[colon + 3..]) > 0 and not has_user(url[colon + 3..])
}

// The host in what follows `https://`, without its port or a final period.
pub spec fn host_of(rest: [u8]) -> [u8] {
  opaque

  end = min(colon_in(rest), path_in(rest))
  rest[..if end > 0 and rest[end - 1] == '.' { end - 1 } else { end }]
}

// An at sign would make a user's name of what looks like the host, as in `a.com:80@evil.net`.
pub spec fn has_user(rest: [u8]) -> Bool {
  any i in 0..path_in(rest) { rest[i] == '@' }
}

// There's a `%` before the path, and after any user's name.
pub spec fn has_percent_in_host(rest: [u8]) -> Bool {
  any i in 0..path_in(rest) {
    rest[i] == '%' and every j in i..path_in(rest) { rest[j] != '@' }
  }
}

// Where the path, the query or the fragment begins, or else the end.
pub spec fn path_in(rest: [u8]) -> Int {
  rest.find_where(byte => byte is '/' | '\\' | '?' | '#') else rest.size
}

// The address begins with a scheme and `://`.
pub spec fn has_slashes(address: [u8]) -> Bool { appears_at(address, "://", path_in(address) - 1) }

// The host of a web address that may have a scheme and a user's name.
pub spec fn site_of(address: [u8]) -> [u8] {
  opaque

  rest = if has_slashes(address) { address[path_in(address) + 2..] } else { address }
  sign = rest[..path_in(rest)].find_last_where(byte => byte == '@') else -1
  host_of(rest[sign + 1..])
}

// An email's message is its subject and its body. The byte at `at` isn't surely in one of those:
// it's in a mailbox or another field, or there's a second `?`, after which programs differ on where
// the fields are.
pub spec fn is_outside_message(address: [u8], at: Int) -> Bool {
  query = address.find_where(byte => byte == '?') else address.size
  at < query
    or (any i in query + 1..address.size { address[i] == '?' })
    or any sign in query..=at { is_in_other_field(address, sign, at) }
}

// The byte at `at` is in the field that `sign` begins, which is neither a subject nor a body.
pub spec fn is_in_other_field(address: [u8], sign: Int, at: Int) -> Bool {
  0 <= sign <= at < address.size
    and address[sign] is '?' | '&'
    and not has_name(address, "subject", sign + 1)
    and not has_name(address, "body", sign + 1)
    and every i in sign + 1..=at { address[i] != '&' }
}

// The field that begins at `at` is called `name`, in any case.
pub spec fn has_name(text: [u8], name: [u8], at: Int) -> Bool {
  has_word(text, name, at) and (text.get(at + name.size) else '&') is '=' | '&'
}

// `word` appears at `at`, in any case.
pub spec fn has_word(text: [u8], word: [u8], at: Int) -> Bool {
  0 <= at
    and at + word.size <= text.size
    and every i in 0..word.size { text[at + i].lower_ascii() == word[i] }
}

// What follows the first at sign of an email address.
pub spec fn domain_of(address: [u8]) -> [u8] {
  opaque

  if address.find_where(byte => byte == '@') is some(sign) { address[sign + 1..] } else { [] }
}

// It has no space, escape or separator, so all of it is read as one name.
pub spec fn is_host(host: [u8]) -> Bool {
  every byte in host { is_host_byte(byte) }
}

pub spec fn is_host_byte(byte: u8) -> Bool {
  byte >= 128 or byte.is_letter() or byte.is_digit() or byte is '.' | '-' | '_'
}

// The host's last labels, whole and in any case, are the ending whose key is `key`.
pub spec fn has_ending(host: [u8], key: [u8]) -> Bool {
  opaque

  any period in 0..host.size { host[period] == '.' and has_key(host[period + 1..], key) }
}

// Two endings are the same if they have the same key, which leaves out only case and how accents
// are encoded. This mustn't call `hosts.name_key`, or a slip there would change the claims too.
pub spec fn has_key(name: [u8], key: [u8]) -> Bool {
  is_utf8(name)
    and unicode.nfd(name) returns _
    and unicode.lower_simple(unicode.nfd(name)) returns _
    and unicode.lower_simple(unicode.nfd(name)).bytes == key
}

// From `end` there's at most a period and a port, before a path or the limit.
pub spec fn ends_host(text: [u8], end: Int, limit: Int) -> Bool {
  if not (0 <= end <= limit <= text.size) { return false }
  path = text.skip(end, port_chars)
  colon = if text.get(end) == '.' { end + 1 } else { end }
  (path >= limit or text[path] is '/' | '?' | '#')
    and (colon >= min(path, limit) or text[colon] == ':')
}

const port_chars = ascii_set(".:0123456789")

// A link from `start` to `link_end` leads to the host that ends at `end`.
pub proof fn read_host(text: [u8], start: Size, end: Size, link_end: Size, limit: Size) {
  require start < end <= link_end <= limit, ends_host(text, end, limit)
  require is_host(text[start..end]), text[end - 1] != '.'
  claim host_of(text[start..link_end]) == text[start..end] and not has_user(text[start..link_end])
}
