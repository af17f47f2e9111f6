// Reads each form of address, as far as its host. What it finds is a candidate: `settle` decides
// where that ends, and whether it's a link. The readers that run for every word are inline, since
// calling them slows a scan by several percent.
part of addresses

// An address that can't go past `limit`. Its scheme or its mailbox's name ends at `body`. Without
// a scheme it may begin with a prefix. It `is_listed` if the caller gave its scheme or its host's
// ending.
type Candidate { form: Form, start: Size, body: Size, limit: Size, is_listed: Bool }

type Form =
  | site                     // example.com/a
  | email                    // ann@example.com
  | with_host(Scheme)        // https://example.com/a
  | without_host(Scheme)     // file:///a
  | without_slashes(Scheme)  // tel:+15550100

fn Form.has_scheme(self) -> Bool { self is not :site | :email }

fn Form.kind(self) -> Kind {
  match self {
    :site => :web
    :email => :email
    :with_host(scheme) | :without_host(scheme) | :without_slashes(scheme) => scheme.kind
  }
}

// Without a host the first two lead nowhere, and `file:` is a common label in prose. With a user's
// name, `https://bank.com@evil.net` reads as one host and leads to another.
table Scheme | kind: Kind | needs_slashes: Bool | needs_host: Bool | allows_user: Bool {
  http       | :web       | true                | true             | false
  ws_or_ftp  | :web       | true                | true             | true
  file       | :web       | true                | false            | true
  mailto     | :email     | false               | false            | true
  other      | :web       | false               | false            | true
}

fn Scheme.of(name: Str) -> Scheme {
  claim (result == :http) == urls.is_http(name.bytes.lower_ascii())

  match name.lower_ascii() {
    "http" | "https" => :http
    "ws" | "wss" | "ftp" => :ws_or_ftp
    "file" => :file
    "mailto" => :mailto
    else => :other
  }
}

// Reads an address with a scheme, given the word that would come before its colon.
inline fn read_scheme(text: Str, word_start: Size, colon: Size, settings: Settings) -> Candidate? {
  require word_start <= colon, text.is_boundary(word_start), text.is_boundary(colon)
  proved require is_first_word(text, word_start, colon)
  claim if result is some(candidate) { candidate.fits(text, word_start) }
  claim if result is some(candidate) { candidate.is_allowed(text, settings) }
  claim if result is some(candidate) {
    candidate.start <= colon and candidate.has_room(text, word_start, settings)
  } else {
    not written.has_scheme_and_path(text, word_start)
  }

  if text.get(colon) != ':' { return none }
  listed_size = settings.scheme_size(text[word_start..colon])
  is_listed = listed_size is not none
  start = if listed_size is some(size) { colon - size } else { word_start }
  scheme = Scheme.of(text[start..colon])

  if text.bytes[colon..].starts_with("://") {
    body = colon + 3
    host_end = authorities.end(text, body)
    has_host = host_end > body
    limit = if has_host and not has_path(text, host_end) { host_end } else { text.size }
    form: Form = if has_host { :with_host(scheme) } else { :without_host(scheme) }
    proof usual_authority(text, body)

    // One in the usual form that's accepted has its scheme, its host and the start of its path
    // here.
    prove every end in word_start..=text.size {
      if written.is_address(text, word_start, end) {
        start == word_start
          and written.path_after_user(text, body) is some(path)
          and has_host
          and limit == text.size
          and if written.is_accepted(text, word_start, end, settings) { is_listed and path < end }
      }
    }

    return Candidate { form, start, body, limit, is_listed }
  }

  // Prose is full of colons, so without slashes only a whole, listed scheme shows an address.
  if listed_size != colon - word_start or scheme.needs_slashes { return none }
  first = if text.get(colon + 1) == '?' { colon + 2 } else { colon + 1 }
  if not ends.continues_link(chars.at(text, first)) { return none }
  Candidate { form: :without_slashes(scheme), start, body: colon + 1, limit: text.size, is_listed }
}

// Reads an address with an at sign, given the name that would come before that.
fn read_at_sign(text: Str, start: Size, sign: Size, settings: Settings) -> Candidate? {
  require start <= sign, text.is_boundary(start), text.is_boundary(sign)
  proved require every i in start..sign { text[i] != '@' }
  proved require is_first_word(text, start, sign)
  claim if result is some(candidate) { candidate.fits(text, start) }
  claim if result is some(candidate) { candidate.is_allowed(text, settings) }
  claim if result is some(candidate) {
    candidate.start <= sign and candidate.has_room(text, start, settings)
  } else {
    every end in start..=text.size { not written.is_email(text, start, end) }
  }

  if text.get(sign) != '@' or not mailboxes.can_end_name(chars.before(text, sign)) { return none }
  name_end = hosts.name_end(text, sign + 1)
  if text[sign + 1..name_end].has('.') {
    read_email(text, start, sign, name_end, settings)
  } else {
    read_user_at_port(text, start, sign, name_end)
  }
}

// Reads `ann@example.com`, given its at sign and the end of its domain.
fn read_email(text: Str, start: Size, sign: Size, name_end: Size, settings: Settings) -> Candidate {
  require sign < name_end, text.is_boundary(sign + 1), text.is_boundary(name_end)
  proved require text.is_boundary(start)
  proved require hosts.is_host_name(text, sign + 1, name_end)
  proved require is_mailbox(text, start, sign, name_end)
  claim result.start == start and result.fits(text, start)
  claim result.is_allowed(text, settings) and result.has_room(text, start, settings)

  name = text[sign + 1..name_end]
  size = accepted_size(name, settings)
  limit = sign + 1 + (size else name.size)

  // Any domain in the usual form lies within the limit, and if it's accepted it's all of `name`.
  prove if size is not none { is_allowed_host(text, sign + 1, limit, settings) }
  prove every end in start..=text.size {
    if written.is_email(text, start, end) { end <= limit }
  }

  prove every end in start..=text.size {
    if written.is_email(text, start, end) and written.is_accepted(text, start, end, settings) {
      size is not none and sign < end
    }
  } by {
    prove end == name_end
  }

  Candidate { form: :email, start, body: sign, limit, is_listed: size is not none }
}

// Reads `ann@localhost:3000/a`, given its at sign and the end of its host, which has no ending.
fn read_user_at_port(text: Str, start: Size, sign: Size, name_end: Size) -> Candidate? {
  require sign < name_end, text.is_boundary(sign), text.is_boundary(name_end)

  // After a script without spaces, the at sign begins a mention.
  if name_end == sign + 1 or chars.follows_unspaced(text, sign) { return none }
  host_end = hosts.port_end(text, name_end)
  if host_end == name_end or not has_path(text, host_end) { return none }
  Candidate { form: :site, start, body: sign, limit: text.size, is_listed: false }
}

// Reads `example.com:8080/a`, given its host's name.
inline fn read_site(text: Str, start: Size, name_end: Size, settings: Settings) -> Candidate? {
  require start <= name_end, text.is_boundary(start), text.is_boundary(name_end)
  proved require hosts.is_host_name(text, start, name_end)
  proved require if written.host_end(text, start) is some(end) { name_end == end }
  claim if result is some(candidate) { candidate.fits(text, start) }
  claim if result is some(candidate) { candidate.is_allowed(text, settings) }
  claim if result is some(candidate) { candidate.start < name_end }
  claim if written.has_host_and_path(text, start) and written.stands_apart(text, start) {
    result is some(candidate) and candidate.has_room(text, start, settings)
  }

  if name_end == start { return none }
  name = text[start..name_end]
  host_end = hosts.port_end(text, name_end)
  if not name.has('.') and host_end == name_end { return none }

  // After a slash it's the name of a file, such as `src/main.rs`.
  is_file = chars.before(text, start) is '/' | '\\'
  if has_path(text, host_end) {
    is_listed = not is_file and settings.accepts_host(name)
    prove if is_listed { is_allowed_site(text, start, name_end, text.size, settings) }
    return Candidate { form: :site, start, body: start, limit: text.size, is_listed }
  }

  if is_file { return none }
  size = try accepted_size(name, settings)
  limit = if size == name.size { host_end } else { start + size }
  prove is_allowed_site(text, start, start + size, limit, settings)
  Candidate { form: :site, start, body: start, limit, is_listed: true }
}

// Returns how much of `name` is a host with an accepted ending: all of it, or else the part before
// a hyphen in its last label, as in `example.com-style`. Whole labels are never dropped, since
// `example.com.au` isn't `example.com`.
fn accepted_size(name: Str, settings: Settings) -> Size? {
  claim if result is some(size) { size > 0 and name.is_boundary(size) }
  claim if result is some(size) { settings.has_ending(name.bytes[..size]) }
  claim if settings.has_last_label(name) { result == name.size }
  claim if result is some(size) {
    size == name.size or (name[size] == '-' and name[size - 1] != '.')
  }

  claim if result is some(size) {
    every i in size..name.size { name[i] != '.' }
  }

  if settings.accepts_host(name) { return name.size }
  period = try name.find_last('.')
  hyphen = period + try name[period..].find('-')
  if hyphen > period + 1 and settings.accepts_host(name[..hyphen]) { hyphen } else { none }
}

// Whether a path, a query or a fragment follows a host.
fn has_path(text: Str, host_end: Size) -> Bool {
  require text.is_boundary(host_end)

  // A host's name may end with a period, and its port may be empty.
  start = if chars.at(text, host_end) is '.' | ':' { host_end + 1 } else { host_end }
  match chars.at(text, start) {
    '/' => true
    '?' => ends.continues_link(chars.at(text, start + 1))
    '#' => start == host_end  // After a period it begins a hashtag, as in `example.com.#news`.
    else => false
  }
}

// The candidate is a stretch of `text` that isn't empty, and doesn't begin before `at`.
spec fn Candidate.fits(self, text: Str, at: Int) -> Bool {
  at <= @start < @limit
    and @start <= @body
    and text.is_boundary(@start)
    and text.is_boundary(@limit)
}
