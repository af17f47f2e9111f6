// Finds web and email addresses, from left to right, so that the first to begin takes in any
// others.
part proofs/accepted, proofs/whole

import ./authorities { Authority }
import ./chars
import ./ends
import ./escapes
import ./hosts
import ./lookalikes
import ./mailboxes
import ./pieces { Kind, Piece }
import ./prose { Prose }
import ./settings { Settings }
import ./terms/formatting
import ./terms/rules
import ./terms/urls
import ./terms/written

// A stretch of text that has the shape of an address. It has a `link` if the caller accepts it.
// Either way, nothing else is reported between `start` and `reach`. It `ends_at_host` if no path or
// query was read.
pub data Address { start: Size, reach: Size, link: Piece?, ends_at_host: Bool }

// An address whose end isn't settled yet. It can't go past `limit`, and it's only a link if it goes
// past `body`, where its scheme or its mailbox's name ends. If it `refuses_user`, it's also only a
// link if it has no user's name, and if it `has_slashes`, only if its host has no escape.
type Candidate {
  kind: Kind,
  start: Size,
  body: Size,
  limit: Size,
  has_scheme: Bool,
  is_accepted: Bool,
  has_slashes: Bool = false,
  refuses_user: Bool = false,
}

// Without a host these lead nowhere, and `file:` is a common label in prose.
const schemes_with_hosts: List<Text> = ["http", "https", "ws", "wss", "ftp"]
const schemes_with_slashes: List<Text> = schemes_with_hosts + ["file"]

// Returns the addresses in order.
pub fn find(text: Str, settings: Settings) -> List<Address> {
  from text
  claim are_in_order(result, text, text.size)
  claim every address in result {
    if address.link is some(link) { link.kind is :web | :email and settings.allows(link) }
  }

  claim misses_none(result, text, text.size, settings)

  var addresses = List<Address>(), at = 0, word_end = 0, mailbox_end = 0, prose = Prose.new()
  while at < text.size {
    // Every address so far lies behind the search.
    invariant text.is_boundary(at) and are_in_order(addresses, text, at)
    invariant misses_none(addresses, text, at, settings) and is_one_word(text, at - 1, word_end)
    invariant is_one_word(text, at - 1, mailbox_end)

    decreases text.size - at

    c = chars.at(text, at)
    if not chars.is_word_or_underscore(c) {
      prose.pass_char(c)
      at += c.utf8_size()
      continue
    }

    // A word may hold several hosts, as `a.com+b.com` does, and is read only for the first.
    var found: Candidate? = none
    if at >= word_end {
      word_end = chars.word_end(text, at, mailboxes.word_signs)
      proof stays_in_word(text, at, word_end)
      proof first_word(text, at, word_end)
      found = with_scheme(text, at, word_end, settings)

      // Likewise a mailbox's name may hold several words, as `o’brien` does.
      if found is none and at >= mailbox_end {
        mailbox_end = mailboxes.name_end(text, word_end)
        proof stays_in_word(text, at, mailbox_end)
        found = email(text, at, mailbox_end, settings)
      }
    }

    name_end = hosts.name_end(text, at)
    if found is none and without_scheme(text, at, name_end, settings) is some(site) {
      if site.is_accepted
          or not lookalikes.is_mark(text, at, name_end, addresses, edit prose, settings) {
        found = site
      }
    }

    if found is some(candidate) {
      // A quotation may open before the prefix of an address without a scheme.
      opener = chars.before(text, if candidate.has_scheme { candidate.start } else { at })
      address = candidate.settle(text, ends.is_opening_quote(opener))
      proof link_is_allowed(candidate, address, text, settings)
      proof stays_in_word(text, at, address.reach)
      proof add(addresses, candidate, address, text, at, settings)
      addresses.push(address)
      prose.pass_address()
      at = address.reach
    } else {
      proof stays_in_word(text, at, name_end)
      at = if c == '_' { at + 1 } else { name_end }
    }
  }

  addresses
}

fn Candidate.settle(self, text: Str, is_quoted: Bool) -> Address {
  from text
  require @start <= @limit, text.is_boundary(@start), text.is_boundary(@limit), @start <= @body
  claim result.start == @start and result.is_part_of(text)
  claim if result.link is some(link) { link.kind == @kind }
  claim @settles_as(result, text) and @is_filled_by(result, text)
  claim if @start < @limit and chars.is_word_or_underscore(chars.at(text, @start)) {
    result.reach > @start
  }

  extent = ends.find(text, @start, @limit, is_quoted)

  // A quote or a bracket can end the address before an at sign, as in `'https://a.com'@ann`.
  is_link = @is_accepted
    and extent.end > @body
    and not (@has_slashes and @hides_host(Authority.of(text.bytes[@body..extent.reach])))
  link = if is_link {
    Piece { ..Piece.of(@kind, text, @start, extent.end), has_scheme: @has_scheme }
  } else {
    none
  }

  Address { start: @start, reach: extent.reach, link, ends_at_host: extent.reach == @limit }
}

fn Candidate.hides_host(self, authority: Authority) -> Bool {
  (@refuses_user and authority.has_user) or escapes.are_in(authority.host_and_port)
}

// Reads `https://example.com/a`, `tel:+15550100` or `magnet:?xt=a`, given the word before the
// colon.
fn with_scheme(text: Str, word_start: Size, colon: Size, settings: Settings) -> Candidate? {
  require word_start <= colon, text.is_boundary(word_start), text.is_boundary(colon)
  proved require is_first_word(text, word_start, colon)
  claim if result is some(candidate) { candidate.fits(text, word_start) }
  claim if result is some(candidate) { candidate.is_allowed(text, settings) }
  claim if result is some(candidate) {
    candidate.start <= colon and candidate.has_room(text, word_start, settings)
  } else {
    not written.has_scheme_and_path(text, word_start)
  }

  if text.get(colon) != ':' { return none }
  scheme_size = settings.scheme_size(text[word_start..colon])
  start = if scheme_size is some(size) { colon - size } else { word_start }
  scheme = text[start..colon].lower_ascii()
  kind: Kind = if scheme == "mailto" { :email } else { :web }

  if text.bytes[colon..].starts_with("://") {
    body = colon + 3
    host_end = authorities.end(text, body)
    has_host = host_end > body
    limit = if has_host and not has_path(text, host_end) { host_end } else { text.size }
    is_accepted = scheme_size is not none and (has_host or not schemes_with_hosts.has(scheme))

    // `https://bank.com@evil.net` reads as one host, and leads to another.
    refuses_user = scheme is "http" | "https"
    prove refuses_user == urls.is_http(text.bytes[start..colon].lower_ascii())
    prove if written.path_after_user(text, body) is some(path) {
      urls.has_user(text.bytes[body..text.size]) == any i in body..path { text[i] == '@' }
    }

    // In the usual form, only a user's name can have a `%`.
    prove if written.path_after_user(text, body) is some(path) {
      body + urls.path_in(text.bytes[body..]) == path
        and not urls.has_percent_in_host(text.bytes[body..])
    }

    // So one that's accepted has its scheme, its host and the start of its path here.
    prove every end in word_start..=text.size {
      if written.is_address(text, word_start, end) {
        start == word_start
          and written.path_after_user(text, body) is some(path)
          and limit == text.size
          and if written.is_accepted(text, word_start, end, settings) { is_accepted and path < end }
      }
    }

    return Candidate {
      kind,
      start,
      body,
      limit,
      has_scheme: true,
      is_accepted,
      has_slashes: true,
      refuses_user,
    }
  }

  // Prose is full of colons, so without slashes only a whole, accepted scheme shows an address.
  if scheme_size != colon - word_start or schemes_with_slashes.has(scheme) { return none }
  first = if text.get(colon + 1) == '?' { colon + 2 } else { colon + 1 }
  if not ends.continues_link(chars.at(text, first)) { return none }
  Candidate { kind, start, body: colon + 1, limit: text.size, has_scheme: true, is_accepted: true }
}

// Reads `ann@example.com`, given the name before the at sign, with any prefix.
fn email(text: Str, start: Size, sign: Size, settings: Settings) -> Candidate? {
  require start <= sign, text.is_boundary(start), text.is_boundary(sign)
  proved require every i in start..sign { text[i] != '@' }
  proved require is_first_word(text, start, sign)
  claim if result is some(candidate) { candidate.fits(text, start) }
  claim if result is some(candidate) { candidate.is_allowed(text, settings) }
  claim if result is some(candidate) {
    candidate.start <= sign and candidate.has_room(text, start, settings)
  } else {
    every end in start..=text.size { not written.is_email(text, start, end) }
  }

  if text.get(sign) != '@' or not mailboxes.can_end_name(chars.before(text, sign)) { return none }
  name = text[sign + 1..hosts.name_end(text, sign + 1)]
  if not name.has('.') { return user_at_port(text, start, sign, sign + 1 + name.size) }
  size = accepted_size(name, settings)
  limit = sign + 1 + (size else name.size)

  // Any domain in the usual form lies within the limit, and if it's accepted it's all of `name`.
  prove if size is not none { is_allowed_host(text, sign + 1, limit, settings) }
  prove not written.has_scheme_and_path(text, start) and written.host_end(text, start) is none
  prove every end in start..=text.size {
    if written.is_email(text, start, end) { end <= limit }
  }

  prove every end in start..=text.size {
    if written.is_email(text, start, end) and written.is_accepted(text, start, end, settings) {
      size is not none and sign < end
    }
  } by {
    prove end == sign + 1 + name.size
  }

  Candidate {
    kind: :email,
    start: start + chars.prefix_size(text[start..sign]),
    body: sign,
    limit,
    has_scheme: false,
    is_accepted: size is not none,
  }
}

// Reads `ann@localhost:3000/a`, which is never a link, given its user's name and its host's.
fn user_at_port(text: Str, start: Size, sign: Size, name_end: Size) -> Candidate? {
  require start <= sign < name_end
  require text.is_boundary(start), text.is_boundary(sign), text.is_boundary(name_end)

  // After a script without spaces, the at sign begins a mention.
  if name_end == sign + 1 or chars.follows_unspaced(text, sign) { return none }
  host_end = hosts.port_end(text, name_end)
  if host_end == name_end or not has_path(text, host_end) { return none }
  Candidate {
    kind: :web,
    start: start + chars.prefix_size(text[start..sign]),
    body: sign,
    limit: text.size,
    has_scheme: false,
    is_accepted: false,
  }
}

// Reads `example.com:8080/a`, given its host's name, with any prefix.
fn without_scheme(text: Str, word_start: Size, name_end: Size, settings: Settings) -> Candidate? {
  require word_start <= name_end, text.is_boundary(word_start), text.is_boundary(name_end)
  proved require hosts.is_host_name(text, word_start, name_end)
  proved require if written.host_end(text, word_start) is some(end) { name_end == end }
  claim if result is some(candidate) { candidate.fits(text, word_start) }
  claim if result is some(candidate) { candidate.is_allowed(text, settings) }
  claim if result is some(candidate) { candidate.start < name_end }
  claim if written.has_host_and_path(text, word_start) and written.stands_apart(text, word_start) {
    result is some(candidate) and candidate.has_room(text, word_start, settings)
  }

  if name_end == word_start { return none }
  host_end = hosts.port_end(text, name_end)
  if not text[word_start..name_end].has('.') and host_end == name_end { return none }
  start = word_start + chars.prefix_size(text[word_start..name_end])
  name = text[start..name_end]

  // After a slash it's the name of a file, such as `src/main.rs`.
  is_file = chars.before(text, word_start) is '/' | '\\'
  if has_path(text, host_end) {
    is_accepted = not is_file and settings.accepts_host(name)
    prove if is_accepted { is_allowed_site(text, start, name_end, text.size, settings) }
    return Candidate {
      kind: :web,
      start,
      body: start,
      limit: text.size,
      has_scheme: false,
      is_accepted,
    }
  }

  if is_file { return none }
  size = try accepted_size(name, settings)
  limit = if size == name.size { host_end } else { start + size }
  prove is_allowed_site(text, start, start + size, limit, settings)
  Candidate { kind: :web, start, body: start, limit, has_scheme: false, is_accepted: true }
}

// Returns how much of `name` is a host with an accepted ending: all of it, or else the part before
// a hyphen in its last label, as in `example.com-style`. Whole labels are never dropped, since
// `example.com.au` isn't `example.com`.
fn accepted_size(name: Str, settings: Settings) -> Size? {
  claim if result is some(size) { size > 0 and name.is_boundary(size) }
  claim if result is some(size) { settings.has_ending(name.bytes[..size]) }
  claim if settings.has_last_label(name) { result == name.size }
  claim if result is some(size) {
    size == name.size or (name[size] == '-' and name[size - 1] != '.')
  }

  claim if result is some(size) {
    every i in size..name.size { name[i] != '.' }
  }

  if settings.accepts_host(name) { return name.size }
  period = try name.find_last('.')
  hyphen = period + try name[period..].find('-')
  if hyphen > period + 1 and settings.accepts_host(name[..hyphen]) { hyphen } else { none }
}

// Whether a path, a query or a fragment follows a host.
fn has_path(text: Str, host_end: Size) -> Bool {
  require text.is_boundary(host_end)

  // A host's name may end with a period, and its port may be empty.
  start = if chars.at(text, host_end) is '.' | ':' { host_end + 1 } else { host_end }
  match chars.at(text, start) {
    '/' => true
    '?' => ends.continues_link(chars.at(text, start + 1))
    '#' => start == host_end  // After a period it begins a hashtag, as in `example.com.#news`.
    else => false
  }
}

// The candidate is a stretch of `text` that isn't empty, and doesn't begin before `at`.
spec fn Candidate.fits(self, text: Str, at: Int) -> Bool {
  at <= @start < @limit
    and @start <= @body
    and @kind is :web | :email
    and text.is_boundary(@start)
    and text.is_boundary(@limit)
}

// A user's name that the candidate refuses lies before `end`.
spec fn Candidate.has_refused_user(self, text: Str, end: Int) -> Bool {
  @refuses_user and @body <= end <= text.size and urls.has_user(text.bytes[@body..end])
}

// The address is a stretch of `text`, and its link is a clean first part of that.
spec fn Address.is_part_of(self, text: Str) -> Bool {
  @start <= @reach
    and text.is_boundary(@start)
    and text.is_boundary(@reach)
    and if @link is some(link) {
      link.is_part_of(text)
        and link.start == @start
        and link.end <= @reach
        and not link.has_label
        and formatting.has_no_backtick(text, link.start, link.end)
        and rules.is_clean(text, link.start, link.end)
    }
}

// The addresses are stretches of `text` before `limit`, and each ends before the next begins.
pub spec fn are_in_order(addresses: [Address], text: Str, limit: Int) -> Bool {
  (every address in addresses { address.is_part_of(text) and address.reach <= limit })
    and every i in 0..addresses.size {
      every j in 0..i { addresses[j].reach <= addresses[i].start }
    }
}
