// Finds web and email addresses, from left to right, so that the first to begin takes in any
// others.
part forms, proofs/accepted, proofs/whole

import ./authorities { Authority }
import ./chars
import ./ends
import ./escapes
import ./hosts
import ./lookalikes
import ./mailboxes
import ./pieces { Kind, Piece }
import ./prose { Prose }
import ./settings { Settings }
import ./terms/formatting
import ./terms/rules
import ./terms/urls
import ./terms/written

// A stretch of text that has the shape of an address. It has a `link` if the caller accepts it.
// Either way, nothing else is reported between `start` and `reach`. It `ends_at_host` if no path or
// query was read.
pub data Address { start: Size, reach: Size, link: Piece?, ends_at_host: Bool }

// Returns the addresses in order.
pub fn find(text: Str, settings: Settings) -> List<Address> {
  from text
  claim are_in_order(result, text, text.size)
  claim every address in result {
    if address.link is some(link) { link.kind is :web | :email and settings.allows(link) }
  }

  claim misses_none(result, text, text.size, settings)

  var addresses = List<Address>(), at = 0, search = Search { prose: Prose.new() }
  while at < text.size {
    // Every address so far lies behind the search.
    invariant text.is_boundary(at) and are_in_order(addresses, text, at)
    invariant misses_none(addresses, text, at, settings) and search.hides_no_word(text, at)

    decreases text.size - at

    c = chars.at(text, at)
    if not chars.is_word_or_underscore(c) {
      search.prose.pass_char(c)
      at += c.utf8_size()
      continue
    }

    name_end = hosts.name_end(text, at)
    if search.read(text, at, name_end, addresses, settings) is some(candidate) {
      address = candidate.settle(text)
      proof link_is_allowed(candidate, address, text, settings)
      proof stays_in_word(text, at, address.reach)
      proof add(addresses, candidate, address, text, at, settings)
      addresses.push(address)
      search.prose.pass_address()
      at = address.reach
    } else {
      proof stays_in_word(text, at, name_end)
      at = if c == '_' { at + 1 } else { name_end }
    }
  }

  addresses
}

// A word may hold several hosts, as `a.com+b.com` does, and a mailbox's name several words, as
// `o’brien` does. The search keeps the end of the last of each, to read it only from its start.
type Search { word_end: Size = 0, mailbox_end: Size = 0, prose: Prose }

// Tries the forms in order: a scheme, an at sign, and then the host from `at` to `name_end`.
// `found` has the addresses so far.
inline fn Search.read(
  edit self,
  text: Str,
  at: Size,
  name_end: Size,
  found: [Address],
  settings: Settings,
) -> Candidate? {
  require at <= name_end, text.is_boundary(at), text.is_boundary(name_end)
  proved require at < text.size, chars.is_word_or_underscore(chars.at(text, at))
  proved require hosts.is_host_name(text, at, name_end)
  proved require if written.host_end(text, at) is some(end) { name_end == end }
  proved require are_in_order(found, text, at), @hides_no_word(text, at)
  claim @hides_no_word(text, at + 1)
  claim if result is some(candidate) {
    candidate.fits(text, at)
      and candidate.is_allowed(text, settings)
      and candidate.has_room(text, at, settings)
      and every i in at..candidate.start { not written.is_gap(text[i]) }
  } else {
    every end in at..=text.size { not written.is_address(text, at, end) }
  }

  if at >= @word_end {
    @word_end = mailboxes.word_end(text, at)
    proof stays_in_word(text, at, @word_end)
    proof first_word(text, at, @word_end)
    if read_scheme(text, at, @word_end, settings) is some(candidate) { return candidate }

    if at >= @mailbox_end {
      @mailbox_end = mailboxes.name_end(text, @word_end)
      if read_at_sign(text, at, @mailbox_end, settings) is some(candidate) { return candidate }
    }
  }

  site = try read_site(text, at, name_end, settings)
  if site.is_listed { return site }
  if lookalikes.is_mark(text, at, name_end, found, edit @prose, settings) { none } else { site }
}

// Decides where the address begins and ends, and whether it's a link.
fn Candidate.settle(self, text: Str) -> Address {
  from text
  require @start <= @limit, text.is_boundary(@start), text.is_boundary(@limit), @start <= @body
  claim result.is_part_of(text) and @may_begin_at(text, result.start)
  claim @settles_as(result, text) and @is_filled_by(result, text)
  claim if @start < @limit and chars.is_word_or_underscore(chars.at(text, @start)) {
    result.reach > @start
  }

  // A prefix is left to the prose, but a quotation that opens before it still ends the link.
  is_quoted = ends.is_opening_quote(chars.before(text, @start))
  has_scheme = @form.has_scheme()
  start = if has_scheme { @start } else { @start + chars.prefix_size(text[@start..@limit]) }

  extent = ends.find(text, start, @limit, is_quoted)
  link = if extent.end > max(start, @body) and @is_accepted(text, extent.reach) {
    Piece { ..Piece.of(@form.kind(), text, start, extent.end), has_scheme }
  } else {
    none
  }

  Address { start, reach: extent.reach, link, ends_at_host: extent.reach == @limit }
}

// This has to wait for the address's `reach`, since a quote or a bracket can end it before an at
// sign, as in `'https://a.com'@ann`.
fn Candidate.is_accepted(self, text: Str, reach: Size) -> Bool {
  require @body <= reach <= text.size

  @is_listed and match @form {
    :site | :email | :without_slashes(_) => true
    :without_host(scheme) if scheme.needs_host => false
    :with_host(scheme) | :without_host(scheme) => {
      authority = Authority.of(text.bytes[@body..reach])
      (scheme.allows_user or not authority.has_user) and not escapes.are_in(authority.host_and_port)
    }
  }
}

// The address is a stretch of `text`, and its link is a clean first part of that.
spec fn Address.is_part_of(self, text: Str) -> Bool {
  @start <= @reach
    and text.is_boundary(@start)
    and text.is_boundary(@reach)
    and if @link is some(link) {
      link.is_part_of(text)
        and link.start == @start
        and link.end <= @reach
        and not link.has_label
        and formatting.has_no_backtick(text, link.start, link.end)
        and rules.is_clean(text, link.start, link.end)
    }
}

// The addresses are stretches of `text` before `limit`, and each ends before the next begins.
pub spec fn are_in_order(addresses: [Address], text: Str, limit: Int) -> Bool {
  (every address in addresses { address.is_part_of(text) and address.reach <= limit })
    and every i in 0..addresses.size {
      every j in 0..i { addresses[j].reach <= addresses[i].start }
    }
}
