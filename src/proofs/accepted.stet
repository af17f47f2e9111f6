// Why a link has an accepted scheme or ending: its candidate has one, and settling the candidate's
// end never cuts into that part.
part of addresses

// If the candidate is listed, the text has what the settings ask for.
spec fn Candidate.is_allowed(self, text: Str, settings: Settings) -> Bool {
  if not @is_listed { return true }
  if not (0 <= @start <= @body <= text.size) { return false }
  if @form.has_scheme() {
    any scheme in settings.schemes {
      colon = @start + scheme.size
      colon < @body
        and text[colon] == ':'
        and text.bytes[@start..colon].equals_no_case_ascii(scheme)
        and if urls.is_http(scheme) { @is_http_at(text, colon) }
    }
  } else if @form == :site {
    any end in @start..=@limit { is_allowed_site(text, @start, end, @limit, settings) }
  } else {
    is_allowed_host(text, @body + 1, @limit, settings)
      and text[@body] == '@'
      and every i in @start..@body { text[i] != '@' }
  }
}

// The body follows `://`, and begins with a host or a user's name unless its form says otherwise.
spec fn Candidate.is_http_at(self, text: Str, colon: Int) -> Bool {
  @form == :without_host(:http)
    or (@form == :with_host(:http)
      and appears_at(text, "://", colon)
      and @body == colon + 3
      and text.get(@body) is some(first)
      and first is not '/' | '\\' | '?' | '#')
}

spec fn is_allowed_host(text: Str, start: Int, end: Int, settings: Settings) -> Bool {
  start < end
    and hosts.is_host_name(text, start, end)
    and text.is_boundary(end)
    and settings.has_ending(text.bytes[start..end])
}

// An allowed host ends at `end`, and at most a port stands between it and a path or the limit.
spec fn is_allowed_site(text: Str, start: Int, end: Int, limit: Int, settings: Settings) -> Bool {
  is_allowed_host(text, start, end, settings)
    and end <= limit <= text.size
    and urls.ends_host(text, end, limit)
}

// The address begins where the candidate does, or else after a prefix.
spec fn Candidate.may_begin_at(self, text: Str, start: Int) -> Bool {
  start == @start
    or (not @form.has_scheme()
      and @start < start < @limit <= text.size
      and text[@start] >= 128
      and text.is_boundary(start)
      and every i in @start..start { text[i] >= 128 or text[i] == '-' })
}

spec fn Candidate.settles_as(self, address: Address, text: Str) -> Bool {
  if address.link is some(link) {
    @is_listed
      and @form != :without_host(:http)
      and link.kind == @form.kind()
      and link.has_scheme == @form.has_scheme()
      and @may_begin_at(text, link.start)
      and @body < link.end <= address.reach <= @limit
      and not @has_refused_user(text, link.end)
      and ends.Extent { end: link.end, reach: address.reach }.is_whole(text, link.start, @limit)
  }
}

// A user's name that the candidate's scheme refuses lies before `end`.
spec fn Candidate.has_refused_user(self, text: Str, end: Int) -> Bool {
  @form == :with_host(:http) and @body <= end <= text.size and urls.has_user(text.bytes[@body..end])
}

proof fn link_is_allowed(candidate: Candidate, address: Address, text: Str, settings: Settings) {
  require candidate.is_allowed(text, settings), candidate.settles_as(address, text)
  require address.is_part_of(text)
  claim if address.link is some(link) { settings.allows(link) }

  // A scheme lies before the body, so a link always has all of it. A host lies after.
  if address.link is some(link) and not link.has_scheme {
    extent = ends.Extent { end: link.end, reach: address.reach }
    if link.kind == :web {
      prove every end in candidate.start..=candidate.limit {
        if is_allowed_site(text, candidate.start, end, candidate.limit, settings) {
          settings.allows(link)
        }
      } by {
        drops_prefix(text, candidate.start, link.start, end, settings)
        keeps_name(text, link.start, candidate.limit, extent, link.start, end)
        urls.read_host(text, link.start, end, link.end, candidate.limit)
      }
    } else {
      keeps_name(text, link.start, candidate.limit, extent, candidate.body + 1, candidate.limit)
    }
  }
}

// A prefix has no period, so the host after it has the same ending.
proof fn drops_prefix(text: Str, prefix: Size, start: Size, end: Size, settings: Settings) {
  require prefix <= start <= text.size, every i in prefix..start { text[i] != '.' }
  require is_allowed_host(text, prefix, end, settings)
  claim is_allowed_host(text, start, end, settings)
}

// A link that reaches a host's name takes in all of it.
proof fn keeps_name(
  text: Str,
  start: Size,
  limit: Size,
  extent: ends.Extent,
  name: Size,
  end: Size,
) {
  require start <= name <= extent.end <= extent.reach <= limit, name < end <= limit
  require hosts.is_host_name(text, name, end), text.is_boundary(name), text.is_boundary(end)
  require text.is_boundary(extent.reach)
  require extent.is_whole(text, start, limit), rules.depths(text, start, extent.end) == (0, 0, 0)
  claim end <= extent.end and urls.is_host(text.bytes[name..end])

  // Otherwise the name's end would be a later place to end, since a name has no brackets.
  if extent.end < end { rules.pass_bytes(text, start, extent.end, end) }
}
