// Reads an address's authority, which comes between its `://` and its path. In
// `ssh://ann:secret@example.com:22/a` it's a user's name, a password, a host and a port.
import ./escapes
import ./hosts
import ./users
import ./terms/urls
import ./terms/written

const path_signs = ascii_set("/\\?#")
const ipv6_chars = ascii_set("0123456789abcdefABCDEF:.")

// An authority as a browser reads it, once the address's end is known.
pub data Authority { has_user: Bool, host_and_port: [u8] }

// `rest` is what follows an address's `://`.
pub fn Authority.of(rest: [u8]) -> Authority {
  claim result.has_user == urls.has_user(rest)
  claim if result.host_and_port.has('%') { urls.has_percent_in_host(rest) }

  whole = rest[..rest.find_in(path_signs) else rest.size]
  sign = whole.find_last('@')
  Authority { has_user: sign is not none, host_and_port: whole[(sign else -1) + 1..] }
}

// Returns the host of a web address, without a user's name, a port or a final period.
pub fn host_in(address: [u8]) -> [u8] {
  claim result == urls.site_of(address)

  host_and_port = Authority.of(after_slashes(address) else address).host_and_port
  host = host_and_port[..host_and_port.find_or_end(':')]
  host.strip_suffix(".") else host
}

// Returns what follows the `://` of an address's own scheme.
fn after_slashes(address: [u8]) -> [u8]? {
  claim if result is some(rest) {
    urls.has_slashes(address) and rest == address[urls.path_in(address) + 2..]
  } else {
    not urls.has_slashes(address)
  }

  slash = try address.find_in(path_signs)
  if slash > 0 and address[slash - 1..].starts_with("://") { address[slash + 2..] } else { none }
}

// Returns where an authority ends in prose, which is `start` if there's no host.
pub fn end(text: Str, start: Size) -> Size {
  require text.is_boundary(start)
  claim start <= result and text.is_boundary(result)
  claim if written.path_after_user(text, start) is some(path) { result == path }
  claim if result > start { text[start] is not '/' | '\\' | '?' | '#' }

  user = text.bytes[start..users.limit(text, start)]
  if user.find_last('@') is some(sign) {
    host = start + sign + 1
    port = host_end(text, host)
    if port > host { return hosts.port_end(text, port) }
  }

  port = host_end(text, start)
  if port > start { hosts.port_end(text, port) } else { start }
}

// A scheme has shown that a host begins at `start`, so it may have more forms than it could alone.
fn host_end(text: Str, start: Size) -> Size {
  require text.is_boundary(start)
  claim start <= result and text.is_boundary(result)
  claim if written.host_end(text, start) is some(name_end) { result == name_end }
  claim if result > start { text[start] is not '/' | '\\' | '?' | '#' }

  if text.get(start) == '[' { return ipv6_end(text, start) }
  escapes.run_end(text, start) else hosts.mixed_name_end(text, start)
}

// Reads `[::1]`. An escape begins a zone, as in `[fe80::1%25eth0]`.
fn ipv6_end(text: Str, start: Size) -> Size {
  require text.get(start) == '['

  zone = text.skip(start + 1, ipv6_chars)
  close = if escapes.is_at(text, zone) { escapes.word_end(text, zone) } else { zone }
  if zone > start + 1 and text.get(close) == ']' { close + 1 } else { start }
}
