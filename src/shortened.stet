// Decides whether a label is its link's address, shortened. It also has to say where the link
// leads, since `bank.com` is the start of `bank.com.evil.net`.
import ./authorities
import ./chars
import ./hosts
import ./mailboxes
import ./pieces { Piece }
import ./terms/formatting
import ./terms/urls

// `has_link` is whether the label has a web or email link in it, with chat formatting off.
pub fn stands_for(label: Str, link: Piece, has_link: Bool) -> Bool {
  proved require not link.has_label, link.kind is :web | :email
  claim if result { formatting.stands_for(label, link, has_link) }

  address = link.text
  kept = without_dots(label)
  after_scheme = strip_usual_scheme(address)

  // Another scheme may have its host anywhere. SSH reads `ssh://a.com/@b.net` as a user at `b.net`.
  if link.has_scheme and after_scheme is none { return kept == address }

  var rest = address
  if not address.starts_with(kept) {
    rest = after_scheme else return false
    if not rest.starts_with(kept) { return false }
    reads_alike = if link.kind == :email {
      reads_as_mailboxes(rest, has_link)
    } else {
      reads_as_site(rest, authorities.host_in(address), has_link)
    }

    if not reads_alike { return false }
  }

  if not shows_place(kept) and not has_link { return true }

  if link.kind == :email {
    cuts_only_message(rest, kept.size)
  } else {
    authorities.host_in(kept) == authorities.host_in(address)
  }
}

fn without_dots(label: Str) -> Str {
  claim result.bytes == formatting.without_dots(label)

  label.strip_suffix("…") else label.trim_suffix("...")
}

// Returns what follows `http://`, `https://` or `mailto:`, if the address begins with one.
fn strip_usual_scheme(address: Str) -> Str? {
  claim if result is some(rest) {
    rest.size < address.size and rest.bytes == formatting.without_scheme(address)
  } else {
    address.bytes == formatting.without_scheme(address)
  }

  (scheme, after_colon) = address.cut(':')
  rest = try after_colon
  if scheme.equals_no_case_ascii("mailto") { return rest }
  is_http = scheme.equals_no_case_ascii("http") or scheme.equals_no_case_ascii("https")
  if is_http { rest.strip_prefix("//") } else { none }
}

// Whether `rest` still reads as an address at `host` without its scheme. `请访问bank.com` doesn't.
fn reads_as_site(rest: Str, host: [u8], has_link: Bool) -> Bool {
  name = rest[..hosts.name_end(rest, 0)]
  if name.bytes != host or not reads_as_host(name, has_link) { return false }
  if chars.prefix_size(name) > 0 { return false }

  // Without a period, it takes a path to show that a word is a host. `see#bank.xyz` has none.
  after_port = rest[hosts.port_end(rest, name.size)..]
  name.has('.') or after_port.is_empty() or after_port.starts_with("/")
}

// `mailto:` may have anything after it, such as `bank.com/@evil.net`, and gives `%` a meaning.
fn reads_as_mailboxes(rest: Str, has_link: Bool) -> Bool {
  rest.cut('?').0.split(',').all(mailbox => {
    (name, after_sign) = mailbox.cut('@')
    domain = after_sign else return false
    mailboxes.is_whole_name(name) and not name.has('%') and reads_as_host(domain, has_link)
  })
}

// Prose reads a name without a period as a word, so that `bank.com@evil` has a link to `bank.com`.
// So does `bank.com-style`, since a hyphen may end a host in its last label.
fn reads_as_host(name: Str, has_link: Bool) -> Bool {
  if name.is_empty() or hosts.name_end(name, 0) < name.size { return false }
  ending = name.cut_last('.').1 else return not has_link
  not ending.has('-') or hosts.is_encoded(ending)
}

// Whether a reader could find a host or a mailbox in `kept`. There's none in `https://` or `ann@`.
fn shows_place(kept: [u8]) -> Bool {
  claim result == formatting.shows_place(kept)

  for at in 1..kept.size {
    is_shown = match kept[at - 1] {
      '@' => true
      '.' => not kept[at].is_digit()
      else => kept[..at].ends_with("://")
    }

    if is_shown { return true }
  }

  false
}

// Whether all that follows `cut` in an email address is its message: a subject or a body.
fn cuts_only_message(address: [u8], cut: Size) -> Bool {
  claim if result {
    every i in cut..address.size { not urls.is_outside_message(address, i) }
  }

  if cut >= address.size { return true }
  query = address.find_or_end('?')
  if cut < query { return false }

  // One mail program begins a field at a second question mark, and another reads on past it.
  if address[query + 1..].has('?') { return false }

  for at in query..address.size {
    invariant every sign in query..at {
      every i in cut..address.size { not urls.is_in_other_field(address, sign, i) }
    }

    if address[at] is not '?' | '&' { continue }
    rest = address[at + 1..]
    field = rest[..rest.find_or_end('&')]
    if cut <= at + field.size and not is_subject_or_body(field) { return false }
  }

  true
}

// Any other field could add a recipient, as `Resent-To` and `%63c` do.
fn is_subject_or_body(field: [u8]) -> Bool {
  claim if result {
    urls.has_name(field, "subject", 0) or urls.has_name(field, "body", 0)
  }

  name = field[..field.find_or_end('=')]
  name.equals_no_case_ascii("subject") or name.equals_no_case_ascii("body")
}
