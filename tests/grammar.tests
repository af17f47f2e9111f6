// Builds addresses from the grammar of a URL (RFC 3986 and 3987), and not from the scanner's rules.
import linkify { Scanner }
import ./helpers { chars_in, show }

test "an address without slashes is linked whole, whichever of its parts it has" {
  scheme = each("magnet", "SMS", "web+app")
  path = each("", "a", "+1", "/", "a:b/(c)", "%20", "京")
  query = each("", "?a", "?=", "?&a=b,@ann", "?(a)", "?to=ann@a.com")
  fragment = each("", "#", "#top")
  address = "{scheme}:{path}{query}{fragment}"
  expected = if address.ends_with(":") { address } else { "⟦web {address}⟧" }
  scanner = Scanner.new(schemes: [scheme], endings: ["com"])
  expect show("({address}?)", scanner) == "({expected}?)"
}

// The address has no marks, and those on either side of it are still found.
fn expect_no_marks(scanner: Scanner, address: Str) {
  marks = scanner.scan("#before {address} #after").filter(piece => piece.name() is not none)
  expect (address, marks.map(mark => mark.text)) == (address, ["#before", "#after"])
}

test "no symbol of any script lets a mark into an address" {
  scanner = Scanner.new(schemes: ["https"], endings: ["com"])
  category = each("Sm", "Sc", "Sk", "So", "No", "Me", "Pc")
  for c in chars_in(category).filter(c => Int(c) >= 128) {
    expect_no_marks(scanner, "https://a.com/{c}#top")
    expect_no_marks(scanner, "https://a{c}.com/b,@ann")
  }
}

test "nor does any host, port, path or query, whether or not the link takes it in" {
  scanner = Scanner.new(schemes: ["https"], endings: ["com"], markers: ['$'])
  origin = each(
    "https://a.com",
    "ftp://a.com",
    "a.com",
    "a.net:80",
    "ann:pw@a.com",
    "https://i❤\u{fe0f}.ws",
    "https://❤.ws",
    "https://a%62c.net",
    "https://a.com:port",
    "https://a.\{region}.net:\{port}",
  )
  start = each("/", "/a", "?a", "?=", "/a?")
  part = each("", "°", "(€)", "\\b", "😀京", "❤&to=b.com&c=ann@d.com", "€(", "€’s")
  end = each("#top", "-#top", ",@ann", ";$a", "(@ann)")
  expect_no_marks(scanner, origin + start + part + end)
}

test "nor does a query that begins with punctuation" {
  scanner = Scanner.new(schemes: ["https"], endings: ["com"])
  query = each("?", "*", "~", ".", ",", ":", ";", "!", "'") + each("a", "=", "b.com")
  expect_no_marks(scanner, each("https://a.com", "a.com:80") + "?{query}" + each(",@ann", "-#top"))
}

// Browsers and the DNS allow `-` and `_` anywhere in a label.
fn any_label() -> Text {
  each("", "-", "_", "--") + each("b", "com", "é-1") + each("", "-", "_-")
}

test "a link has all of its host or none, wherever the host's signs are" {
  scanner = Scanner.new(schemes: ["https"], endings: ["com"])
  labels = each("a", "a-", "a_") + ".{any_label()}.{any_label()}"
  expect show("https://{labels}.net/c.", scanner) == "⟦web https://{labels}.net/c⟧."
  expect show("{labels}.com.", scanner) == "⟦web {labels}.com⟧."
  expect show("ann@{labels}.com.", scanner) == "⟦email ann@{labels}.com⟧."
  expect show("{labels}.net ann@{labels}.net", scanner) == "{labels}.net ann@{labels}.net"
}
