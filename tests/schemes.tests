// Addresses that are written with a scheme.
import linkify { Scanner }
import ./helpers { show }

expect show("Read https://example.com/a.") == "Read ⟦web https://example.com/a⟧."
expect show("(https://example.com/a_(b)), too") == "(⟦web https://example.com/a_(b)⟧), too"
expect show("[http://a.b/c](http://d.e/f)") == "[⟦web http://a.b/c⟧](⟦web http://d.e/f⟧)"

test "every part of an address is kept" {
  address = each(
    "HTTPS://EXAMPLE.COM",
    "http://localhost:3000",
    "http://10.0.0.1:80/a",
    "http://[::1]",
    "http://[2001:db8::1]:80/a",
    "ssh://ann:p%40ss!@example.com:8080/a?b=c&d[]=e#f",
    "https://example.com:8080/a?b=c&d[]=e#f",
    "ssh://ann@example.com:secret@example.org",
    "http://[0123:4567:89ab:cdef:ABCD:EF::]:56789",
    "http://[::ffff:10.0.0.1]:1234",
    "https://example.com:/a",
    "https://日本語_abc.jp",
    "https://example.com?a=b",
    "https://example.com#!/a",
    "https://example.com./a",
    "https://my_host-1.example/",
    "https://ann-.example.com",
    "https://a--b.xn--p1ai",
    "https://münchen.de/straße",
    "https://日本語abc.jp/東京",
    "https://example.org/web/https://example.com",
    "git+ssh://git@example.com/a.git",
    "file:///tmp/a.txt",
    "tel:+1-555-0100",
  )
  expect show("At {address}, then") == "At ⟦web {address}⟧, then"
}

test "an address without a path ends with its host" {
  rest = each(
    ",and",
    "'s",
    "...so",
    "?",
    "?!",
    ":",
    ":10am",
    "-",
    "_",
    "@",
    "(a)",
    "を見て",
    "\\@a.b",
    "--she said",
  )
  expect show("https://example.com{rest}") == "⟦web https://example.com⟧{rest}"
}

expect show("http://localhostを見て") == "⟦web http://localhost⟧を見て"
expect show("mailto:ann@example.com?subject=Hi!") == "⟦email mailto:ann@example.com?subject=Hi⟧!"

test "a scheme can follow punctuation, or a script without spaces" {
  before = each("see:", "1.", "see-", "so...", "_", "请访问", "git+")
  expect show("{before}https://example.com") == "{before}⟦web https://example.com⟧"
}

test "a scheme that isn't accepted is plain, and so is an address inside its address" {
  text = each("ftp://example.com", "xhttp://a.b", "javascript:alert(1)", "ftp://a.b/http://c.d")
  expect show(text) == text
}

test "a scheme with nothing to lead to is plain" {
  text = each("https://", "https://.", "http:///a", "http://[]", "http:a", "file:a", "file://")
  expect show(text) == text
}

expect show("https://.example.com") == "https://.example.com"

test "the web's schemes need slashes and a host" {
  scheme = each("http", "https", "ws", "wss", "ftp", "FTP")
  scanner = Scanner.new(schemes: [scheme], endings: [])
  text = scheme + each(":a", ":/a", ":///a", "://?a")
  expect show("{text} {scheme}://a", scanner) == "{text} ⟦web {scheme}://a⟧"
}

test "any other scheme needs neither" {
  scheme = each("sms", "s3", "web+app", "ms-word", "soap.beep")
  address = scheme + each(":a", ":(a)", ":///a", "://a")
  expect show(address, Scanner.new(schemes: [scheme], endings: [])) == "⟦web {address}⟧"
}

test "a query can come right after a scheme" {
  scanner = Scanner.new(schemes: ["magnet", "mailto"], endings: ["com"])
  (kind, address) = each(
    ("web", "magnet:?xt=urn:btih:c12f&dn=a,@ann"),
    ("email", "mailto:?to=ann@a.com&subject=Hi"),
  )
  expect show("Try {address}.", scanner) == "Try ⟦{kind} {address}⟧."
}

test "an accepted scheme doesn't count as the end of a longer name" {
  text = each("x", "X", "0", "9", "a-1") + each("https://a.b", "tel://5", "tel:5")
  expect show(text) == text
}

expect show("Tel:.@ann, tel:,#a") == "Tel:.⟦mention @ann⟧, tel:,⟦hashtag #a⟧"

test "a scheme's name used as a label is plain" {
  text = each("Tel: 555", "tel:(", "tel:...", "Tel:? 555", "tel:??5", "hotel:5", "ho-tel:5")
  expect show(text) == text
}

test "a scheme may be given in either case, and with its colon or slashes" {
  scanner = Scanner.new(schemes: [each("FTP", "ftp:", "ftp://")], endings: [])
  expect show("ftp://a.b http://a.b", scanner) == "⟦web ftp://a.b⟧ http://a.b"
}

test "a scheme that could never match is refused" {
  scheme: Text = each("", "://", "1a", "a b", "é")
  expect Scanner.new(schemes: [scheme], endings: []) fails :bad_scheme(_)
}
